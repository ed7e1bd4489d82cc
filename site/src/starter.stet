// The choices of pace, clock and prompts, and the button that starts an auction.
import ./rules/pace { Pace }
import ./saved
import ./session

table description(pace: Pace) -> Str {
  :learner  => "Bids and rulings stay up"
  :saturday => "All from memory"
  :hot      => "More bids, and faster"
}

pub view Starter(label: Str) {
  <div class="starter">
    <fieldset aria-label="Pace">
      for pace in Pace.all {
        <label>
          <input
            type="radio"
            name="pace"
            aria-label={pace.label}
            aria-describedby="pace-{pace.name}"
            checked={saved.pace == pace}
            on.change={saved.choose_pace(pace)}
          />
          <b>{pace.label}</b>
          <small id="pace-{pace.name}">{description(pace)}</small>
        </label>
      }
    </fieldset>
    <div class="switches">
      <Switch
        id="clock"
        label="On the clock"
        hint="Finds where you hesitate"
        is_on={saved.wants_clock}
        on.choose={saved.choose_clock(value)}
      />
      <Switch
        id="no-prompts"
        label="No prompts"
        hint="At Saturday and Hot market. Learner stays as it is."
        is_on={saved.wants_no_prompts}
        on.choose={saved.choose_no_prompts(value)}
      />
    </div>
    <button class="primary" on.click={session.start()}>{label}</button>
  </div>
}

view Switch(id: HtmlName, label: Str, hint: Str, is_on: Bool, on.choose: Bool) {
  <label class="switch">
    <input
      type="checkbox"
      role="switch"
      aria-label={label}
      aria-describedby="{id}-hint"
      checked={is_on}
      on.change={on.choose(checked)}
    />
    <b>{label}</b>
    <small id="{id}-hint">{hint}</small>
  </label>
}
