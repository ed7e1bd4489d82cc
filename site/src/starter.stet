// The choices of pace and clock, and the button that starts an auction.
import ./rules/pace { Pace }
import ./saved
import ./session

table description(pace: Pace) -> Str {
  :learner  => "Bids and rulings stay up"
  :saturday => "All from memory"
  :hot      => "More bids, and faster"
}

pub view Starter(label: Str) {
  <div class="starter">
    <fieldset aria-label="Pace">
      for pace in Pace.all {
        <label>
          <input
            type="radio"
            name="pace"
            aria-label={pace.label}
            aria-describedby="pace-{pace.name}"
            checked={saved.pace == pace}
            on.change={saved.choose_pace(pace)}
          />
          <b>{pace.label}</b>
          <small id="pace-{pace.name}">{description(pace)}</small>
        </label>
      }
    </fieldset>
    <label class="clock">
      <input
        type="checkbox"
        role="switch"
        aria-label="On the clock"
        aria-describedby="clock-hint"
        checked={saved.wants_clock}
        on.change={saved.choose_clock(checked)}
      />
      <b>"On the clock"</b>
      <small id="clock-hint">"Finds where you hesitate"</small>
    </label>
    <button class="primary" on.click={session.start()}>{label}</button>
  </div>
}
