// The choice of pace, and the button that starts an auction.
import ./rules/pace { Pace }
import ./saved
import ./session

table description(pace: Pace) -> Str {
  :learner  => "Bids and rulings stay up"
  :saturday => "All from memory"
  :hot      => "More bids, and faster"
}

pub view Starter(label: Str) {
  <div class="starter">
    <fieldset aria-label="Pace">
      for pace in Pace.all {
        <label>
          <input
            type="radio"
            name="pace"
            aria-label={pace.label}
            aria-describedby="pace-{pace.name}"
            checked={saved.pace == pace}
            on.change={saved.choose_pace(pace)}
          />
          <b>{pace.label}</b>
          <small id="pace-{pace.name}">{description(pace)}</small>
        </label>
      }
    </fieldset>
    <button class="primary" on.click={session.start()}>{label}</button>
  </div>
}
