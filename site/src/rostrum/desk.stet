// The desk under the board. It has the call form while the auction runs, and a notice while it
// waits for the trainee.
import ../labels { time_ran_out }
import ../report/review { Review }
import ../rules/amounts { in_figures }
import ../rules/bidding { Position }
import ../rules/drill { Drill }
import ../rules/mark { Mark }
import ../session
import ./call_form { CallForm }
import ./status_line { StatusLine }

pub view Desk(drill: Drill) {
  <div id="desk" class="desk">
    if session.is_paused {
      <Paused is_in_burst={drill.is_in_burst()} is_hearing_again={drill.is_hearing_again}/>
    } else if drill.stage is :briefing {
      <Briefing opening={drill.auction.opening}/>
    } else if drill.is_correcting() and drill.just_marked() is some(mark) {
      <Correction mark={mark}/>
    } else {
      <StatusLine drill={drill}/>
    }
    <CallForm is_open={drill.stage is :calling}/>
  </div>
}

view Briefing(opening: Position) {
  <div class="notice">
    <div>
      <h2>
        "{opening.holder.label} opens at {in_figures(opening.price)}, in steps of {in_figures(opening.step)}."
      </h2>
      <p>
        "After each burst of bids, type the price, pick who holds it, and ask for one step more. "
        "“Yes!” adds a step, and “another five” adds $5,000. "
        "A bid is rejected if it adds less than the step, or comes from the holder."
      </p>
    </div>
    <button class="primary" autofocus on.click={session.carry_on()}>"Take bids"</button>
  </div>
}

// A notice's button takes the focus as it appears, so if time's up brought the notice, a key that
// was meant for the call mustn't press it. The key is stopped as it goes down, since a space
// presses a button as it comes up, which may be later.
fn ignore_late_key(event: KeyEvent) {
  if session.is_just_after_time_up { event.prevent_default() }
}

view Paused(is_in_burst: Bool, is_hearing_again: Bool) {
  live has_timed_out = session.pause_cause == :time_ran_out

  <div class="notice">
    <div>
      <h2>"Paused"</h2>
      if @has_timed_out { <p>{time_ran_out}</p> }
      <p>
        if is_in_burst {
          "This burst will start again, from the position on the board."
        } else {
          "The auction will go on from the position on the board."
        }
      </p>
      if is_hearing_again {
        <p>"You'll have heard it twice, so its call won't be recorded."</p>
      }
    </div>
    // A click is taken at once. Time's up only pauses on an empty form, when nobody is reaching for
    // "Call it". And a pause that the trainee asked for has no late keys to ignore.
    <button
      class="primary"
      autofocus
      on.click={session.resume()}
      on.keydown.enter={if @has_timed_out { ignore_late_key(event) }}
      on.keydown.space={if @has_timed_out { ignore_late_key(event) }}
    >
      "Resume"
    </button>
  </div>
}

view Correction(mark: Mark) {
  <section class="notice correction" aria-label="Correction">
    <div><Review mark={mark}/></div>
    // This ignores a late click too, since it comes up where "Call it" was, and the correction
    // would go unread. Nor does the Enter that sent the call press it, if it's still held.
    <button
      class="primary"
      aria-describedby="verdict"
      autofocus
      on.click={if not session.is_just_after_time_up { session.carry_on() }}
      on.keydown.enter={if event.repeat { event.prevent_default() } else { ignore_late_key(event) }}
      on.keydown.space={ignore_late_key(event)}
    >
      "Carry on"
    </button>
  </section>
}
