// The screen for an auction that's under way.
import ../labels { time_ran_out }
import ../lawn/lawn { Lawn }
import ../report/review { Review }
import ../rules/amounts { in_figures }
import ../rules/bidding { Position }
import ../rules/drill { Drill, Mark }
import ../session
import ./board { Board }
import ./call_form { CallForm }
import ./progress { Progress }
import ./status_line { StatusLine }
import ./time_left { TimeLeft }

pub view Rostrum(drill: Drill) {
  live is_board_behind =
    drill.board() is not none and drill.is_in_burst() and not drill.heard().is_empty()

  // A short window hasn't room for both the shouts and the desk, so it shows the one that's needed.
  // After a slip that gets no correction, that's the board.
  task keep_in_window {
    restart on drill.stage

    if not drill.in_the_air().is_empty() {
      Window.scroll_into_view("shouts")
    } else if drill.stage is :calling {
      Window.scroll_into_view("desk")
    } else if drill.has_uncorrected_slip() {
      Window.scroll_into_view("board")
    }
  }

  <div class="panel rostrum">
    <Lawn
      lot={session.lot}
      lines={drill.in_the_air()}
      faded={drill.heard().size - drill.in_the_air().size}
      shows_rulings={drill.pace == :learner}
      picked={call_form.holder}
      can_pick={session.is_running and not session.is_settling}
      on.pick={call_form.pick(value)}
    >
      <TimeLeft place={:lawn}/>
    </Lawn>
    <Progress drill={drill}/>
    <Board position={drill.board()} is_behind={@is_board_behind}/>
    // With no correction to read out, this is how a screen reader gets the truth after a slip.
    if not drill.has_prompts {
      <p class="sr-only put-right" aria-live="polite">
        if drill.has_uncorrected_slip() and drill.board() is some(position) {
          "It's {in_figures(position.price)} with {position.holder.label}, "
          "in steps of {in_figures(position.step)}."
        }
      </p>
    }
    <div id="desk" class="desk">
      if session.is_paused {
        <Paused is_in_burst={drill.is_in_burst()} is_hearing_again={drill.is_hearing_again}/>
      } else if drill.stage is :briefing {
        <Briefing opening={drill.auction.opening}/>
      } else if drill.is_correcting() and drill.marks.last() is some(mark) {
        <Correction mark={mark}/>
      } else {
        <StatusLine drill={drill}/>
      }
      <CallForm is_open={drill.stage is :calling}/>
    </div>
  </div>
}

view Briefing(opening: Position) {
  <div class="notice">
    <div>
      <h2>
        "{opening.holder.label} opens at {in_figures(opening.price)}, in steps of {in_figures(opening.step)}."
      </h2>
      <p>
        "After each burst of bids, type the price, pick who holds it, and ask for one step more. "
        "“Yes!” adds a step, and “another five” adds $5,000. "
        "A bid is rejected if it adds less than the step, or comes from the holder."
      </p>
    </div>
    <button class="primary" autofocus on.click={session.carry_on()}>"Take bids"</button>
  </div>
}

view Paused(is_in_burst: Bool, is_hearing_again: Bool) {
  live has_timed_out = session.pause_cause == :time_ran_out

  // Resume takes the focus as time runs out, so a key that was meant for the call mustn't press it.
  fn ignore_if_late(event: KeyEvent) {
    if @has_timed_out and session.is_settling { event.prevent_default() }
  }

  <div class="notice">
    <div>
      <h2>"Paused"</h2>
      if @has_timed_out { <p>{time_ran_out}</p> }
      <p>
        if is_in_burst {
          "This burst will start again, from the position on the board."
        } else {
          "The auction will go on from the position on the board."
        }
      </p>
      if is_hearing_again {
        <p>"You'll have heard it twice, so its call won't be recorded."</p>
      }
    </div>
    <button
      class="primary"
      autofocus
      on.click={session.resume()}
      on.keydown.enter={ignore_if_late(event)}
      on.keydown.space={ignore_if_late(event)}
    >
      "Resume"
    </button>
  </div>
}

view Correction(mark: Mark) {
  <section class="notice correction" aria-label="Correction">
    <div><Review mark={mark}/></div>
    // This takes the focus as it appears, so an Enter that's still held mustn't press it. Nor
    // must a space that goes down as time runs out, and comes up later.
    <button
      class="primary"
      aria-describedby="verdict"
      autofocus
      on.click={if not session.is_settling { session.carry_on() }}
      on.keydown.enter={if event.repeat { event.prevent_default() }}
      on.keydown.space={if session.is_settling { event.prevent_default() }}
    >
      "Carry on"
    </button>
  </section>
}
