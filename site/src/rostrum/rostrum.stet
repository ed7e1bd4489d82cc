// The screen for an auction that's under way.
import ../lawn/lawn { Lawn }
import ../rules/drill { Drill }
import ../session
import ./board { Board }
import ./call_form
import ./desk { Desk }
import ./progress { Progress }
import ./time_left { TimeLeft }

pub view Rostrum(drill: Drill) {
  // A short window hasn't room for the whole screen, so it shows the part that's needed.
  task keep_in_window {
    restart on drill.stage

    if not drill.in_the_air().is_empty() {
      Window.scroll_into_view("shouts")
    } else if drill.stage is :calling {
      Window.scroll_into_view("desk")
    } else if drill.has_uncorrected_slip() {
      Window.scroll_into_view("board")
    }
  }

  <div class="panel rostrum">
    <Lawn
      lot={session.lot}
      lines={drill.in_the_air()}
      faded={drill.heard().size - drill.in_the_air().size}
      shows_rulings={drill.pace == :learner}
      picked={call_form.holder}
      can_pick={session.takes_input}
      on.pick={call_form.pick(value)}
    >
      <TimeLeft place={:lawn}/>
    </Lawn>
    <Progress drill={drill}/>
    <Board drill={drill}/>
    <Desk drill={drill}/>
  </div>
}
