// The frame of the page, and the choice of screen.
import icons { Icon }
import widgets/dialog
import ./agent { Agent, RandomAgent }
import ./house_rules { HouseRules }
import ./record_book
import ./rostrum/call_form
import ./rostrum/rostrum { Rostrum }
import ./rules/drill { Drill }
import ./rules/mix { mix_for }
import ./saved
import ./session
import ./sold { Sold }
import ./voices { BrowserVoices, Voices }
import ./welcome { Welcome }

with Agent = RandomAgent {}
with Voices = BrowserVoices {}

// These cover every handler and task. A record only takes a call that the drill has marked, as it
// was marked and at the drill's pace, and it's only cleared once the trainee has said yes.
claim before record_book.note(pace, outcome) {
  any Drill.call(drill, _) returned marked { marked == outcome and drill.pace == pace }
}

claim never uses Drill.call except [session.call]
claim never uses record_book.note except [session.call]

claim before record_book.clear(_) { dialog.confirm returned true }

// Nothing else is written but the four choices, whose file can't reach the records' slots.
claim never uses Storage.set except [
  record_book.note,
  record_book.clear,
  saved.choose_pace,
  saved.choose_clock,
  saved.choose_no_prompts,
  saved.toggle_voices,
]

// Each auction is asked for with a mix that mix_for worked out from the record at its own pace.
claim before Agent.list_auction(mix, pace) {
  any mix_for(record) returned planned { planned == mix and record_book.at(pace) returned record }
}

var shows_rules = false

fn open_rules() {
  session.pause()
  @shows_rules = true
}

fn handle_key(event: KeyEvent) {
  if event.key == "Escape" and not event.repeat {
    if session.is_paused { session.resume() } else { session.pause() }
  } else if session.takes_input {
    call_form.take_key(event)
  }
}

view Page() {
  <div id="top" class="page" on.keydown={handle_key(event)}>
    <Masthead/>
    <main>
      match session.current {
        none => <Welcome/>
        some(drill) if drill.stage is :sold => <Sold drill={drill}/>
        some(drill) => <Rostrum drill={drill}/>
      }
    </main>
    if @shows_rules { <HouseRules on.close={@shows_rules = false}/> }
    <dialog.ConfirmDialog/>
  </div>
}

view Masthead() {
  <header class="masthead">
    <h1><Icon name={icons.gavel}/>"Calling the Next Bid"</h1>
    if session.current is some(drill) and drill.stage is not :sold {
      <button
        class="ghost"
        aria-label="Pause"
        disabled={not session.is_running}
        on.click={session.pause()}
      >
        <Icon name={icons.pause}/><span class="wide-only">"Pause"</span>
      </button>
      <button class="ghost" aria-label="Leave" on.click={session.leave()}>
        <Icon name={icons.log_out}/><span class="wide-only">"Leave"</span>
      </button>
    }
    if session.can_speak {
      <button
        class="ghost"
        aria-label="Voices"
        aria-pressed={saved.wants_voices}
        on.click={session.toggle_voices()}
      >
        <Icon name={if saved.wants_voices { icons.volume_2 } else { icons.volume_x }}/>
        <span class="wide-only">"Voices"</span>
      </button>
    }
    <button class="ghost" aria-label="House rules" on.click={open_rules()}>
      <Icon name={icons.book_open}/><span class="wide-only">"House rules"</span>
    </button>
  </header>
}
