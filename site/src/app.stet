import icons { Icon }
import widgets/dialog
import ./agent { Agent, RandomAgent }
import ./rostrum/call_form
import ./rostrum/rostrum { Rostrum }
import ./session
import ./sold { Sold }
import ./welcome { Welcome }

with Agent = RandomAgent {}

view Page() {
  <div
    id="top"
    class="page"
    on.keydown={if session.current?.is_in_burst() == true { call_form.pick_by_key(event) }}
  >
    <header class="masthead">
      <h1><Icon name={icons.gavel}/>"Calling the Next Bid"</h1>
    </header>
    <main>
      match session.current {
        none => <Welcome/>
        some(drill) if drill.stage is :sold => <Sold drill={drill}/>
        some(drill) => <Rostrum drill={drill}/>
      }
    </main>
    <dialog.ConfirmDialog/>
  </div>
}
