// The screen after the hammer falls.
import ./labels { listed, topic }
import ./lawn/lawn { Lawn }
import ./record_book
import ./report/timeline { Timeline }
import ./report/weak_spots { WeakSpots }
import ./rules/amounts { in_figures }
import ./rules/drill { Drill }
import ./rules/marking { Loss }
import ./rules/mix { favored_in, mix_for }
import ./rules/record { Record }
import ./saved
import ./session
import ./starter { Starter }

pub view Sold(drill: Drill) {
  live close = drill.auction.close()

  <div class="panel">
    <Lawn lot={session.lot} lines={[]} buyer={@close.holder}/>
    <div class="lead">
      <div>
        <h2 tabindex="-1" autofocus>
          "Sold to {@close.holder.label} for {in_figures(@close.price)}."
        </h2>
        <p class="score">
          {score(drill)}
          if drill.slow_calls() > 0 {
            " {drill.slow_calls().with_noun("call was", "calls were")} slow."
          }
        </p>
        <p class="outlook">{outlook(record_book.at(saved.pace))}</p>
      </div>
      <Starter label="Call the next auction"/>
    </div>
  </div>
  <Timeline drill={drill}/>
  <WeakSpots/>
}

fn score(drill: Drill) -> Text {
  if drill.slips() == 0 { return "All {drill.marks.size} of your calls were clean." }
  losses = Loss.all.filter_map(loss => times_lost(drill, loss))
  "You called {drill.clean_calls()} of {drill.marks.size} bursts cleanly. You lost {listed(losses)}."
}

fn times_lost(drill: Drill, loss: Loss) -> Text? {
  match drill.marks.count(mark => mark.loss() == loss) {
    0 => none
    1 => "the {loss.name} once"
    2 => "the {loss.name} twice"
    times => "the {loss.name} {times} times"
  }
}

fn outlook(record: Record) -> Text {
  favored = favored_in(mix_for(record))
  if favored.is_empty() { return "The next auction is an even mix." }
  "The next auction leans on {listed(favored.map(it => Text(topic(it))))}."
}
