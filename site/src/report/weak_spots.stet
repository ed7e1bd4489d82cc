// The trainee's record at the chosen pace, and what the next auction will make of it.
import widgets/dialog
import ../labels { SituationIcon, listed, occasion, title }
import ../record_book
import ../rules/auction { Situation }
import ../rules/marking { Loss }
import ../rules/mix { burst_count, bursts_of, favored_in, mix_for }
import ../rules/pace { Pace }
import ../rules/record { Record, calls_kept }
import ../rules/timing { in_seconds }
import ../saved

table description(situation: Situation) -> Str {
  :step_change => "“Will you take twos?” The price stays, and the next ask moves."
  :rejection   => "A bid that's late, too small or from the holder changes nothing."
  :crossing    => "“Another five” on $897,000, and the eights become nines."
  :plain       => "Nods, raises and full prices, to compare the rest with."
}

action clear_record(pace: Pace) {
  skip if running

  detail = "Your slips at this pace are forgotten, and its next auction has an even mix."
  if await dialog.confirm(
    "Clear your {pace.label} record?",
    detail: detail,
    accept: "Clear it",
    is_destructive: true,
  ) {
    record_book.clear(pace)
  }
}

pub view WeakSpots() {
  live record = record_book.at(saved.pace)
  live mix = mix_for(@record)
  live slowest = @record.slowest()

  <section class="weak-spots" aria-label="Where you slip">
    <header>
      <div>
        <h2>"Where you slip at the {saved.pace.label} pace"</h2>
        <p class="finding">{finding(@record, @mix)}</p>
        if not @slowest.is_empty() {
          <p class="finding">"You hesitate most often {occasions(@slowest)}."</p>
        }
      </div>
      if not @record.outcomes.is_empty() {
        <button class="ghost small" on.click={clear_record(saved.pace)}>"Clear my record"</button>
      }
    </header>
    <ul class="cards">
      for situation in Situation.all {
        <Card record={@record} situation={situation} bursts={bursts_of(@mix, situation)}/>
      }
    </ul>
  </section>
}

fn finding(record: Record, mix: [Situation]) -> Text {
  if record.outcomes.is_empty() {
    return "Call an auction to find out. The next one is built around the moments that trip you."
  }

  weakest = record.weakest()
  if weakest.is_empty() {
    if not favored_in(mix).is_empty() { return "No slips in your latest calls." }
    return "No slips in your latest calls, so the next auction is an even mix."
  }

  if weakest.size == Situation.all.size { return "You slip as often at one moment as at another." }
  "You slip most often {occasions(weakest)}."
}

fn occasions(situations: [Situation]) -> Text { listed(situations.map(it => Text(occasion(it)))) }

view Card(record: Record, situation: Situation, bursts: Int) {
  live tally = record.tally(situation)
  live is_weakest = record.weakest().has(situation)

  <li class="panel situation-{situation.name}" class.weakest={@is_weakest}>
    <h3><SituationIcon situation={situation}/>{title(situation)}</h3>
    if @tally.calls == 0 {
      <p class="muted">{description(situation)}</p>
    } else {
      <p class="rate">
        <b>"{@tally.slip_percent()}%"</b>
        " {@tally.slips.with_noun("slip", "slips")} in {@tally.calls.with_noun("call", "calls")}"
      </p>
      <div class="calls" role="img" aria-label="Your last {calls_kept} calls at most, oldest first">
        for i, call in record.calls_in(situation) key i {
          <i class.slip={call.loss is not none} class.slow={call.is_slow}></i>
        }
      </div>
      <p class="losses">{losses(record, situation)}</p>
      if record.typical_time(situation) is some(tenths) {
        <p class="times">"{@tally.slow} slow, typical time "<b>{in_seconds(tenths)}</b></p>
      }
    }
    <p class="share">"Next auction: "<b>"{bursts} of {burst_count} bursts"</b></p>
  </li>
}

fn losses(record: Record, situation: Situation) -> Text {
  counts = Loss.all
    .filter(loss => record.losses(situation, loss) > 0)
    .map(loss => "{loss.name} {record.losses(situation, loss)}")
  if counts.is_empty() { "Nothing lost" } else { "Lost: {counts.join(", ")}" }
}
