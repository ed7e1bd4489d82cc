// One marked burst: what the trainee made of it, and each shout again with its ruling.
import ../labels { SituationIcon, heard_twice, occasion, ruling_words, time_words }
import ../rules/amounts { in_figures }
import ../rules/auction { Burst }
import ../rules/bidding { Position }
import ../rules/hindsight { explain }
import ../rules/mark { Mark }
import ../rules/marking { Call }
import ../rules/wording { words_of }

pub view Review(mark: Mark) {
  live truth = mark.burst.end
  live verdict = if mark.loss() is some(loss) { "You lost the {loss.name}" } else { "A clean call" }

  <div class="review">
    <div id="verdict">
      <h3>
        <SituationIcon situation={mark.situation()}/>
        "{@verdict} {occasion(mark.situation())}."
      </h3>
      if mark.is_slip() {
        <p>{explain(mark)}</p>
        if mark.attempt is some(call) and call != (Call {}) { <Called call={call} truth={@truth}/> }
      }
      <p class="truth">
        "It's {in_figures(@truth.price)} with {@truth.holder.label}, "
        "looking for {in_figures(@truth.ask())}."
      </p>
      if time_words(mark) is some(words) {
        <p class="time" class.late={mark.is_slow() or mark.ran_out_of_time()}>{words}</p>
      }
      if mark.was_heard_twice { <p class="unrecorded">{heard_twice}</p> }
    </div>
    <Replay burst={mark.burst}/>
  </div>
}

// This quotes just the parts that the trainee gave.
view Called(call: Call, truth: Position) {
  <p class="called">
    "You called "
    if call.price is some(price) {
      <Said text={in_figures(price)} is_right={price == truth.price}/>
    } else {
      "no price"
    }
    if call.holder is some(holder) {
      " with "
      <Said text={holder.label} is_right={holder == truth.holder}/>
    }
    if call.ask is some(ask) {
      ", looking for "
      <Said text={in_figures(ask)} is_right={ask == truth.ask()}/>
    }
    "."
  </p>
}

view Said(text: Str, is_right: Bool) {
  if is_right { {text} } else { <del>{text}</del> }
}

view Replay(burst: Burst) {
  <ol class="replay" aria-label="The burst again">
    <li class="from">
      "From {in_figures(burst.start.price)} with {burst.start.holder.label}, "
      "in steps of {in_figures(burst.start.step)}"
    </li>
    for i, line in burst.lines key i {
      <li class.rejected={line.is_rejected()}>
        <span><b>"{line.shout.bidder.label} "</b><q>{words_of(line)}</q></span>
        <span class="ruling">{ruling_words(line.ruling())}</span>
      </li>
    }
  </ol>
}
