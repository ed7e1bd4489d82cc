// What a trainee sees after a slip, under the board that has the true position.
import ../labels { SituationIcon, occasion, ruling_words }
import ../rules/amounts { in_figures }
import ../rules/drill { Mark }
import ../rules/hindsight { explain }
import ../rules/marking { Loss }
import ../rules/wording { words_of }

pub view Correction(mark: Mark, loss: Loss, on.carry_on) {
  live truth = mark.burst.end

  <section class="correction" aria-label="Correction">
    <div id="correction" role="alert">
      <h2>
        <SituationIcon situation={mark.burst.situation()}/>
        "You lost the {loss.name} {occasion(mark.burst.situation())}."
      </h2>
      <p class="why">{explain(mark)}</p>
      if mark.attempt is some(call) {
        <p class="called">
          "You called "
          <Said text={in_figures(call.price)} is_right={call.price == @truth.price}/>
          " with "
          <Said text={call.holder.label} is_right={call.holder == @truth.holder}/>
          ", looking for "
          <Said text={in_figures(call.ask)} is_right={call.ask == @truth.ask()}/>
          "."
        </p>
      }
      <p class="truth">
        "It's {in_figures(@truth.price)} with {@truth.holder.label}, looking for {in_figures(@truth.ask())}."
      </p>
    </div>
    <ol class="replay" aria-label="The burst again">
      <li class="from">
        "From {in_figures(mark.burst.start.price)} with {mark.burst.start.holder.label}, in steps of {in_figures(mark.burst.start.step)}"
      </li>
      for i, line in mark.burst.lines key i {
        <li class.rejected={line.is_rejected()}>
          <span><b>"{line.shout.bidder.label} "</b><q>{words_of(line)}</q></span>
          <span class="ruling">{ruling_words(line.ruling())}</span>
        </li>
      }
    </ol>
    // This appears where "Call it" was, so a double click or a held Enter mustn't dismiss it.
    <button
      class="primary"
      aria-describedby="correction"
      autofocus
      on.click={if event.click_count <= 1 { on.carry_on() }}
      on.keydown.enter={if event.repeat { event.prevent_default() }}
    >
      "Carry on"
    </button>
  </section>
}

view Said(text: Str, is_right: Bool) {
  if is_right { {text} } else { <del>{text}</del> }
}
