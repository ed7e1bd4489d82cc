// The true position, or blanks while the trainee has to carry it in their head.
import ../rules/amounts { in_figures }
import ../rules/drill { Drill }

pub view Board(drill: Drill) {
  live position = drill.board()

  // Once a burst has begun, the board is behind it, and says so.
  live is_behind = @position is not none and drill.is_in_burst() and not drill.heard().is_empty()

  <dl id="board" class="board" aria-label="The true position">
    <Reading
      label={if @is_behind { "Price was" } else { "Standing price" }}
      text={@position.map(it => in_figures(it.price))}
    />
    <Reading
      label={if @is_behind { "Holder was" } else { "Held by" }}
      text={@position.map(it => "{it.holder.label}")}
    />
    <Reading
      label={if @is_behind { "Step was" } else { "Step" }}
      text={@position.map(it => in_figures(it.step))}
    />
    <Reading
      label={if @is_behind { "Was asking" } else { "Asking" }}
      text={@position.map(it => in_figures(it.ask()))}
    />
  </dl>

  // With no correction to read out, this is how a screen reader gets the truth after a slip.
  if not drill.has_prompts {
    <p class="sr-only put-right" aria-live="polite">
      if drill.has_uncorrected_slip() and @position is some(position) {
        "It's {in_figures(position.price)} with {position.holder.label}, "
        "in steps of {in_figures(position.step)}."
      }
    </p>
  }
}

view Reading(label: Str, text: Text?) {
  <div><dt>{label}</dt><dd class.blank={text is none}>{text else "?"}</dd></div>
}
