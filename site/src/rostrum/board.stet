// The true position, or blanks while the trainee has to carry it in their head.
import ../rules/amounts { in_figures }
import ../rules/bidding { Position }

// Once a burst has begun, the board is behind it, and says so.
pub view Board(position: Position?, is_behind: Bool) {
  <dl id="board" class="board" aria-label="The true position">
    <Reading
      label={if is_behind { "Price was" } else { "Standing price" }}
      text={position.map(it => in_figures(it.price))}
    />
    <Reading
      label={if is_behind { "Holder was" } else { "Held by" }}
      text={position.map(it => "{it.holder.label}")}
    />
    <Reading
      label={if is_behind { "Step was" } else { "Step" }}
      text={position.map(it => in_figures(it.step))}
    />
    <Reading
      label={if is_behind { "Was asking" } else { "Asking" }}
      text={position.map(it => in_figures(it.ask()))}
    />
  </dl>
}

view Reading(label: Str, text: Text?) {
  <div><dt>{label}</dt><dd class.blank={text is none}>{text else "?"}</dd></div>
}
