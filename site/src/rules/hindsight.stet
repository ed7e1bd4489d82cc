// Says what a slip looks like, by trying the usual mistakes to see which gives the trainee's call.
import ./amounts { in_figures }
import ./auction { Burst, Line, hundred_thousand }
import ./bidding { Bidder, Fault }
import ./mark { Mark }
import ./marking { Call }

pub table fault_words(fault: Fault) -> Str {
  :own_bid    => "against their own bid"
  :too_late   => "no higher than the price"
  :under_step => "under the step"
}

pub fn explain(mark: Mark) -> Text {
  call = mark.attempt else return "You lost your place in the burst."
  match mark.loss() {
    none => "A clean call."
    some(:price) => explain_price(mark, call)
    some(:bidder) => explain_bidder(mark, call)
    some(:step) => explain_step(mark, call)
  }
}

// What follows "as if", when a price or a bidder was lost to the old step.
fn old_step_words(mark: Mark) -> Text? {
  if not mark.shows_old_step() { return none }
  (was, now) = (in_figures(try mark.old_step), in_figures(mark.burst.end.step))
  if mark.burst.lines.last_where(Line.changes_step) is some(request) {
    "you'd missed {request.shout.bidder.label}'s request for a step. It went from {was} to {now}."
  } else {
    "the step were still {was}. It's now {now}."
  }
}

fn explain_price(mark: Mark, call: Call) -> Text {
  burst = mark.burst
  price = call.price else return "You hadn't typed a price that could be read."
  over_by = price - burst.end.price
  distance = "You were {in_figures(over_by.abs())} {if over_by > 0 { "over" } else { "under" }}"
  if old_step_words(mark) is some(words) { return "{distance}, as if {words}" }
  if over_by % hundred_thousand == 0 { return "{distance}, in the wrong hundred thousand." }

  // Several mistakes may give this price, and the holder that was called can tell them apart.
  mistakes = List.filled_by(burst.lines.size, i => mistaking(burst, i))
  suspects = mistakes.filter(it => it.price == price)
  likeliest = suspects.last_where(it => it.holder == call.holder) else suspects.last()
  mistake = likeliest else return "{distance}."

  name = mistake.line.shout.bidder.label
  match mistake.line.ruling() {
    :rejected(fault) => "{distance}, as if {name}'s bid had counted. It was {fault_words(fault)}."
    :step_granted(_) => "{distance}, as if {name}'s request for a step had been a bid."
    :accepted(_) => "{distance}, as if you'd missed a bid from {name}."
  }
}

// Where a burst seems to end, to someone who has one of its lines wrong.
data Mistake { line: Line, price: Int, holder: Bidder }

// An accepted bid is missed, and any other shout is taken as a bid. The other rulings stand.
fn mistaking(burst: Burst, mistaken: Size) -> Mistake {
  var price: Int = burst.start.price, holder = burst.start.holder
  for i, line in burst.lines {
    counts = if i == mistaken { not line.is_accepted() } else { line.is_accepted() }
    if not counts { continue }
    holder = line.shout.bidder
    price = match line.shout.offer {
      :nod => price + line.before.step
      :raise(amount) | :request_step(amount) => price + amount
      :full_price(amount) => amount
    }
  }

  Mistake { line: burst.lines[mistaken], price, holder }
}

fn explain_bidder(mark: Mark, call: Call) -> Text {
  if old_step_words(mark) is some(words) { return "You called it as if {words}" }
  burst = mark.burst
  holder = burst.end.holder.label
  picked = call.holder else return "You hadn't picked a bidder, and it's with {holder}."
  named = picked.label
  theirs = burst.lines.filter(line => line.shout.bidder == picked)
  last_bid = theirs.last_where(line => line.shout.offer is not :request_step(_))
  match (last_bid else theirs.last())?.ruling() {
    some(:rejected(fault)) => "{named}'s bid was {fault_words(fault)}, so it's with {holder}."
    some(:step_granted(_)) => "{named} only asked for a step, so it's with {holder}."
    some(:accepted(_)) => "{named} was outbid, and it's with {holder}."
    none => "{named} didn't bid in that burst, and it's with {holder}."
  }
}

fn explain_step(mark: Mark, call: Call) -> Text {
  step = in_figures(mark.burst.end.step)
  ask = call.ask else return "You hadn't typed a next bid that could be read. The step is {step}."
  added = ask - mark.burst.end.price
  if mark.shows_old_step() {
    verb = if added == mark.burst.start.step { "kept" } else { "went back to" }
    return "You {verb} the old step of {in_figures(added)}. It's now {step}."
  }

  if added <= 0 {
    return "The next bid has to be one step above the price, and the step is {step}."
  }

  "You asked for {in_figures(added)} more, but the step is {step}."
}
