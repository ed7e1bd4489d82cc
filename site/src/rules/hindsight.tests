import ./auction { Auction }
import ./bidding { Bidder, Dollars }
import ./composer { compose }
import ./listener { Listener }
import ./mix { mix_for }
import ./pace { Pace }
import ./record { Record }
import ./samples { at, says, short_auction }
import ./wording { words_of }

fn explained(burst: Int, price: Int, holder: Bidder, ask: Int) -> Text {
  (auction, attempt) = (short_auction(), Call { price, holder, ask })
  explain(Mark { burst: auction.bursts[burst], attempt, old_step: auction.old_step(burst) })
}

test "a wrong price is traced to the shout that would account for it" {
  expect explained(0, 870_000, :bruce, 880_000)
    == "You were $10,000 under, as if you'd missed a bid from Carla."
  expect explained(1, 890_000, :dev, 895_000)
    == "You were $5,000 over, as if Dev's request for a step had been a bid."
  expect explained(2, 894_000, :finn, 899_000)
    == "You were $2,000 over, as if Finn's bid had counted. It was under the step."
  expect explained(3, 802_000, :bruce, 807_000)
    == "You were $100,000 under, in the wrong hundred thousand."
  expect explained(3, 903_000, :bruce, 908_000) == "You were $1,000 over."
}

test "a nod that was missed is worth the step, and a full price what it added" {
  var burst = Burst(at(840_000, :anh, 5_000))
  burst.hear(says(:dev, :full_price(852_000)))
  burst.hear(says(:finn, :nod))
  expect explain(Mark { burst, attempt: Call { price: 852_000, holder: :dev, ask: 857_000 } })
    == "You were $5,000 under, as if you'd missed a bid from Finn."
  expect explain(Mark { burst, attempt: Call { price: 845_000, holder: :finn, ask: 850_000 } })
    == "You were $12,000 under, as if you'd missed a bid from Dev."
}

test "a wrong bidder is told apart by what they last did" {
  expect explained(2, 892_000, :finn, 897_000)
    == "Finn's bid was under the step, so it's with Effie."
  expect explained(0, 880_000, :bruce, 890_000) == "Bruce was outbid, and it's with Carla."
  expect explained(0, 880_000, :finn, 890_000)
    == "Finn didn't bid in that burst, and it's with Carla."
}

test "a wrong ask is given as the step that it implies" {
  expect explained(1, 885_000, :dev, 895_000)
    == "You kept the old step of $10,000. It's now $5,000."
  expect explained(3, 902_000, :bruce, 912_000)
    == "You went back to the old step of $10,000. It's now $5,000."
  expect explained(2, 892_000, :effie, 894_000)
    == "You asked for $2,000 more, but the step is $5,000."
  expect explained(2, 892_000, :effie, 892_000)
    == "The next bid has to be one step above the price, and the step is $5,000."
}

test "a part that's missing is said to be, and one that was given is explained as usual" {
  (attempt, explanation) = each(
    (Call { holder: :dev, ask: 890_000 }, "You hadn't typed a price that could be read."),
    (Call { price: 885_000 }, "You hadn't picked a bidder, and it's with Dev."),
    (
      Call { price: 885_000, holder: :dev },
      "You hadn't typed a next bid that could be read. The step is $5,000.",
    ),
    (Call { price: 880_000 }, "You were $5,000 under, as if you'd missed a bid from Dev."),
  )
  expect explain(Mark { burst: short_auction().bursts[1], attempt, old_step: 10_000 })
    == explanation
}

test "whoever only asked for a step doesn't hold the bid" {
  var burst = Burst(at(840_000, :anh, 5_000))
  burst.hear(says(:dev, :request_step(1_000)))
  mark = Mark { burst, attempt: Call { price: 840_000, holder: :dev, ask: 841_000 } }
  expect explain(mark) == "Dev only asked for a step, so it's with Anh."
}

test "a bid that a full price overtook can't account for a wrong price" {
  var burst = Burst(at(840_000, :anh, 5_000))
  burst.hear(says(:dev, :raise(5_000)))
  burst.hear(says(:finn, :full_price(870_000)))
  expect explain(Mark { burst, attempt: Call { price: 865_000, holder: :finn, ask: 870_000 } })
    == "You were $5,000 under."
}

test "of two equal bids, the one that was missed isn't from the holder who was called" {
  expect explained(0, 870_000, :carla, 880_000)
    == "You were $10,000 under, as if you'd missed a bid from Bruce."
}

test "someone who bid, and then asked for a step, was outbid" {
  var burst = Burst(at(840_000, :anh, 5_000))
  burst.hear(says(:dev, :nod))
  burst.hear(says(:finn, :nod))
  burst.hear(says(:dev, :request_step(1_000)))
  mark = Mark { burst, attempt: Call { price: 850_000, holder: :dev, ask: 851_000 } }
  expect explain(mark) == "Dev was outbid, and it's with Finn."
}

test "a bidder who was lost by missing a request is explained by the one that changed the step" {
  var burst = Burst(at(840_000, :carla, 5_000))
  burst.hear(says(:dev, :request_step(10_000)))
  burst.hear(says(:anh, :nod))
  burst.hear(says(:finn, :request_step(10_000)))
  burst.hear(says(:bruce, :raise(5_000)))
  attempt = Call { price: 850_000, holder: :bruce, ask: 855_000 }
  expect explain(Mark { burst, attempt, old_step: 5_000 })
    == "You called it as if you'd missed Dev's request for a step. It went from $5,000 to $10,000."
}

// The call of someone who goes by the crowd's words, and is right about every shout but one. They
// miss it if it was accepted, and otherwise take it as a bid.
fn call_with_mistake(burst: Burst, mistaken: Int) -> Call {
  var listener = Listener { price: burst.start.price, holder: "", step: burst.start.step }
  var holder = burst.start.holder
  for i, line in burst.lines {
    counts = if i == mistaken { not line.is_accepted() } else { line.is_accepted() }
    if not counts and not line.changes_step() { continue }

    // With no holder and no step, the listener takes any bid.
    step = listener.step
    listener.holder = ""
    if line.is_rejected() { listener.step = 0 }
    listener.hear("{line.shout.bidder.label} {words_of(line)}")
    if line.is_rejected() { listener.step = step }
    if counts and line.changes_step() { listener.price += listener.step }
    if counts { holder = line.shout.bidder }
  }

  Call { price: listener.price, holder, ask: listener.price + listener.step }
}

fn blames(explanation: Str, line: Line) -> Bool {
  name = line.shout.bidder.label
  explanation.contains(match line.ruling() {
    :accepted(_) => "missed a bid from {name}"
    :rejected(_) => "{name}'s bid had counted"
    :step_granted(_) => "{name}'s request for a step"
  })
}

fn composed_bursts(seed: Int, pace: Pace) -> List<Burst> {
  Auction(compose(mix_for(Record {}), pace, seed)).bursts
}

test "a wrong price is blamed on a shout just when mistaking it gives that price" (
  seed: Int,
  pace: Pace,
) {
  for burst in composed_bursts(seed, pace) {
    mistakes = List.filled_by(burst.lines.size, i => (burst.lines[i], call_with_mistake(burst, i)))
    rises = burst.lines.map(line => line.after().price - line.before.price)
    prices = mistakes.map(it => Int(it.1.price else panic("no price")))
      + rises.map(rise => burst.end.price - rise)
    for price in prices.filter(it => (it - burst.end.price) % 100_000 != 0) {
      for holder in Bidder.all {
        explanation = explain(Mark { burst, attempt: Call { price, holder, ask: price + 1 } })
        same_price = mistakes.filter(it => it.1.price == price)
        same_call = same_price.filter(it => it.1.holder == holder)
        suspects = if same_call.is_empty() { same_price } else { same_call }
        expect explanation.contains("as if") == not suspects.is_empty()
        expect suspects.is_empty() or suspects.any(it => blames(explanation, it.0))
      }
    }
  }
}

test "what's said of a wrong bidder is true of the burst" (seed: Int, pace: Pace) {
  for burst in composed_bursts(seed, pace) {
    for holder in Bidder.all.filter(it => it != burst.end.holder) {
      call = Call { price: burst.end.price, holder, ask: burst.end.ask() }
      explanation = explain(Mark { burst, attempt: call })
      theirs = burst.lines.filter(line => line.shout.bidder == holder)
      expect explanation.ends_with("it's with {burst.end.holder.label}.")
      expect explanation.contains("didn't bid") == theirs.is_empty()
      expect explanation.contains("only asked")
        == (not theirs.is_empty() and theirs.all(Line.changes_step))
      if explanation.contains("was outbid") { expect theirs.any(Line.is_accepted) }
      if explanation.contains("'s bid was") { expect theirs.any(Line.is_rejected) }
    }
  }
}

// The call of someone who goes by the crowd's words, but keeps to this step whatever is asked for.
fn call_in_step(burst: Burst, step: Int) -> Call {
  var listener = Listener { price: burst.start.price, holder: burst.start.holder.label, step }
  for line in burst.lines {
    listener.hear("{line.shout.bidder.label} {words_of(line)}")
    listener.step = step
  }

  holder = Bidder.all.first_where(it => it.label == listener.holder)
  Call { price: listener.price, holder, ask: listener.price + step }
}

// How the explanation of a lost price or bidder begins.
fn lead_of(mark: Mark) -> Text {
  over_by = (mark.attempt?.price else panic("no price")) - mark.burst.end.price
  if over_by == 0 { return "You called it" }
  "You were ${over_by.abs().with_commas()} {if over_by > 0 { "over" } else { "under" }},"
}

test "whoever loses the price or the bidder to the old step is told so, and of a missed request" (
  seed: Int,
  pace: Pace,
) {
  var old_step: Dollars? = none
  for burst in composed_bursts(seed, pace) {
    request = burst.lines.first_where(line => line.shout.offer is :request_step(_))
    if request is not none { old_step = burst.start.step }
    step = old_step else continue
    mark = Mark { burst, attempt: call_in_step(burst, step), old_step }
    if mark.loss() == :step { continue }
    (was, now) = ("${step.with_commas()}", "${burst.end.step.with_commas()}")
    mistake = if request?.shout.bidder is some(asker) {
      "you'd missed {asker.label}'s request for a step. It went from {was} to {now}."
    } else {
      "the step were still {was}. It's now {now}."
    }

    expect explain(mark) == "{lead_of(mark)} as if {mistake}"
  }
}
