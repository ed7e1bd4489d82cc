// Builds an auction around a mix of situations.
import random { Rng }
import ./auction { Auction, Burst, Script, Situation, hundred_thousand, next_hundred }
import ./bidding { Bidder, Position, Shout }
import ./crowd
import ./pace { Pace }

const most_drafts = 100

// What a burst is meant to be.
data Slot { situation: Situation, shouts: Int }

// Each situation has as many bursts as the mix asks for, and no burst has two moments.
spec fn is_built_around(auction: Auction, mix: [Situation]) -> Bool {
  every burst in auction.bursts { burst.lines.count(line => line.moment() is not none) <= 1 }
    and every situation: Situation {
      auction.bursts.count(burst => burst.situation() == situation)
        == mix.count(it => it == situation)
    }
}

// A draft can go astray, as when its price runs into the next hundred thousand too soon, so each is
// checked against its plan. If they all did, the last would still be a sound auction, because its
// rulings and its moments are read from its shouts.
pub fn compose(mix: [Situation], pace: Pace, seed: Int) -> Script {
  claim result.bursts.size == mix.size
  claim if draft.calls.size < 100 { is_built_around(Auction(result), mix) }

  var rng = random.new(seed), drafts = 0
  loop {
    invariant drafts == draft.calls.size

    slots = plan(edit rng, mix, pace)
    script = draft(edit rng, slots)
    drafts += 1
    if follows(Auction(script), slots) or drafts == most_drafts { return script }
  }
}

// With only one moment to a burst, there's no doubt which moment a slip followed.
fn follows(auction: Auction, slots: [Slot]) -> Bool {
  auction.bursts.all(burst => burst.lines.count(line => line.moment() is not none) <= 1)
    and auction.bursts.map(Burst.situation) == slots.map(slot => slot.situation)
}

// Spreads each situation loosely over the whole auction, after a plain burst to warm up on.
fn plan(edit rng: Rng, mix: [Situation], pace: Pace) -> List<Slot> {
  claim result.size == mix.size
  claim every situation: Situation {
    result.count(slot => slot.situation == situation) == mix.count(it => it == situation)
  }

  var timed = List<(Int, Slot)>()
  for done, situation in Situation.all {
    invariant timed.size == mix.count(it => Int(it) < done)
    invariant every kind: Situation {
      timed.count(it => it.1.situation == kind)
        == if Int(kind) < done { mix.count(it => it == kind) } else { 0 }
    }

    spec earlier = timed
    count = mix.count(it => it == situation)
    for nth in 0..count {
      invariant timed.size == earlier.size + nth
      invariant every kind: Situation {
        timed.count(it => it.1.situation == kind)
          == earlier.count(it => it.1.situation == kind) + if kind == situation { nth } else { 0 }
      }

      time = if situation == :plain and nth == 0 {
        -1
      } else {
        (nth * 100 + rng.below(100)) / count
      }

      shouts = rng.between(pace.fewest_shouts, pace.most_shouts)
      timed.push((time, Slot { situation, shouts }))
    }
  }

  timed.sorted_by(it => it.0).map(it => it.1)
}

fn draft(edit rng: Rng, slots: [Slot]) -> Script {
  claim result.bursts.size == slots.size

  opening = Position {
    price: rng.between(6, 9) * hundred_thousand + rng.below(7) * 10_000,
    holder: Bidder.all[rng.below(Bidder.all.size)],
    step: if rng.chance(0.6) { 10_000 } else { 5_000 },
  }

  var position = copy opening, bursts = List<List<Shout>>()
  for i, slot in slots {
    before_crossing = slots[i..].find_where(it => it.situation == :crossing) else slots.size - i
    shouts_to_fit = slots[i..i + before_crossing].sum(it => it.shouts)
    bursts.push(draft_burst(edit rng, edit position, slot, shouts_to_fit))
  }

  Script { opening, bursts }
}

// A full price would let a trainee who missed the moment catch up, so none comes after it.
fn draft_burst(
  edit rng: Rng,
  edit position: Position,
  slot: Slot,
  shouts_to_fit: Int,
) -> List<Shout> {
  is_crossing = slot.situation == :crossing
  earliest = if is_crossing and is_far_from_crossing(position) { 1 } else { 0 }
  size = max(slot.shouts, earliest + 1)
  moment_at = rng.between(earliest, size - 1)

  var shouts = List<Shout>()
  for i in 0..size {
    to_fit = max(1, shouts_to_fit - i)
    room = next_hundred(position.price) - position.price - 1
    spare = if is_crossing { 0 } else { room - to_fit * position.step }
    shout = if i == moment_at {
      match slot.situation {
        :step_change => crowd.step_request(edit rng, position, room / to_fit)
        :rejection => crowd.bad_bid(edit rng, position)
        :crossing => crowd.crossing_bid(edit rng, position)
        :plain => crowd.any_bid(edit rng, position, spare)
      }
    } else if i > moment_at {
      crowd.relative_bid(edit rng, position, spare)
    } else if is_crossing and i == moment_at - 1 and is_far_from_crossing(position) {
      crowd.knockout(edit rng, position)
    } else {
      crowd.any_bid(edit rng, position, spare)
    }

    position = position.after(shout)
    shouts.push(shout)
  }

  shouts
}

fn is_far_from_crossing(position: Position) -> Bool {
  next_hundred(position.price) - position.price > crowd.crossing_reach
}
