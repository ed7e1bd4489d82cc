import ./listener { Listener }
import ./wording { words_of }

// Two of each situation, and four spares dealt in every way that they can be.
fn every_mix() -> List<List<Situation>> {
  var mixes = List<List<Situation>>()
  for a in 0..4 {
    for b in a..4 {
      for c in b..4 {
        for d in c..4 {
          mixes.push([0, 0, 1, 1, 2, 2, 3, 3, a, b, c, d].map(i => Situation.all[i]))
        }
      }
    }
  }

  mixes
}

fn expect_built_around(script: Script, mix: [Situation], pace: Pace) {
  auction = Auction(script)
  expect auction.bursts.size == 12 and auction.bursts[0].moments() == []
  for moment in [Situation.step_change, :rejection, :crossing] {
    expect auction.bursts.count(burst => burst.moments().has(moment))
      == mix.count(it => it == moment)
  }

  for burst in auction.bursts {
    expect burst.moments().size <= 1
    expect pace.fewest_shouts <= burst.lines.size <= pace.most_shouts
    expect burst.lines.all(line => not words_of(line).chars.any(it => it.is_digit()))
  }
}

test "every mix gets just the moments that it asks for, one to a burst" {
  set_time_limit(120s)
  pace = each(Pace.all)
  for i, mix in every_mix() {
    for seed in 0..10 {
      expect_built_around(compose(mix, pace, i * 10 + seed), mix, pace)
    }
  }
}

test "any seed gives such an auction" (seed: Int, pace: Pace, choice: u8) {
  mixes = every_mix()
  mix = mixes[choice % mixes.size]
  expect_built_around(compose(mix, pace, seed), mix, pace)
}

// The claim on compose stops at a hundred drafts. At this rate, all of them would go astray in
// fewer than one auction in a million million.
test "a quarter or more of the drafts follow their plan, whatever the mix" {
  set_time_limit(120s)
  pace = each(Pace.all)
  for i, mix in every_mix() {
    var rng = random.new(i), kept = 0
    for _ in 0..60 {
      slots = plan(edit rng, mix, pace)
      if follows(Auction(draft(edit rng, slots)), slots) { kept += 1 }
    }

    expect kept >= 15
  }
}

fn any_auction(seed: Int, pace: Pace, choice: u8) -> Auction {
  mixes = every_mix()
  Auction(compose(mixes[choice % mixes.size], pace, seed))
}

test "the crowd's words alone give the true position after every shout" (
  seed: Int,
  pace: Pace,
  choice: u8,
) {
  auction = any_auction(seed, pace, choice)
  opening = auction.opening
  var listener = Listener { price: opening.price, holder: opening.holder.label, step: opening.step }
  for line in auction.bursts.flat_map(burst => burst.lines) {
    listener.hear("{line.shout.bidder.label} {words_of(line)}")
    truth = line.after()
    expect listener == Listener { price: truth.price, holder: truth.holder.label, step: truth.step }
  }
}

fn expect_one_moment_each(auction: Auction) {
  for burst in auction.bursts {
    var has_come = false
    for line in burst.lines {
      has_crossed = line.after().price / 100_000 > line.before.price / 100_000
      is_moment = line.changes_step() or line.is_rejected() or has_crossed
      expect not (has_come and is_moment)

      // A full price would do the carrying for the trainee, or let one who was lost catch up.
      if has_come or has_crossed { expect line.shout.offer is :nod | :raise(_) }
      if line.shout.offer is :raise(by) { expect by <= 20_000 }
      if is_moment { has_come = true }
    }
  }
}

test "a burst's moment comes up once, and no full price gives it away" (
  seed: Int,
  pace: Pace,
  choice: u8,
) {
  expect_one_moment_each(any_auction(seed, pace, choice))
}

// This auction used to have "Ten more!" to $900,000, and then "Another one hundred thousand!".
test "a burst that crosses too soon doesn't cross again" {
  expect_one_moment_each(any_auction(8, :saturday, 25))
}

test "a moment's bursts are spread over the auction, and not bunched together" {
  mix = [0, 0, 0, 1, 1, 1, 2, 2, 2, 3, 3, 3].map(i => Situation.all[i])
  situations = Auction(compose(mix, :saturday, each(0..50))).bursts.map(Burst.situation)
  for situation in Situation.all {
    expect situations[..4].has(situation) and situations[8..].has(situation)
  }
}

test "an auction has nods, raises, full prices and requests, and every kind of bad bid turns up" {
  lines = [1, 2, 3, 4, 5]
    .flat_map(seed => Auction(compose(every_mix()[14], :saturday, seed)).bursts)
    .flat_map(burst => burst.lines)
  expect lines.any(line => line.shout.offer is :nod)
  expect lines.any(line => line.shout.offer is :raise(_))
  expect lines.any(line => line.shout.offer is :full_price(_))
  expect lines.any(line => line.after().step < line.before.step)
  expect lines.any(line => line.ruling() == :rejected(:own_bid))
  expect lines.any(line => line.ruling() == :rejected(:too_late))
  expect lines.any(line => line.ruling() == :rejected(:under_step))
}
