import ./auction { Script, Situation }
import ./bidding { Bidder, Offer }
import ./composer { compose }
import ./marking { Loss }
import ./mix { mix_for }
import ./record { Record }
import ./samples { at, says, short_auction, short_script }

fn listen(edit drill: Drill) {
  drill.carry_on()
  while drill.stage is :listening(_) { drill.hear_next(Clock.monotonic()) }
}

fn call_of(position: Position) -> Call {
  Call { price: position.price, holder: position.holder, ask: position.price + position.step }
}

test "a call isn't marked before the burst is over, or marked twice" {
  var drill = Drill(short_auction(), :saturday)
  right = Call { price: 880_000, holder: :carla, ask: 890_000 }
  drill.carry_on()
  drill.hear_next(Clock.monotonic())
  drill.hear_next(Clock.monotonic())
  expect drill.call(right, Clock.monotonic()) is none
  drill.hear_next(Clock.monotonic())
  expect drill.call(right, Clock.monotonic()) == Outcome { situation: :plain, loss: none }
  expect drill.call(none, Clock.monotonic()) is none
  expect drill.marks.size == 1
}

test "the board goes blank during a burst, except for a learner or after a slip" {
  pace = each(Pace.all)
  var drill = Drill(short_auction(), pace)
  listen(edit drill)
  expect drill.board() == if pace == :learner { some(at(860_000, :anh, 10_000)) } else { none }
  _ = drill.call(Call { price: 870_000, holder: :bruce, ask: 880_000 }, Clock.monotonic())
  expect drill.board() == at(880_000, :carla, 10_000)
  listen(edit drill)
  expect drill.board() == at(880_000, :carla, 10_000)
}

test "losing the bidder or the step, or giving up, keeps the board up too" {
  var drill = Drill(short_auction(), :hot)
  listen(edit drill)
  _ = drill.call(
    each(
      some(Call { price: 880_000, holder: :bruce, ask: 890_000 }),
      some(Call { price: 880_000, holder: :carla, ask: 885_000 }),
      none,
    ),
    Clock.monotonic(),
  )
  listen(edit drill)
  expect drill.board() == at(880_000, :carla, 10_000)
  expect drill.slips() == 1 and drill.clean_calls() == 0
}

test "every shout of the script is in the air in its turn, before the call is due" {
  var drill = Drill(short_auction(), each(Pace.all))
  for shouts in short_script().bursts {
    drill.carry_on()
    for shout in shouts {
      drill.hear_next(Clock.monotonic())
      expect drill.stage is :listening(_) and drill.in_the_air().last()?.shout == shout
    }

    drill.hear_next(Clock.monotonic())
    expect drill.call(none, Clock.monotonic()) is not none
  }
}

test "a burst that's rewound is heard again from its start" {
  var drill = Drill(short_auction(), :hot)
  listen(edit drill)
  expect drill.heard().size == 2
  drill.rewind()
  expect drill.heard() == [] and drill.board() == at(860_000, :anh, 10_000)
}

// This trainee carries a position in their head, and only mends it from the board.
test "each lapse of a trainee who reads the board is charged just once" (lapses: [Bool; 4]) {
  var drill = Drill(short_auction(), :hot, wants_no_prompts: each(false, true))
  var belief = at(860_000, :anh, 10_000)
  for has_lapse in lapses {
    listen(edit drill)
    if drill.board() is some(shown) { belief = copy shown }
    for line in drill.heard() { belief = belief.after(line.shout) }
    if has_lapse { belief.price += 100_000 }
    _ = drill.call(call_of(belief), Clock.monotonic())
  }

  drill.carry_on()
  expect drill.stage == :sold
  expect drill.marks.map(Mark.is_slip) == lapses.list()
}

// With only three steps to ask for, an auction often returns to one, or asks for the one it has.
table Cry | offer: Offer {
  nod     | :nod
  too_low | :raise(500)
  two     | :raise(2_000)
  jump    | :raise(60_000)
  ones    | :request_step(1_000)
  twos    | :request_step(2_000)
  fives   | :request_step(5_000)
}

fn auction_of(bursts: [List<(Bidder, Cry)>]) -> Auction {
  shouts = bursts.map(burst => burst.map(it => says(it.0, it.1.offer)))
  Auction(Script { opening: at(840_000, :anh, 5_000), bursts: shouts })
}

fn outcome_of(drill: Drill, attempt: Call?) -> Outcome? {
  var trial = copy drill
  trial.call(attempt, Clock.monotonic())
}

// The call of someone who counts a whole burst in one step, and hears no request for another.
fn call_in_step(burst: Burst, step: Int) -> Call {
  var price: Int = burst.start.price, holder = burst.start.holder
  for line in burst.lines {
    added = match line.shout.offer {
      :nod => step
      :raise(by) => by
      :full_price(amount) => amount - price
      :request_step(_) => 0
    }

    if added >= step and line.shout.bidder != holder {
      (price, holder) = (price + added, line.shout.bidder)
    }
  }

  Call { price, holder, ask: price + step }
}

test "a call is put down to a change of step if it shows the old one, and else to its own burst" (
  bursts: List<List<(Bidder, Cry)>>,
) {
  var drill = Drill(auction_of(bursts), :saturday)
  var step = 5_000, old_step: Int? = none
  for burst in copy drill.auction.bursts {
    listen(edit drill)
    for line in burst.lines {
      if line.shout.offer is :request_step(asked) and asked != step {
        (old_step, step) = (some(step), asked)
      }
    }

    (own, truth) = (burst.situation(), burst.end)
    expect outcome_of(drill, none) == Outcome { situation: own, loss: :price }
    in_old_step = old_step.map(it => call_in_step(burst, it))
    counted = [1_000, 2_000, 5_000].filter_map(it => call_in_step(burst, it).price)
    for price in counted + [truth.price, truth.price + 500] {
      for holder in Bidder.all {
        for added in [-1_000, 0, 1_000, 2_000, 3_000, 5_000] {
          call = Call { price, holder, ask: price + added }
          loss: Loss? = if price != truth.price {
            :price
          } else if holder != truth.holder {
            :bidder
          } else if added != step {
            :step
          } else {
            none
          }

          shows_old_step = call == in_old_step or (loss == :step and added == old_step)
          expect outcome_of(drill, call)
            == Outcome { situation: if shows_old_step { :step_change } else { own }, loss }
        }
      }
    }

    _ = drill.call(call_of(truth), Clock.monotonic())
  }
}

test "a trainee who only goes back to the old step, a burst later, gets six changes of step" {
  (pace, seed) = (each(Pace.all), each(0..6))
  var record = Record {}
  for nth in 0..4 {
    var drill = Drill(Auction(compose(mix_for(record), pace, 4 * seed + nth)), pace)
    var last_start = drill.auction.opening.step
    for burst in copy drill.auction.bursts {
      listen(edit drill)
      step = if burst.end.step == burst.start.step { last_start } else { burst.end.step }
      record.note(
        drill.call(call_of(Position { ..burst.end, step }), Clock.monotonic())
          else panic("not marked")
      )
      last_start = burst.start.step
    }
  }

  expect Situation.all.filter(it => record.tally(it).slips > 0) == [:step_change]
  expect mix_for(record).count(it => it == :step_change) == 6
}

test "an unfinished call is only marked once time's up, which it never is off the clock" {
  (is_timed, time) = (each(true, false), each(9999ms, 10s, 1m))
  var drill = Drill(short_auction(), :saturday, is_timed: is_timed)
  listen(edit drill)
  outcome = drill.call(Call { price: 880_000 }, Clock.monotonic() + time)
  if is_timed and time >= 10s {
    expect outcome == Outcome { situation: :plain, loss: :bidder, tenths: 100 }
  } else {
    expect outcome is none and drill.stage == :calling
  }
}

test "a right call that's past the limit is clean and slow" {
  var drill = Drill(short_auction(), :hot, is_timed: true)
  listen(edit drill)
  expect drill.call(call_of(at(880_000, :carla, 10_000)), Clock.monotonic() + 1h)
    == Outcome { situation: :plain, loss: none, tenths: 80, is_slow: true }
}

test "without prompts the board stays blank after a right call, except for a learner" {
  pace = each(Pace.all)
  var drill = Drill(short_auction(), pace, wants_no_prompts: true)
  drill.carry_on()
  expect drill.board() == at(860_000, :anh, 10_000)
  listen(edit drill)
  _ = drill.call(call_of(at(880_000, :carla, 10_000)), Clock.monotonic())
  shown = if pace == :learner { some(at(880_000, :carla, 10_000)) } else { none }
  expect drill.board() == shown
  drill.carry_on()
  expect drill.board() == shown
}

test "without prompts a break puts the position up until the next shout, wherever it falls" {
  var drill = Drill(short_auction(), :saturday, wants_no_prompts: true)
  listen(edit drill)
  _ = drill.call(call_of(at(880_000, :carla, 10_000)), Clock.monotonic())
  for move in 0..each(0..=4) {
    if move == 0 { drill.carry_on() } else { drill.hear_next(Clock.monotonic()) }
  }

  drill.rewind()
  expect drill.board() == at(880_000, :carla, 10_000)
  drill.carry_on()
  expect drill.board() == at(880_000, :carla, 10_000)
  drill.hear_next(Clock.monotonic())
  expect drill.board() is none
}
