import ./samples { at, short_auction, short_script }

fn listen(edit drill: Drill) {
  drill.carry_on()
  while drill.stage is :listening(_) { drill.hear_next() }
}

fn call_of(position: Position) -> Call {
  Call { price: position.price, holder: position.holder, ask: position.price + position.step }
}

test "a call isn't marked before the burst is over, or marked twice" {
  var drill = Drill(short_auction(), :saturday)
  right = Call { price: 880_000, holder: :carla, ask: 890_000 }
  drill.carry_on()
  drill.hear_next()
  drill.hear_next()
  expect drill.call(right) is none
  drill.hear_next()
  expect drill.call(right) == Outcome { situation: :plain, loss: none }
  expect drill.call(none) is none
  expect drill.marks.size == 1
}

test "the board goes blank during a burst, except for a learner or after a slip" {
  pace = each(Pace.all)
  var drill = Drill(short_auction(), pace)
  listen(edit drill)
  expect drill.board() == if pace == :learner { some(at(860_000, :anh, 10_000)) } else { none }
  _ = drill.call(Call { price: 870_000, holder: :bruce, ask: 880_000 })
  expect drill.board() == at(880_000, :carla, 10_000)
  listen(edit drill)
  expect drill.board() == at(880_000, :carla, 10_000)
}

test "losing the bidder or the step, or giving up, keeps the board up too" {
  var drill = Drill(short_auction(), :hot)
  listen(edit drill)
  _ = drill.call(
    each(
      some(Call { price: 880_000, holder: :bruce, ask: 890_000 }),
      some(Call { price: 880_000, holder: :carla, ask: 885_000 }),
      none,
    )
  )
  listen(edit drill)
  expect drill.board() == at(880_000, :carla, 10_000)
  expect drill.slips() == 1 and drill.clean_calls() == 0
}

test "every shout of the script is in the air in its turn, before the call is due" {
  var drill = Drill(short_auction(), each(Pace.all))
  for shouts in short_script().bursts {
    drill.carry_on()
    for shout in shouts {
      drill.hear_next()
      expect drill.stage is :listening(_) and drill.in_the_air().last()?.shout == shout
    }

    drill.hear_next()
    expect drill.call(none) is not none
  }
}

test "a burst that's rewound is heard again from its start" {
  var drill = Drill(short_auction(), :hot)
  listen(edit drill)
  expect drill.heard().size == 2
  drill.rewind()
  expect drill.heard() == [] and drill.board() == at(860_000, :anh, 10_000)
}

// This trainee carries a position in their head, and only mends it from the board.
test "each lapse of a trainee who reads the board is charged just once" (lapses: [Bool; 4]) {
  var drill = Drill(short_auction(), :hot)
  var belief = at(860_000, :anh, 10_000)
  for has_lapse in lapses {
    listen(edit drill)
    if drill.board() is some(shown) { belief = copy shown }
    for line in drill.heard() { belief = belief.after(line.shout) }
    if has_lapse { belief.price += 100_000 }
    _ = drill.call(call_of(belief))
  }

  drill.carry_on()
  expect drill.stage == :sold
  expect drill.marks.map(Mark.is_slip) == lapses.list()
}
