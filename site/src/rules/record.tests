fn note_many(edit record: Record, situation: Situation, loss: Loss?, times: Int) {
  for _ in 0..times { record.note(Outcome { situation, loss }) }
}

test "the weakest situation goes by the rate of slips, and not by their number" {
  var record = Record {}
  note_many(edit record, :rejection, :bidder, 3)
  note_many(edit record, :rejection, none, 9)
  note_many(edit record, :crossing, :price, 2)
  note_many(edit record, :crossing, none, 1)
  expect record.tally(:rejection) == Tally { calls: 12, slips: 3 }
  expect record.tally(:crossing).slip_percent() == 67
  expect record.losses(:rejection, :bidder) == 3 and record.losses(:rejection, :price) == 0
  expect record.weakest() == [:crossing]
}

test "nothing is weakest until there's a slip, and a tie names both" {
  var record = Record {}
  note_many(edit record, :plain, none, 4)
  expect record.weakest() == []
  note_many(edit record, :crossing, :price, 1)
  note_many(edit record, :step_change, :step, 2)
  expect record.weakest() == [:step_change, :crossing]
}

test "twenty clean calls wipe out the old slips in that situation alone" {
  var record = Record {}
  note_many(edit record, :rejection, :price, 1)
  note_many(edit record, :crossing, :price, 5)
  note_many(edit record, :crossing, none, 19)
  expect record.tally(:crossing) == Tally { calls: 20, slips: 1 }
  note_many(edit record, :crossing, none, 1)
  expect record.tally(:crossing) == Tally { calls: 20, slips: 0 }
  expect record.tally(:rejection) == Tally { calls: 1, slips: 1 }
}

test "a saved record that's too long is cut back to twenty at its next call" {
  var record = Record { outcomes: List.filled(25, Outcome { situation: :plain, loss: :price }) }
  note_many(edit record, :plain, none, 1)
  expect record.tally(:plain) == Tally { calls: 20, slips: 19 }
}

test "the record is the last twenty calls in each situation" (some_outcomes: List<Outcome>) {
  outcomes = some_outcomes.flat_map(outcome => List.filled(7, outcome))
  var record = Record {}
  for outcome in outcomes { record.note(outcome) }
  for situation in Situation.all {
    all = outcomes.filter(outcome => outcome.situation == situation)
    expect record.calls_in(situation) == all[max(0, all.size - 20)..]
  }
}

test "trouble is the slips and half the slow calls, with a half rounded up" {
  troubles = [(1, 0), (0, 3), (1, 3), (0, 0)].map(
    ((slips, slow)) => Tally { calls: 4, slips, slow }.trouble()
  )
  expect troubles == [25, 38, 63, 0]
}

test "the typical time is the upper middle one, of just that situation's clean timed calls" {
  var record = Record {}
  note_many(edit record, :plain, none, 3)
  record.note(Outcome { situation: :plain, loss: :step, tenths: 100 })
  record.note(Outcome { situation: :crossing, loss: none, tenths: 1 })
  expect record.typical_time(:plain) is none
  for (tenths, typical) in [(40, 40), (0, 40), (25, 25), (31, 31), (9, 25)] {
    record.note(Outcome { situation: :plain, loss: none, tenths })
    expect record.typical_time(:plain) == typical
  }

  note_many(edit record, :plain, none, 19)
  expect record.typical_time(:plain) == 9
}

// 1 in 8 is 12.5%, 2 in 15 is 13.3% and 2 in 17 is 11.8%.
test "the slowest situations go by the rounded share of all their calls" {
  var record = Record {}
  note_many(edit record, :step_change, none, 7)
  note_many(edit record, :rejection, :price, 15)
  note_many(edit record, :plain, none, 13)
  expect record.slowest() == []
  for situation in [Situation.step_change, :rejection, :rejection, :plain, :plain] {
    record.note(Outcome { situation, loss: none, tenths: 60, is_slow: true })
  }

  expect record.slowest() == [:step_change, :plain]
}
