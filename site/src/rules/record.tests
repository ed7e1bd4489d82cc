fn note_many(edit record: Record, situation: Situation, loss: Loss?, times: Int) {
  for _ in 0..times { record.note(Outcome { situation, loss }) }
}

test "the weakest situation goes by the rate of slips, and not by their number" {
  var record = Record {}
  note_many(edit record, :rejection, :bidder, 3)
  note_many(edit record, :rejection, none, 9)
  note_many(edit record, :crossing, :price, 2)
  note_many(edit record, :crossing, none, 1)
  expect record.tally(:rejection) == Tally { calls: 12, slips: 3 }
  expect record.tally(:crossing).percent() == 67
  expect record.losses(:rejection, :bidder) == 3 and record.losses(:rejection, :price) == 0
  expect record.weakest() == [:crossing]
}

test "nothing is weakest until there's a slip, and a tie names both" {
  var record = Record {}
  note_many(edit record, :plain, none, 4)
  expect record.weakest() == []
  note_many(edit record, :crossing, :price, 1)
  note_many(edit record, :step_change, :step, 2)
  expect record.weakest() == [:step_change, :crossing]
}

test "twenty clean calls wipe out the old slips in that situation alone" {
  var record = Record {}
  note_many(edit record, :rejection, :price, 1)
  note_many(edit record, :crossing, :price, 5)
  note_many(edit record, :crossing, none, 19)
  expect record.tally(:crossing) == Tally { calls: 20, slips: 1 }
  note_many(edit record, :crossing, none, 1)
  expect record.tally(:crossing) == Tally { calls: 20, slips: 0 }
  expect record.tally(:rejection) == Tally { calls: 1, slips: 1 }
}

test "a saved record that's too long is cut back to twenty at its next call" {
  var record = Record { outcomes: List.filled(25, Outcome { situation: :plain, loss: :price }) }
  note_many(edit record, :plain, none, 1)
  expect record.tally(:plain) == Tally { calls: 20, slips: 19 }
}

test "the record is the last twenty calls in each situation" (some_outcomes: List<Outcome>) {
  outcomes = some_outcomes.flat_map(outcome => List.filled(7, outcome))
  var record = Record {}
  for outcome in outcomes { record.note(outcome) }
  for situation in Situation.all {
    all = outcomes.filter(outcome => outcome.situation == situation)
    expect record.calls_in(situation) == all[max(0, all.size - 20)..]
  }
}
