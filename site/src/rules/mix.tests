import ./record { Outcome }

test "a trainee with no trouble gets an even mix" { expect share_out([0, 0, 0, 0]) == [3, 3, 3, 3] }

test "spare bursts go in proportion to the trouble" {
  expect share_out([0, 5, 0, 0]) == [2, 6, 2, 2]
  expect share_out([70, 0, 30, 0]) == [5, 2, 3, 2]
  expect share_out([50, 50, 0, 0]) == [4, 4, 2, 2]
}

test "half of the next auction goes to a trainee's only weakness" {
  weakness = each(Situation.all)
  mix = mix_for(Record { outcomes: [Outcome { situation: weakness, loss: :price }] })
  for situation in Situation.all {
    expect mix.count(other => other == situation) == if situation == weakness { 6 } else { 2 }
  }
}
