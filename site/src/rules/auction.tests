import ./samples { at, says, short_auction }

fn burst_of(start: Position, shouts: [Shout]) -> Burst {
  var burst = Burst(start)
  for shout in shouts { burst.hear(shout) }
  burst
}

test "each burst ends at the position that its accepted bids come to" {
  expect short_auction().bursts.map(burst => burst.end) == [
    at(880_000, :carla, 10_000),
    at(885_000, :dev, 5_000),
    at(892_000, :effie, 5_000),
    at(902_000, :bruce, 5_000),
  ]
}

test "a burst's situation is read from what happened in it" {
  situations = short_auction().bursts.map(Burst.situation)
  expect situations == [:plain, :step_change, :rejection, :crossing]
}

test "landing on a hundred thousand is a crossing, and leaving it isn't" {
  expect burst_of(at(895_000, :anh, 5_000), [says(:dev, :nod)]).moments() == [:crossing]
  expect burst_of(at(900_000, :anh, 5_000), [says(:dev, :nod)]).moments() == []
}

test "a rejected bid doesn't cross into the next hundred thousand" {
  burst = burst_of(at(895_000, :anh, 5_000), [says(:anh, :full_price(910_000))])
  expect burst.moments() == [:rejection]
}

test "a burst with several moments is put down to just one of them" {
  (start, crosses, is_late) =
    (at(895_000, :anh, 5_000), says(:dev, :nod), says(:finn, :full_price(900_000)))
  expect burst_of(start, [crosses, is_late]).situation() == :rejection
  expect burst_of(start, [crosses, is_late, says(:anh, :request_step(1_000))]).situation()
    == :step_change
}

test "asking for the step that's already in use changes nothing" {
  expect burst_of(at(840_000, :anh, 5_000), [says(:dev, :request_step(5_000))]).moments() == []
}
