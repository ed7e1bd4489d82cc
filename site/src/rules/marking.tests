const truth = Position { price: 845_000, holder: :carla, step: 5_000 }

fn charged(price: Dollars, holder: Bidder, ask: Dollars) -> Loss? {
  charge(truth, Call { price, holder, ask })
}

test "the price, the bidder and the step can each be lost" {
  expect charged(845_000, :carla, 850_000) is none
  expect charged(845_001, :carla, 850_000) == :price
  expect charged(845_000, :dev, 850_000) == :bidder
  expect charged(845_000, :carla, 855_000) == :step
}

test "missing a bid is one mistake, though it makes all three answers wrong" {
  expect charged(840_000, :anh, 845_000) == :price
}

test "giving up loses the price" { expect charge(truth, none) == :price }

test "a part that's missing is wrong" {
  expect charge(truth, Call {}) == :price
  expect charge(truth, Call { holder: :carla, ask: 850_000 }) == :price
  expect charge(truth, Call { price: 845_000, ask: 850_000 }) == :bidder
  expect charge(truth, Call { price: 845_000, holder: :carla }) == :step
}
