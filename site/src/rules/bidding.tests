const standing = Position { price: 840_000, holder: :anh, step: 5_000 }

fn ruling(bidder: Bidder, offer: Offer) -> Ruling { standing.rule_on(Shout { bidder, offer }) }

test "a nod, a raise and a full price are three ways to make the same bid" {
  expect ruling(:dev, :nod) == :accepted(845_000)
  expect ruling(:dev, :raise(5_000)) == :accepted(845_000)
  expect ruling(:dev, :full_price(845_000)) == :accepted(845_000)
}

test "a rejected bid is given its reason" {
  expect ruling(:anh, :raise(20_000)) == :rejected(:own_bid)
  expect ruling(:dev, :full_price(840_000)) == :rejected(:too_late)
  expect ruling(:dev, :full_price(840_001)) == :rejected(:under_step)
  expect ruling(:dev, :raise(4_999)) == :rejected(:under_step)
}

test "a bid of more than the step leaves the step as it was" {
  after = standing.after(Shout { bidder: :finn, offer: :full_price(872_000) })
  expect after == Position { price: 872_000, holder: :finn, step: 5_000 }
  expect after.ask() == 877_000
}

test "asking for smaller steps isn't a bid" {
  after = standing.after(Shout { bidder: :finn, offer: :request_step(1_000) })
  expect after == Position { price: 840_000, holder: :anh, step: 1_000 }
}
