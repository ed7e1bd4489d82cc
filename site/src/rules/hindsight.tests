import ./bidding { Bidder }
import ./samples { at, says, short_auction }

fn explained(burst: Int, price: Int, holder: Bidder, ask: Int) -> Text {
  explain(Mark { burst: short_auction().bursts[burst], attempt: Call { price, holder, ask } })
}

test "a wrong price is traced to the shout that would account for it" {
  expect explained(0, 870_000, :bruce, 880_000)
    == "You were $10,000 under, as if you'd missed a bid from Carla."
  expect explained(1, 890_000, :dev, 895_000)
    == "You were $5,000 over, as if Dev's request for a step had been a bid."
  expect explained(2, 894_000, :finn, 899_000)
    == "You were $2,000 over, as if Finn's bid had counted. It was under the step."
  expect explained(3, 802_000, :bruce, 807_000)
    == "You were $100,000 under, in the wrong hundred thousand."
  expect explained(3, 903_000, :bruce, 908_000) == "You were $1,000 over."
}

test "a nod that was missed is worth the step, and a full price what it added" {
  var burst = Burst(at(840_000, :anh, 5_000))
  burst.hear(says(:dev, :full_price(852_000)))
  burst.hear(says(:finn, :nod))
  expect explain(Mark { burst, attempt: Call { price: 852_000, holder: :dev, ask: 857_000 } })
    == "You were $5,000 under, as if you'd missed a bid from Finn."
  expect explain(Mark { burst, attempt: Call { price: 845_000, holder: :finn, ask: 850_000 } })
    == "You were $12,000 under, as if you'd missed a bid from Dev."
}

test "a wrong bidder is told apart by what they last did" {
  expect explained(2, 892_000, :finn, 897_000)
    == "Finn's bid was under the step, so it's with Effie."
  expect explained(0, 880_000, :bruce, 890_000) == "Bruce was outbid, and it's with Carla."
  expect explained(0, 880_000, :finn, 890_000)
    == "Finn didn't bid in that burst, and it's with Carla."
}

test "a wrong ask is given as the step that it implies" {
  expect explained(1, 885_000, :dev, 895_000)
    == "You kept the old step of $10,000. It's now $5,000."
  expect explained(2, 892_000, :effie, 894_000)
    == "You asked for $2,000 more, but the step is $5,000."
  expect explained(2, 892_000, :effie, 892_000)
    == "The next bid has to be one step above the price, and the step is $5,000."
}

test "whoever only asked for a step doesn't hold the bid" {
  var burst = Burst(at(840_000, :anh, 5_000))
  burst.hear(says(:dev, :request_step(1_000)))
  mark = Mark { burst, attempt: Call { price: 840_000, holder: :dev, ask: 841_000 } }
  expect explain(mark) == "Dev only asked for a step, so it's with Anh."
}

test "a bid that a full price overtook can't account for a wrong price" {
  var burst = Burst(at(840_000, :anh, 5_000))
  burst.hear(says(:dev, :raise(5_000)))
  burst.hear(says(:finn, :full_price(870_000)))
  expect explain(Mark { burst, attempt: Call { price: 865_000, holder: :finn, ask: 870_000 } })
    == "You were $5,000 under."
}

test "of two equal bids, the one that was missed isn't from the holder who was called" {
  expect explained(0, 870_000, :carla, 880_000)
    == "You were $10,000 under, as if you'd missed a bid from Bruce."
}

test "someone who bid, and then asked for a step, was outbid" {
  var burst = Burst(at(840_000, :anh, 5_000))
  burst.hear(says(:dev, :nod))
  burst.hear(says(:finn, :nod))
  burst.hear(says(:dev, :request_step(1_000)))
  mark = Mark { burst, attempt: Call { price: 850_000, holder: :dev, ask: 851_000 } }
  expect explain(mark) == "Dev was outbid, and it's with Finn."
}
