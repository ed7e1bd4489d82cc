import ./bidding { Offer }
import ./listener { amount_heard }
import ./samples { at, says }

fn ways(offer: Offer) -> List<Text> {
  ways_to_say(Line { before: at(840_000, :anh, 5_000), shout: says(:dev, offer) })
}

test "prices are said as they are on a lawn" {
  expect amount_words(845_000) == "eight forty-five"
  expect amount_words(805_000) == "eight-oh-five"
  expect amount_words(812_500) == "eight twelve and a half"
  expect amount_words(900_000) == "nine hundred thousand"
  expect amount_words(900_500) == "nine hundred thousand and five hundred dollars"
  expect amount_words(1_000_000) == "one million"
  expect amount_words(1_005_000) == "one million and five"
  expect amount_words(1_120_000) == "one million, one twenty"
  expect amount_words(845_250) == "845,250 dollars"
}

test "raises and requests are said as they are on a lawn" {
  expect ways(:raise(5_000)) == ["Another five!", "Five more!"]
  expect ways(:raise(2_500)) == ["Another two and a half!", "Two and a half more!"]
  expect ways(:raise(500)) == ["Another five hundred dollars!", "Five hundred dollars more!"]
  expect ways(:request_step(2_000)) == ["Will you take twos?", "Can we go in twos?"]
  expect ways(:request_step(10_000)) == ["Let's go in tens!"]
  expect ways(:request_step(25_000)) == ["Let's go in steps of twenty-five!"]
}

test "a listener hears every amount up to three million as the one that was meant" {
  for amount in 500..=3_000_000 by 500 { expect amount_heard(amount_words(amount)) == amount }
}
