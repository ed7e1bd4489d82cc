import ./bidding { Offer }
import ./samples { at, says }

fn ways(offer: Offer) -> List<Text> {
  ways_to_say(Line { before: at(840_000, :anh, 5_000), shout: says(:dev, offer) })
}

test "prices are said as they are on a lawn" {
  expect amount_words(845_000) == "eight forty-five"
  expect amount_words(805_000) == "eight-oh-five"
  expect amount_words(812_500) == "eight twelve and a half"
  expect amount_words(900_000) == "nine hundred thousand"
  expect amount_words(900_500) == "nine hundred thousand and five hundred dollars"
  expect amount_words(1_000_000) == "one million"
  expect amount_words(1_005_000) == "one million and five"
  expect amount_words(1_120_000) == "one million, one twenty"
  expect amount_words(845_250) == "845,250 dollars"
}

test "raises and requests are said as they are on a lawn" {
  expect ways(:raise(5_000)) == ["Another five!", "Five more!"]
  expect ways(:raise(2_500)) == ["Another two and a half!", "Two and a half more!"]
  expect ways(:raise(500)) == ["Another five hundred dollars!", "Five hundred dollars more!"]
  expect ways(:request_step(2_000)) == ["Will you take twos?", "Can we go in twos?"]
  expect ways(:request_step(10_000)) == ["Let's go in tens!"]
}

// Hears words as a listener would, and shares nothing with the code that says them.
fn amount_heard(words: Str) -> Int {
  ones = "- one two three four five six seven eight nine".words().list()
  teens = "ten eleven twelve thirteen fourteen fifteen sixteen seventeen eighteen nineteen"
  decades = "- - twenty thirty forty fifty sixty seventy eighty ninety".words().list()
  spaced = words.replace("five hundred dollars", "half").replace("-", " ").replace(",", "")

  var total = 0, group = 0
  for word in spaced.words() {
    // A digit that's followed by a larger word, as in "eight forty", counts hundreds.
    hundreds = if group < 10 { group * 100 } else { group }
    if ones.find(word) is some(digit) { group += digit }
    if teens.words().list().find(word) is some(teen) { group = hundreds + 10 + teen }
    if decades.find(word) is some(decade) { group = hundreds + decade * 10 }
    if word == "oh" or word == "hundred" { group = hundreds }
    if word == "half" { total += 500 }
    if word == "million" { (total, group) = (group * 1_000_000, 0) }
  }

  total + group * 1_000
}

test "a listener hears every amount up to three million as the one that was meant" {
  for amount in 500..=3_000_000 by 500 { expect amount_heard(amount_words(amount)) == amount }
}
