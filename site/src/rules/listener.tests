// A plain model of someone at the auction, who has only the words to go by. It shares nothing with
// the code that says them or rules on them.

pub fn amount_heard(words: Str) -> Int {
  ones = "- one two three four five six seven eight nine".words().list()
  teens = "ten eleven twelve thirteen fourteen fifteen sixteen seventeen eighteen nineteen"
  decades = "- - twenty thirty forty fifty sixty seventy eighty ninety".words().list()
  spaced = words.replace("five hundred dollars", "half").replace("-", " ").replace(",", "")

  var total = 0, group = 0
  for word in spaced.words() {
    // A digit that's followed by a larger word, as in "eight forty", counts hundreds.
    hundreds = if group < 10 { group * 100 } else { group }
    if ones.find(word) is some(digit) { group += digit }
    if teens.words().list().find(word) is some(teen) { group = hundreds + 10 + teen }
    if decades.find(word) is some(decade) { group = hundreds + decade * 10 }
    if word == "oh" or word == "hundred" { group = hundreds }
    if word == "half" { total += 500 }
    if word == "million" { (total, group) = (group * 1_000_000, 0) }
  }

  total + group * 1_000
}

pub data Listener { price: Int, holder: Text, step: Int }

const step_names: List<(Text, Int)> = [
  ("ones", 1_000), ("twos", 2_000), ("two-and-a-halves", 2_500), ("fives", 5_000), ("tens", 10_000),
  ("twenties", 20_000),
]

// Follows a speech bubble, such as "Carla Another ten!".
pub fn Listener.hear(edit self, bubble: Str) {
  (name, rest) = bubble.cut(' ')
  words = (rest else "").lower_ascii().replace("!", "").replace("?", "")
  if step_names.first_where(it => words.ends_with(" {it.0}")) is some((_, step)) {
    @step = step
    return
  }

  amount = amount_heard(words)
  is_raise = words.starts_with("another") or words.ends_with("more")
  bid = if amount == 0 { @price + @step } else if is_raise { @price + amount } else { amount }
  if name != @holder and bid >= @price + @step { (@price, @holder) = (bid, name) }
}
