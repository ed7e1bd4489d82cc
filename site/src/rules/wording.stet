// Puts a shout into the words that are used on a lawn, where "five" is five thousand dollars and
// "eight forty-five" is $845,000.
import ./auction { Line }
import ./bidding { Dollars }

const small_numbers: List<Text> = [
  "zero", "one", "two", "three", "four", "five", "six", "seven", "eight", "nine", "ten", "eleven",
  "twelve", "thirteen", "fourteen", "fifteen", "sixteen", "seventeen", "eighteen", "nineteen",
]

const tens: List<Text> = [
  "twenty", "thirty", "forty", "fifty", "sixty", "seventy", "eighty", "ninety",
]

// There are a few ways to say each kind of shout, and a given line always gets the same one.
pub fn words_of(line: Line) -> Text {
  ways = ways_to_say(line)
  ways[(line.before.price / 1_000 + Int(line.shout.bidder)) % ways.size]
}

fn ways_to_say(line: Line) -> List<Text> {
  match line.shout.offer {
    :nod => ["Yes!", "Here!", "Yep!"]
    :raise(by) => ["Another {amount_words(by)}!", "{capitalized(amount_words(by))} more!"]
    :full_price(price) => ["{capitalized(amount_words(price))}!"]
    :request_step(step) if step < line.before.step => [
      "Will you take {step_words(step)}?",
      "Can we go in {step_words(step)}?",
    ]
    :request_step(step) => ["Let's go in {step_words(step)}!"]
  }
}

// An amount that's too odd for the shorthand is given in figures, so the words are always exact.
fn amount_words(amount: Dollars) -> Text {
  (millions, thousands, dollars) = (amount / 1_000_000, amount / 1_000 % 1_000, amount % 1_000)
  if dollars % 500 != 0 or millions >= 100 { return "{amount.with_commas()} dollars" }
  if amount == 1_000 { return "one thousand" }

  rest = thousands_words(thousands, has_half: dollars == 500)
  if millions == 0 { return rest }
  if rest.is_empty() { return "{number_words(millions)} million" }
  joint = if thousands < 100 { " and" } else { "," }
  "{number_words(millions)} million{joint} {rest}"
}

fn thousands_words(thousands: Int, has_half: Bool = false) -> Text {
  (hundreds, rest) = (thousands / 100, thousands % 100)
  if thousands == 0 {
    return if has_half { "five hundred dollars" } else { "" }
  }

  if rest == 0 {
    ending = if has_half { " and five hundred dollars" } else { "" }
    return "{number_words(hundreds)} hundred thousand{ending}"
  }

  ending = "{number_words(rest)}{if has_half { " and a half" } else { "" }}"
  if hundreds == 0 { return ending }
  "{number_words(hundreds)}{if rest < 10 { "-oh-" } else { " " }}{ending}"
}

fn number_words(number: Int) -> Text {
  require 0 <= number < 100

  if number < 20 { return small_numbers[number] }
  ten = tens[number / 10 - 2]
  if number % 10 == 0 { ten } else { "{ten}-{small_numbers[number % 10]}" }
}

fn step_words(step: Dollars) -> Text {
  match step {
    1_000 => "ones"
    2_000 => "twos"
    2_500 => "two-and-a-halves"
    5_000 => "fives"
    10_000 => "tens"
    20_000 => "twenties"
    else => "steps of {amount_words(step)}"
  }
}

fn capitalized(words: Str) -> Text { "{words[..1].upper_ascii()}{words[1..]}" }
