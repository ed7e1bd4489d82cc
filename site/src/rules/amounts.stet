// Reads and writes sums of money. No floats are used, so a typed price is exact or it's refused.
import ./bidding { Dollars }

// No house here goes for less, so a smaller entry is a step or a price that's half typed.
const least_price = 100_000

pub fn in_figures(amount: Int) -> Text { "${amount.with_commas()}" }

// A multiple of a hundred thousand, as "$900k" or "$1.1m".
pub fn in_brief(amount: Int) -> Text {
  if amount < 1_000_000 {
    "${amount / 1_000}k"
  } else {
    "${amount / 1_000_000}.{amount / 100_000 % 10}m"
  }
}

// Reads a price in full, as "$842,500", or in an auctioneer's shorthand, as "842.5", "842.5k",
// "1.2" or "1.2m".
pub fn read_price(typed: Str) -> Dollars? {
  text = typed.lower_ascii().replace("$", "").replace(",", " ").trim()
  figures = text.strip_suffix("k") else text.strip_suffix("m") else text
  (whole_digits, fraction_digits) = figures.cut('.')

  // A comma or a space that doesn't set off thousands was meant as a point, as in "842,5".
  groups = whole_digits.words().list()
  if groups.size > 1 and (groups[groups.size - 1].size != 3 or text.ends_with("m")) { return none }

  whole = try groups.join("").parse_digits(10)
  unit = unit_of(text, whole)
  fraction = try fraction_of(unit, (fraction_digits else "").replace(" ", ""))
  amount = try (try whole.checked_mul(unit)).checked_add(fraction)
  if amount < least_price { return none }
  amount
}

fn unit_of(text: Str, whole: Int) -> Int {
  if text.ends_with("m") { return 1_000_000 }
  if text.ends_with("k") { return 1_000 }
  if whole < 10 and text.has('.') { return 1_000_000 }
  if whole < 10_000 { 1_000 } else { 1 }
}

// What the digits after the point are worth, or none if that isn't a whole number of dollars.
fn fraction_of(unit: Int, digits: Str) -> Int? {
  var place = unit, total = 0
  for character in digits.chars {
    digit = try character.to_digit(10)
    place /= 10
    if place == 0 and digit != 0 { return none }
    total += place * digit
  }

  total
}
