test "a price can be typed in full or in shorthand" {
  typed =
    each("842500", "$842,500", " 842 500 ", "842500.00", "842.5", "842.50", "842.5K", "0.8425m")
  expect read_price(typed) == 842_500
  expect read_price(each("$ 842, 500", "842.5 k", "842.5,")) == 842_500
}

test "a price over a million can be typed in thousands or in millions" {
  expect read_price(each("1005", "1,005", "1.005", "1.005m", "1005k", "1,005,000")) == 1_005_000
}

test "what isn't a house price in whole dollars is refused" {
  expect read_price(each("", "k", ".", "eight", "-845", "+845", "8.4.5", "845km", "845.-5")) is none
  expect read_price(each("5", "84", "99999", "842500.50", "842.5001")) is none
  expect read_price(each("9223372036854775807m", "99999999999999999999")) is none
}

test "a comma or a space that stands for the point isn't dropped" {
  expect read_price(each("842,5", "842 5", "1,15", "1,2m")) is none
}

test "every price reads back from its figures and from its shorthand" (above_least: u32) {
  price = least_price + Int(above_least) % 9_000_000
  expect read_price(in_figures(price)) == price
  expect read_price("{price / 1_000}.{(price % 1_000).zero_pad(3)}") == price
}

test "every price from one million to ten reads back from millions" (above_million: u32) {
  price = 1_000_000 + Int(above_million) % 9_000_000
  expect read_price("{price / 1_000_000}.{(price % 1_000_000).zero_pad(6)}") == price
}

// Shorthand has only as many places as it needs, as in 842.5 or 1.15.
fn shorthand(price: Int, unit: Int, point: Str) -> Text {
  var text = "{price / unit}", rest = price % unit
  if rest > 0 { text += point }
  while rest > 0 {
    text += "{rest * 10 / unit}"
    rest = rest * 10 % unit
  }

  text
}

test "however its point is written, a price is read as itself or refused" {
  point = each(".", ",", " ", ", ", "'")
  for price in 600_000..2_000_000 by 500 {
    var ways: List<Text> = [shorthand(price, 1_000, point), "{shorthand(price, 1_000, point)}k"]
    if price > 1_000_000 {
      ways.push(shorthand(price, 1_000_000, point))
      ways.push("{shorthand(price, 1_000_000, point)}m")
    }

    for typed in ways {
      expect read_price(typed) == price or (point != "." and read_price(typed) is none)
    }
  }
}

test "nothing that's typed causes a panic" (typed: Text) {
  expect (read_price(typed) else least_price) >= least_price
}

test "a round price reads back from its brief form" {
  for price in 100_000..=3_000_000 by 100_000 { expect read_price(in_brief(price)) == price }
}
