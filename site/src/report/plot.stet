// Where things go on the chart of an auction, in percent from its top left. Each burst gets an
// equal width, and its shouts are spread evenly across that.
import ../rules/auction { Auction, Situation, hundred_thousand, next_hundred }

pub data Point { x: F64, y: F64 }
pub data Rule { price: Int, y: F64 }
pub data Marker { at: Point, burst: Int, situation: Situation }
pub data Plot { rules: List<Rule>, corners: List<Point>, markers: List<Marker> }

pub fn plot(auction: Auction) -> Plot {
  low = next_hundred(auction.opening.price) - hundred_thousand
  high = next_hundred(auction.close().price)

  var drawn = Plot { rules: [], corners: [], markers: [] }
  for price in low..=high by hundred_thousand {
    drawn.rules.push(Rule { price, y: depth(price, low, high) })
  }

  drawn.corners.push(Point { x: 0.0, y: depth(auction.opening.price, low, high) })
  for i, burst in auction.bursts {
    for j, line in burst.lines {
      x = 100.0 * (F64(i) + (F64(j) + 0.5) / F64(burst.lines.size)) / F64(auction.bursts.size)
      at = Point { x, y: depth(line.after().price, low, high) }
      if line.is_accepted() { drawn.corners.push(at) }
      if line.moment() is some(situation) { drawn.markers.push(Marker { at, burst: i, situation }) }
    }
  }

  drawn
}

// The price as a staircase, which runs level until each accepted bid.
pub fn Plot.staircase(self) -> Text {
  treads = @corners[1..].map(corner => "H{corner.x.to_fixed(1)} V{corner.y.to_fixed(1)} ")
  "M0 {@corners[0].y.to_fixed(1)} {treads.join("")}H100"
}

fn depth(price: Int, low: Int, high: Int) -> F64 { 100.0 * F64(high - price) / F64(high - low) }
