// Two short auctions that were worked out by hand, for the other tests to share.
import ./auction { Auction, Script }
import ./bidding { Bidder, Offer, Position, Shout }

pub fn says(bidder: Bidder, offer: Offer) -> Shout { Shout { bidder, offer } }

pub fn at(price: Int, holder: Bidder, step: Int) -> Position { Position { price, holder, step } }

// An auction with one burst of each situation.
pub fn short_script() -> Script {
  Script {
    opening: at(860_000, :anh, 10_000),
    bursts: [
      // Plain bidding, to $880,000 with Carla.
      [says(:bruce, :nod), says(:carla, :raise(10_000))],
      // A change of step, to $885,000 with Dev.
      [says(:dev, :request_step(5_000)), says(:dev, :raise(5_000))],
      // A rejected bid, which leaves it at $892,000 with Effie.
      [says(:effie, :full_price(892_000)), says(:finn, :raise(2_000))],
      // A crossing, to $902,000 with Bruce.
      [says(:anh, :nod), says(:bruce, :raise(5_000))],
    ],
  }
}

pub fn short_auction() -> Auction { Auction(short_script()) }

// An auction whose step changes twice. Each comment ends with the right call.
pub fn stepping_script() -> Script {
  Script {
    opening: at(840_000, :anh, 5_000),
    bursts: [
      // A change of step: 845 B 847.
      [says(:bruce, :nod), says(:carla, :request_step(2_000))],
      // A rejected bid: 847 D 849.
      [says(:dev, :raise(2_000)), says(:effie, :raise(1_000))],
      // Plain bidding: 851 A 853.
      [says(:finn, :nod), says(:anh, :nod)],
      // A change of step: 852 C 853.
      [says(:bruce, :request_step(1_000)), says(:carla, :nod)],
      // Plain bidding: 854 E 855.
      [says(:dev, :nod), says(:effie, :nod)],
    ],
  }
}
