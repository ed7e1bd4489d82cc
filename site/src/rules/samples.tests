// A short auction that was worked out by hand, for the other tests to share.
import ./auction { Auction, Script }
import ./bidding { Bidder, Offer, Position, Shout }

pub fn says(bidder: Bidder, offer: Offer) -> Shout { Shout { bidder, offer } }

pub fn at(price: Int, holder: Bidder, step: Int) -> Position { Position { price, holder, step } }

pub fn short_script() -> Script {
  Script {
    opening: at(860_000, :anh, 10_000),
    bursts: [
      // Plain bidding, to $880,000 with Carla.
      [says(:bruce, :nod), says(:carla, :raise(10_000))],
      // A change of step, to $885,000 with Dev.
      [says(:dev, :request_step(5_000)), says(:dev, :raise(5_000))],
      // A rejected bid, which leaves it at $892,000 with Effie.
      [says(:effie, :full_price(892_000)), says(:finn, :raise(2_000))],
      // A crossing, to $902,000 with Bruce.
      [says(:anh, :nod), says(:bruce, :raise(5_000))],
    ],
  }
}

pub fn short_auction() -> Auction { Auction(short_script()) }
