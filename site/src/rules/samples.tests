// A short auction that was worked out by hand, for the other tests to share.
import ./auction { Auction }
import ./bidding { Bidder, Offer, Position, Shout }

pub fn says(bidder: Bidder, offer: Offer) -> Shout { Shout { bidder, offer } }

pub fn at(price: Int, holder: Bidder, step: Int) -> Position { Position { price, holder, step } }

pub fn short_auction() -> Auction {
  var auction = Auction(at(860_000, :anh, 10_000))

  // Plain bidding, to $880,000 with Carla.
  auction.add_burst([says(:bruce, :nod), says(:carla, :raise(10_000))])

  // A change of step, to $885,000 with Dev.
  auction.add_burst([says(:dev, :request_step(5_000)), says(:dev, :raise(5_000))])

  // A rejected bid, which leaves it at $892,000 with Effie.
  auction.add_burst([says(:effie, :full_price(892_000)), says(:finn, :raise(2_000))])

  // A crossing, to $902,000 with Bruce.
  auction.add_burst([says(:anh, :nod), says(:bruce, :raise(5_000))])
  auction
}
