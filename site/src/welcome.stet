// The first screen.
import ./lawn/lawn { Lawn }
import ./rules/auction { Burst, Line }
import ./rules/bidding { Position, Shout }
import ./report/weak_spots { WeakSpots }
import ./session
import ./starter { Starter }

fn sample_burst() -> List<Line> {
  var burst = Burst(Position { price: 835_000, holder: :dev, step: 5_000 })
  burst.hear(Shout { bidder: :anh, offer: :raise(5_000) })
  burst.hear(Shout { bidder: :carla, offer: :full_price(845_000) })
  burst.hear(Shout { bidder: :effie, offer: :request_step(2_000) })
  burst.lines
}

pub view Welcome() {
  <div class="panel">
    <Lawn lot={session.lot} lines={sample_burst()}/>
    <div class="lead">
      <div>
        <h2>"You're the auctioneer. Can you keep the price?"</h2>
        <p>
          "The crowd bids in bursts. After each one, type the standing price, pick who holds it and "
          "ask for the next bid. An auction is twelve bursts, and takes about three minutes."
        </p>
      </div>
      <Starter label="Start the auction"/>
    </div>
  </div>
  <WeakSpots/>
}
