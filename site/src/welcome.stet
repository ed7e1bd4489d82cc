// The first screen.
import ./lawn/lawn { Lawn }
import ./rules/auction { Burst, Line }
import ./rules/bidding { Position, Shout }
import ./session

fn sample_burst() -> List<Line> {
  var burst = Burst(Position { price: 835_000, holder: :dev, step: 5_000 })
  burst.hear(Shout { bidder: :anh, offer: :raise(5_000) })
  burst.hear(Shout { bidder: :carla, offer: :full_price(845_000) })
  burst.hear(Shout { bidder: :effie, offer: :request_step(2_000) })
  burst.lines
}

pub view Welcome() {
  <div class="panel">
    <Lawn lot={:jacaranda} lines={sample_burst()}/>
    <button class="primary" on.click={session.start(:saturday)}>"Start the auction"</button>
  </div>
}
