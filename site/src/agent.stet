// Where auctions come from. It's a port so that a page test can supply one that was worked by hand.
import ./rules/auction { Script, Situation }
import ./rules/composer { compose }
import ./rules/pace { Pace }

pub port Agent {
  list_auction(mix: List<Situation>, pace: Pace) -> Script
}

pub data RandomAgent {}

pub RandomAgent is Agent {
  fn list_auction(self, mix: List<Situation>, pace: Pace) -> Script {
    compose(mix, pace, Random.below(1_000_000_000))
  }
}
