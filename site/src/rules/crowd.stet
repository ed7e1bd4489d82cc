// Makes up shouts for the crowd. These are only proposals, since the house rules decide what each
// one does. `spare` is how far the price can run ahead of its steps without spoiling a later burst.
import random { Rng }
import ./auction { next_hundred }
import ./bidding { Bidder, Dollars, Offer, Position, Shout }

const steps: List<Dollars> = [1_000, 2_000, 2_500, 5_000, 10_000, 20_000]
const raises: List<Dollars> = [500, 1_000, 2_000, 3_000, 5_000, 10_000, 15_000, 20_000]

// From any further away, it takes a knockout bid to set up a crossing.
pub const crossing_reach = 15_000

fn one_of<T: Copy + Owned>(edit rng: Rng, choices: [T]) -> T { choices[rng.below(choices.size)] }

fn from_rival(edit rng: Rng, position: Position, offer: Offer) -> Shout {
  Shout { bidder: one_of(edit rng, Bidder.all.filter(it => it != position.holder)), offer }
}

pub fn any_bid(edit rng: Rng, position: Position, spare: Int) -> Shout {
  if rng.chance(0.55) { return relative_bid(edit rng, position, spare) }
  jump = rng.between(0, (spare / 2).clamp(0, 25_000))
  round_price = (position.ask() + jump) / 5_000 * 5_000
  from_rival(edit rng, position, :full_price(max(position.ask(), round_price)))
}

// A bid that only makes sense to someone who still has the price.
pub fn relative_bid(edit rng: Rng, position: Position, spare: Int) -> Shout {
  larger = raises.filter(by => position.step < by <= min(position.step + spare / 2, 10_000))
  offer: Offer = match rng.below(4) {
    0 => :nod
    1 if not larger.is_empty() => :raise(one_of(edit rng, larger))
    else => :raise(position.step)
  }

  from_rival(edit rng, position, offer)
}

// Most requests are for smaller steps, but now and then somebody hurries things along.
pub fn step_request(edit rng: Rng, position: Position, largest: Int) -> Shout {
  smaller = steps.filter(step => step < position.step).reversed()
  larger = steps.filter(step => position.step < step <= largest)
  goes_up = smaller.is_empty() or (not larger.is_empty() and rng.chance(0.25))
  choices = if goes_up { larger } else { smaller[..min(2, smaller.size)].list() }
  from_rival(edit rng, position, :request_step(rng.choice(choices) else position.step * 2))
}

pub fn bad_bid(edit rng: Rng, position: Position) -> Shout {
  too_little = rng.choice(raises.filter(by => position.step / 5 <= by < position.step)) else 500
  match rng.below(7) {
    0 | 1 => Shout { bidder: position.holder, offer: :raise(position.step) }
    2 | 3 => from_rival(edit rng, position, :full_price(position.price))
    4 => from_rival(edit rng, position, :full_price(position.price + too_little))
    else => from_rival(edit rng, position, :raise(too_little))
  }
}

// Takes the price to just under the next hundred thousand.
pub fn knockout(edit rng: Rng, position: Position) -> Shout {
  short_by = one_of(edit rng, [2_000, 3_000, 4_000, 5_000, 8_000, 10_000, 12_000])
  from_rival(edit rng, position, :full_price(next_hundred(position.price) - short_by))
}

// Goes past the next hundred thousand by a raise, so that the trainee has to do the carrying.
pub fn crossing_bid(edit rng: Rng, position: Position) -> Shout {
  gap = next_hundred(position.price) - position.price
  if position.step >= gap { return relative_bid(edit rng, position, 0) }
  from_rival(edit rng, position, :raise(raises.first_where(by => by > gap) else gap))
}
