// Marks what the trainee called against the true position.
import json { Json }
import ./bidding { Bidder, Dollars, Position }

// "I have this price, with this bidder, and I'm asking for that." A part is none if it was blank or
// couldn't be read when time ran out.
pub data Call { price: Dollars? = none, holder: Bidder? = none, ask: Dollars? = none }

pub fn Call.is_finished(self) -> Bool {
  @price is not none and @holder is not none and @ask is not none
}

pub type Loss = price | bidder | step
pub Loss is Json

// The one thing that a call is charged with, or none if it's clean. A wrong price usually drags
// the bidder or the next ask along with it, so only the first thing that's wrong counts. A trainee
// who gives up makes no call, and has lost the price.
pub fn charge(truth: Position, attempt: Call?) -> Loss? {
  spec has_price = attempt?.price == truth.price
  spec has_bidder = attempt?.holder == truth.holder
  claim (result == :price) == not has_price
  claim (result == :bidder) == (has_price and not has_bidder)

  // A right call is never charged, and a wrong one never gets through.
  claim (result is none)
    == (attempt is some(call)
      and call.price == truth.price
      and call.holder == truth.holder
      and call.ask == truth.price + truth.step)

  // Nobody is told that they lost the step when they added the right one.
  claim if attempt?.price is some(price) and attempt?.ask == price + truth.step { result != :step }

  call = attempt else return :price
  if call.price != truth.price { return :price }
  if call.holder != truth.holder { return :bidder }
  if call.ask != truth.ask() { return :step }
  none
}
