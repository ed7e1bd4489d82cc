// The house rules: what one shout from the crowd does to the price, the holder and the step.
// Every amount is a whole number of dollars.

pub type Dollars = Int where it >= 1

// Each bidder's initial is on their paddle, and is the key that picks them.
pub table Bidder | label: Str | initial: Str {
  anh            | "Anh"      | "A"
  bruce          | "Bruce"    | "B"
  carla          | "Carla"    | "C"
  dev            | "Dev"      | "D"
  effie          | "Effie"    | "E"
  finn           | "Finn"     | "F"
}

// All that an auctioneer has to keep in their head.
pub data Position { price: Dollars, holder: Bidder, step: Dollars }

pub fn Position.ask(self) -> Dollars {
  claim result - @price == @step

  @price + @step
}

// A nod bids the price that's being asked for. A request for a step isn't a bid.
pub type Offer = nod | raise(by: Dollars) | full_price(Dollars) | request_step(Dollars)
pub data Shout { bidder: Bidder, offer: Offer }

pub type Fault = own_bid | too_late | under_step
pub type Ruling = accepted(price: Dollars) | rejected(Fault) | step_granted(Dollars)

pub fn Position.rule_on(self, shout: Shout) -> Ruling {
  spec is_rival = shout.bidder != @holder

  // A bid is accepted just when it's a rival's and adds a step or more, and then at its own amount.
  claim match shout.offer {
    :nod => if is_rival { result == :accepted(@price + @step) } else { result is :rejected(_) }
    :raise(by) => if is_rival and by >= @step {
      result == :accepted(@price + by)
    } else {
      result is :rejected(_)
    }
    :full_price(price) => if is_rival and price - @price >= @step {
      result == :accepted(price)
    } else {
      result is :rejected(_)
    }
    :request_step(step) => result == :step_granted(step)
  }

  // The reason that's given is true. The holder is told it's their own bid, whatever its amount.
  claim if result is :rejected(fault) {
    spec is_no_higher = shout.offer is :full_price(price) and price <= @price
    match fault {
      :own_bid => not is_rival
      :too_late => is_rival and is_no_higher
      :under_step => is_rival and not is_no_higher
    }
  }

  match shout.offer {
    :nod => @rule_on_bid(shout.bidder, @ask())
    :raise(by) => @rule_on_bid(shout.bidder, @price + by)
    :full_price(price) => @rule_on_bid(shout.bidder, price)
    :request_step(step) => :step_granted(step)
  }
}

fn Position.rule_on_bid(self, bidder: Bidder, price: Dollars) -> Ruling {
  if bidder == @holder { return :rejected(:own_bid) }
  if price <= @price { return :rejected(:too_late) }
  if price < @ask() { return :rejected(:under_step) }
  :accepted(price)
}

pub fn Position.after(self, shout: Shout) -> Position {
  claim match @rule_on(shout) {
    :accepted(price) => result == Position { price, holder: shout.bidder, step: @step }
    :rejected(_) => result == self
    :step_granted(step) => result == Position { price: @price, holder: @holder, step }
  }

  // The vendor never sees the price fall, nobody is outbid for less than a step, and no holder is
  // made to pay more without a rival.
  claim result.price >= @price
  claim if result.holder != @holder { result.price >= @price + @step }
  claim if result.holder == @holder { result.price == @price }

  match @rule_on(shout) {
    :accepted(price) => Position { ..self, price, holder: shout.bidder }
    :rejected(_) => self
    :step_granted(step) => Position { ..self, step }
  }
}

// A shout that's repeated is easy to take for one, and that never costs the trainee their place.
pub proof fn repeat_changes_nothing(position: Position, shout: Shout) {
  claim position.after(shout).after(shout) == position.after(shout)
}
