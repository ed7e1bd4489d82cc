// One marked call: whether it was a slip or slow, and which moment it's put down to.
import ./auction { Burst, Situation }
import ./bidding { Dollars, Position }
import ./marking { Call, Loss, charge }
import ./timing { Timing }

// A burst and what the trainee made of it, which is none if they gave up. There's no old step until
// the auction has had a change of step, and no timing unless it's on the clock.
pub data Mark {
  burst: Burst,
  attempt: Call?,
  old_step: Dollars? = none,
  was_heard_twice: Bool = false,
  timing: Timing? = none,
}

// The trainee had the price, its holder and the next bid. The claims go by this, and not by
// how the code marks a call.
pub spec fn is_right(mark: Mark) -> Bool {
  mark.attempt is some(call)
    and call.price == mark.burst.end.price
    and call.holder == mark.burst.end.holder
    and call.ask == mark.burst.end.price + mark.burst.end.step
}

pub fn Mark.loss(self) -> Loss? { charge(@burst.end, @attempt) }

pub fn Mark.is_slip(self) -> Bool {
  claim result == not is_right(self)

  @loss() is not none
}

pub fn Mark.is_slow(self) -> Bool {
  claim result == (is_right(self) and @timing is some(timing) and timing.is_long())

  not @is_slip() and @timing?.is_long() == true
}

pub fn Mark.ran_out_of_time(self) -> Bool { @timing?.has_run_out() == true }

// Whether the call is a slip that shows the old step. A lost step does if it added the old one, and
// a lost price or bidder if the whole call is what the burst comes to in the old step.
pub fn Mark.shows_old_step(self) -> Bool {
  step = @old_step else return false
  match @loss() {
    none => false
    some(:step) => @attempt?.ask is some(ask) and ask - @burst.end.price == step
    some(:price | :bidder) => charge(@burst.in_step(step).end, @attempt) is none
  }
}

// The call has this position's price and holder, and asks for this much more.
spec fn goes_on_from(attempt: Call?, position: Position, step: Int) -> Bool {
  attempt is some(call)
    and call.price == position.price
    and call.holder == position.holder
    and call.ask == position.price + step
}

// What the call is put down to, both in the record and in what the trainee is told.
pub fn Mark.situation(self) -> Situation {
  spec fits_old_step = @old_step is some(step)
    and (goes_on_from(@attempt, @burst.end, step)
      or goes_on_from(@attempt, @burst.in_step(step).end, step))
  claim result
    == if fits_old_step and not is_right(self) { :step_change } else { @burst.situation() }

  if @shows_old_step() { :step_change } else { @burst.situation() }
}
