// One run through an auction. Each burst is heard, called and marked, in that order, and any move
// that's made out of turn does nothing.
import ./auction { Auction, Burst, Line }
import ./bidding { Position }
import ./marking { Call, Loss, charge }
import ./pace { Pace }
import ./record { Outcome }

pub type Stage = briefing | listening(heard: Size) | calling | marked | sold

// A burst and what the trainee made of it, which is none if they gave up.
pub data Mark { burst: Burst, attempt: Call? }

// The trainee had the price, its holder and the next bid. The claims here go by this, and not by
// how the code marks a call.
spec fn is_right(mark: Mark) -> Bool {
  mark.attempt is some(call)
    and call.price == mark.burst.end.price
    and call.holder == mark.burst.end.holder
    and call.ask == mark.burst.end.price + mark.burst.end.step
}

pub fn Mark.loss(self) -> Loss? { charge(@burst.end, @attempt) }

pub fn Mark.is_slip(self) -> Bool {
  claim result == not is_right(self)

  @loss() is not none
}

pub type Drill {
  pub readonly auction: Auction,
  pub readonly pace: Pace,
  pub readonly marks: List<Mark>,
  pub readonly stage: Stage,
}
  // The bursts are marked in order, and none of them twice.
  claim @marks.size <= @auction.bursts.size
  claim every i, mark in @marks { mark.burst == @auction.bursts[i] }
  claim match @stage {
    :briefing => @marks.is_empty()
    :listening(heard) =>
      @marks.size < @auction.bursts.size and heard <= @auction.bursts[@marks.size].lines.size
    :calling => @marks.size < @auction.bursts.size
    :marked => not @marks.is_empty()
    :sold => @marks.size == @auction.bursts.size
  }

pub fn Drill.new(auction: Auction, pace: Pace) -> Drill {
  Drill { auction, pace, marks: [], stage: :briefing }
}

pub fn Drill.is_in_burst(self) -> Bool { @stage is :listening(_) | :calling }

pub fn Drill.has_just_slipped(self) -> Bool {
  claim result == (@marks.last() is some(mark) and not is_right(mark))

  @marks.last()?.is_slip() else false
}

// Goes on from the briefing or a mark, to the next burst or to the fall of the hammer.
pub fn Drill.carry_on(edit self) {
  claim @marks == old @marks and @auction == old @auction

  if @stage is not :briefing | :marked { return }
  @stage = if @marks.size == @auction.bursts.size { :sold } else { :listening(0) }
}

// Lets the next shout out. After the last one, it's the trainee's turn.
pub fn Drill.hear_next(edit self) {
  claim @marks == old @marks and @auction == old @auction

  :listening(heard) = @stage else return
  has_more = heard < @auction.bursts[@marks.size].lines.size
  @stage = if has_more { :listening(heard + 1) } else { :calling }
}

// A burst that was interrupted is heard again from its start.
pub fn Drill.rewind(edit self) {
  claim @marks == old @marks and @auction == old @auction

  if @is_in_burst() { @stage = :listening(0) }
}

// Marks a call, and returns what goes in the record. A second call for the same burst is ignored.
pub fn Drill.call(edit self, attempt: Call?) -> Outcome? {
  claim (result is not none) == (old @stage is :calling)
  claim if result is none { identical(self, old self) }
  claim if result is some(outcome) {
    spec burst = old @auction.bursts[old @marks.size]
    @stage is :marked
      and @marks == old @marks + [Mark { burst, attempt }]
      and outcome == Outcome { situation: burst.situation(), loss: charge(burst.end, attempt) }
  }

  if @stage is not :calling { return none }
  mark = Mark { burst: @auction.bursts[@marks.size], attempt }
  @marks.push(mark)
  @stage = :marked
  Outcome { situation: mark.burst.situation(), loss: mark.loss() }
}

// The position that the trainee is shown, if any. After a slip it stays up for the whole of the
// next burst, so that hurrying past the correction can't cost them a second one.
pub fn Drill.board(self) -> Position? {
  claim if @marks.last() is some(mark) and not is_right(mark) { result == mark.burst.end }
  claim if @stage is :briefing | :marked | :listening(0) { result is not none }
  claim if @stage is :marked { result == @marks[@marks.size - 1].burst.end }

  // Otherwise it's kept up for a learner, and for nobody else once the shouting has begun.
  spec has_begun = @stage is :calling or (@stage is :listening(heard) and heard > 0)
  claim (result is none) == (has_begun and @pace != :learner and not @has_just_slipped())

  // It's just where the burst that's to be called starts from, so it can't mislead.
  claim if result is some(shown) and @marks.size < @auction.bursts.size {
    shown == @auction.bursts[@marks.size].start
  }

  is_from_memory = @pace != :learner and not @has_just_slipped()
  if is_from_memory and @is_in_burst() and @stage != :listening(0) { return none }
  @marks.last()?.burst.end else @auction.opening
}

// The shouts of this burst that have been let out so far, or all those of the one just marked.
pub fn Drill.heard(self) -> List<Line> {
  match @stage {
    :briefing | :sold => []
    :listening(heard) => @auction.bursts[@marks.size].lines[..heard].list()
    :calling => @auction.bursts[@marks.size].lines
    :marked => @marks[@marks.size - 1].burst.lines
  }
}

pub fn Drill.slips(self) -> Int {
  claim result == @marks.count(mark => not is_right(mark))

  @marks.count(Mark.is_slip)
}

pub fn Drill.clean_calls(self) -> Int {
  claim result == @marks.count(is_right)

  @marks.size - @slips()
}
