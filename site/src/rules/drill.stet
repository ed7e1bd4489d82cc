// One run through an auction. Each burst is heard, called and marked, in that order, and any move
// that's made out of turn does nothing.
import ./auction { Auction, Burst, Line, shouts_of }
import ./bidding { Position, Shout }
import ./mark { Mark, is_right }
import ./marking { Call, charge }
import ./pace { Pace }
import ./record { Outcome }
import ./timing { Timing }

part drill_display, drill_proofs

pub type Stage = briefing | listening(heard: Size) | calling | marked | sold

pub type Drill {
  pub readonly auction: Auction,
  pub readonly pace: Pace,
  pub readonly is_timed: Bool,
  pub readonly has_prompts: Bool,
  pub readonly marks: List<Mark>,
  pub readonly stage: Stage,
  pub readonly is_hearing_again: Bool,
  pub readonly clock_start: MonotonicTime?,
  // No shout has come since the briefing or the latest break.
  pub readonly is_starting_afresh: Bool,
}
  // The bursts are marked in order, and none of them twice.
  claim @marks.size <= @auction.bursts.size
  claim every i, mark in @marks { mark.burst == @auction.bursts[i] }
  claim every i, mark in @marks { mark.old_step == @auction.old_step(i) }
  claim match @stage {
    :briefing => @marks.is_empty()
    :listening(heard) =>
      @marks.size < @auction.bursts.size and heard <= @auction.bursts[@marks.size].lines.size
    :calling => @marks.size < @auction.bursts.size
    :marked => not @marks.is_empty()
    :sold => @marks.size == @auction.bursts.size
  }
  // No move changes the auction, and none takes back or changes a mark.
  claim every method { @auction == old @auction and @pace == old @pace }
  claim every method {
    @is_timed == old @is_timed and @has_prompts == old @has_prompts
  }
  claim every method { (old @marks).is_prefix_of(@marks) }
  // Nobody is marked on a bid that they didn't hear. A burst starts with no shouts, they come out
  // one at a time, the trainee's turn comes after the last, and only then can there be a mark.
  claim every method {
    match @stage {
      :listening(heard) => heard == 0 or old @stage == @stage or old @stage == :listening(heard - 1)
      :calling =>
        old @stage == :calling or old @stage == :listening(@auction.bursts[@marks.size].lines.size)
      else => true
    }
  }
  claim every method {
    @marks.size == old @marks.size
      or (@marks.size == old @marks.size + 1 and old @stage == :calling and @stage == :marked)
  }
  // A burst is being heard again just when it has gone back to its start after a shout came out,
  // whichever move did that. This lasts until it's marked.
  claim if @is_hearing_again { @is_in_burst() }
  claim every method {
    spec has_restarted = old @is_in_burst() and old @heard().size > 0 and @stage == :listening(0)
    @is_hearing_again == (@is_in_burst() and (old @is_hearing_again or has_restarted))
  }
  // There's a clock only while a call is due, so a restarted burst keeps none of its time. No move
  // sets it forward or back.
  claim (@clock_start is not none) == (@is_timed and @stage == :calling)
  claim every method {
    if old @stage == :calling and @stage == :calling { @clock_start == old @clock_start }
  }
  // A learner always has prompts, and a fresh start is over by the first shout.
  claim if @pace == :learner { @has_prompts }
  claim if @stage is :briefing { @is_starting_afresh }
  claim if @is_starting_afresh and @is_in_burst() { @stage == :listening(0) }

pub fn Drill.new(
  auction: Auction,
  pace: Pace,
  is_timed: Bool = false,
  wants_no_prompts: Bool = false,
) -> Drill {
  claim result.auction == auction and result.pace == pace and result.stage == :briefing
  claim result.is_timed == is_timed
  claim result.has_prompts == not (wants_no_prompts and pace is :saturday | :hot)

  Drill {
    auction,
    pace,
    is_timed,
    has_prompts: pace == :learner or not wants_no_prompts,
    marks: [],
    stage: :briefing,
    is_hearing_again: false,
    clock_start: none,
    is_starting_afresh: true,
  }
}

// How the call that's due stands on the clock, if it's on one.
pub fn Drill.timing(self, now: MonotonicTime) -> Timing? {
  claim (result is not none) == (@is_timed and @stage == :calling)
  claim if result is some(timing) and @clock_start is some(start) {
    timing.pace == @pace and timing.elapsed == now - start
  }

  start = try @clock_start
  Timing { pace: @pace, elapsed: now - start }
}

pub fn Drill.is_in_burst(self) -> Bool {
  claim result == (@stage is not :briefing | :marked | :sold)

  @stage is :listening(_) | :calling
}

// Goes on from the briefing or a mark, to the next burst or to the fall of the hammer.
pub fn Drill.carry_on(edit self) {
  claim @marks == old @marks
  claim @stage == match old @stage {
    :briefing | :marked => if @marks.size < @auction.bursts.size { :listening(0) } else { :sold }
    else => old @stage
  }

  // Going on neither fills the board in nor blanks it.
  claim @board() == old @board() and @is_starting_afresh == old @is_starting_afresh

  if @stage is not :briefing | :marked { return }
  @stage = if @marks.size == @auction.bursts.size { :sold } else { :listening(0) }
}

// Lets the next shout out. After the last one, it's the trainee's turn, and any clock starts.
pub fn Drill.hear_next(edit self, now: MonotonicTime) {
  claim @marks == old @marks
  claim if @clock_start != old @clock_start { @clock_start == now }
  claim if old @stage is :listening(_) {
    spec lines = @auction.bursts[@marks.size].lines
    if old @heard() == lines {
      @stage == :calling
    } else {
      @stage is :listening(_) and @heard() == old @heard() + [lines[old @heard().size]]
    }
  } else {
    identical(self, old self)
  }

  // The first shout ends a fresh start.
  claim if old @stage is :listening(_) { not @is_starting_afresh }

  :listening(heard) = @stage else return
  has_more = heard < @auction.bursts[@marks.size].lines.size
  @stage = if has_more { :listening(heard + 1) } else { :calling }
  @is_starting_afresh = false
  if @is_timed and not has_more { @clock_start = now }
}

// Takes a break. A burst that was interrupted is heard again from its start.
pub fn Drill.rewind(edit self) {
  claim @marks == old @marks
  claim @stage == if old @stage is :listening(_) | :calling { :listening(0) } else { old @stage }

  // Nobody has to keep their place through a break.
  claim @is_starting_afresh and @board() is not none

  if @is_in_burst() {
    if not @heard().is_empty() { @is_hearing_again = true }
    (@stage, @clock_start) = (:listening(0), none)
  }

  @is_starting_afresh = true
}

// Marks a call, and returns what goes in the record, which is nothing if the burst was heard twice.
// A second call for the same burst is ignored, and so is an unfinished one until time's up.
pub fn Drill.call(edit self, attempt: Call?, now: MonotonicTime) -> Outcome? {
  spec has_blank =
    attempt is some(call) and (call.price is none or call.holder is none or call.ask is none)
  spec is_taken =
    old @stage is :calling and (not has_blank or (old self).timing(now)?.has_run_out() == true)
  claim (result is not none) == (is_taken and not old @is_hearing_again)
  claim if is_taken {
    spec made = Mark {
      burst: @auction.bursts[old @marks.size],
      attempt,
      old_step: @auction.old_step(old @marks.size),
      was_heard_twice: old @is_hearing_again,
      timing: (old self).timing(now),
    }

    @stage is :marked
      and @marks == old @marks + [made]
      and if result is some(outcome) {
        outcome == Outcome {
          situation: made.situation(),
          loss: charge(made.burst.end, attempt),
          tenths: made.timing?.tenths(),
          is_slow: made.is_slow(),
        }
      }
  } else {
    identical(self, old self)
  }

  // However late it is, a right call is never turned away or made a slip.
  claim if old @stage is :calling
      and is_right(Mark { burst: @auction.bursts[old @marks.size], attempt }) {
    @stage is :marked and not @has_just_slipped() and result?.loss is none
  }

  // Without prompts, a right call is told nothing by the board, and a slip still gets the truth.
  claim if is_taken and not @has_prompts { (@board() is none) == is_right(@marks[old @marks.size]) }

  if @stage is not :calling { return none }
  timing = @timing(now)
  if attempt?.is_finished() == false and timing?.has_run_out() != true { return none }
  mark = Mark {
    burst: @auction.bursts[@marks.size],
    attempt,
    old_step: @auction.old_step(@marks.size),
    was_heard_twice: @is_hearing_again,
    timing,
  }

  @marks.push(mark)
  (@stage, @is_hearing_again, @clock_start) = (:marked, false, none)
  if mark.was_heard_twice { return none }
  Outcome {
    situation: mark.situation(),
    loss: mark.loss(),
    tenths: timing?.tenths(),
    is_slow: mark.is_slow(),
  }
}
