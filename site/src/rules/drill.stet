// One run through an auction. Each burst is heard, called and marked, in that order, and any move
// that's made out of turn does nothing.
import ./auction { Auction, Burst, Line, shouts_of }
import ./bidding { Position, Shout }
import ./mark { Mark, is_right }
import ./marking { Call, charge }
import ./pace { Pace }
import ./record { Outcome }
import ./timing { Timing }

pub type Stage = briefing | listening(heard: Size) | calling | marked | sold

pub type Drill {
  pub readonly auction: Auction,
  pub readonly pace: Pace,
  pub readonly is_timed: Bool,
  pub readonly has_prompts: Bool,
  pub readonly marks: List<Mark>,
  pub readonly stage: Stage,
  pub readonly is_hearing_again: Bool,
  pub readonly clock_start: MonotonicTime?,
  // No shout has come since the briefing or the latest break.
  pub readonly is_starting_afresh: Bool,
}
  // The bursts are marked in order, and none of them twice.
  claim @marks.size <= @auction.bursts.size
  claim every i, mark in @marks { mark.burst == @auction.bursts[i] }
  claim every i, mark in @marks { mark.old_step == @auction.old_step(i) }
  claim match @stage {
    :briefing => @marks.is_empty()
    :listening(heard) =>
      @marks.size < @auction.bursts.size and heard <= @auction.bursts[@marks.size].lines.size
    :calling => @marks.size < @auction.bursts.size
    :marked => not @marks.is_empty()
    :sold => @marks.size == @auction.bursts.size
  }
  // No move changes the auction, and none takes back or changes a mark.
  claim every method { @auction == old @auction and @pace == old @pace }
  claim every method {
    @is_timed == old @is_timed and @has_prompts == old @has_prompts
  }
  claim every method { (old @marks).is_prefix_of(@marks) }
  // Nobody is marked on a bid that they didn't hear. A burst starts with no shouts, they come out
  // one at a time, the trainee's turn comes after the last, and only then can there be a mark.
  claim every method {
    match @stage {
      :listening(heard) => heard == 0 or old @stage == @stage or old @stage == :listening(heard - 1)
      :calling =>
        old @stage == :calling or old @stage == :listening(@auction.bursts[@marks.size].lines.size)
      else => true
    }
  }
  claim every method {
    @marks.size == old @marks.size
      or (@marks.size == old @marks.size + 1 and old @stage == :calling and @stage == :marked)
  }
  // A burst is being heard again just when it has gone back to its start after a shout came out,
  // whichever move did that. This lasts until it's marked.
  claim if @is_hearing_again { @is_in_burst() }
  claim every method {
    spec has_restarted = old @is_in_burst() and old @heard().size > 0 and @stage == :listening(0)
    @is_hearing_again == (@is_in_burst() and (old @is_hearing_again or has_restarted))
  }
  // There's a clock only while a call is due, so a restarted burst keeps none of its time. No move
  // sets it forward or back.
  claim (@clock_start is not none) == (@is_timed and @stage == :calling)
  claim every method {
    if old @stage == :calling and @stage == :calling { @clock_start == old @clock_start }
  }
  // A learner always has prompts, and a fresh start is over by the first shout.
  claim if @pace == :learner { @has_prompts }
  claim if @stage is :briefing { @is_starting_afresh }
  claim if @is_starting_afresh and @is_in_burst() { @stage == :listening(0) }

pub fn Drill.new(
  auction: Auction,
  pace: Pace,
  is_timed: Bool = false,
  wants_no_prompts: Bool = false,
) -> Drill {
  claim result.auction == auction and result.pace == pace and result.stage == :briefing
  claim result.is_timed == is_timed
  claim result.has_prompts == not (wants_no_prompts and pace is :saturday | :hot)

  Drill {
    auction,
    pace,
    is_timed,
    has_prompts: pace == :learner or not wants_no_prompts,
    marks: [],
    stage: :briefing,
    is_hearing_again: false,
    clock_start: none,
    is_starting_afresh: true,
  }
}

// How the call that's due stands on the clock, if it's on one.
pub fn Drill.timing(self, now: MonotonicTime) -> Timing? {
  claim (result is not none) == (@is_timed and @stage == :calling)
  claim if result is some(timing) and @clock_start is some(start) {
    timing.pace == @pace and timing.elapsed == now - start
  }

  start = try @clock_start
  Timing { pace: @pace, elapsed: now - start }
}

pub fn Drill.is_in_burst(self) -> Bool {
  claim result == (@stage is not :briefing | :marked | :sold)

  @stage is :listening(_) | :calling
}

pub fn Drill.has_just_slipped(self) -> Bool {
  claim result == (@marks.last() is some(mark) and not is_right(mark))

  @marks.last()?.is_slip() else false
}

// The call that was just marked, until the auction goes on.
pub fn Drill.just_marked(self) -> read Mark? {
  claim if @stage is :marked { result == @marks[@marks.size - 1] } else { result is none }

  if @stage is :marked { @marks.last() } else { none }
}

// A correction waits for the trainee. Without prompts there's none, and the auction moves on.
pub fn Drill.is_correcting(self) -> Bool {
  claim result == (@has_prompts and @stage is :marked and not is_right(@marks[@marks.size - 1]))

  @has_prompts and @stage is :marked and @has_just_slipped()
}

// A slip has just been marked, and only the board is there to put the trainee right.
pub fn Drill.has_uncorrected_slip(self) -> Bool {
  claim result == (not @has_prompts and @stage is :marked and not is_right(@marks[@marks.size - 1]))

  not @has_prompts and @stage is :marked and @has_just_slipped()
}

// Goes on from the briefing or a mark, to the next burst or to the fall of the hammer.
pub fn Drill.carry_on(edit self) {
  claim @marks == old @marks
  claim @stage == match old @stage {
    :briefing | :marked => if @marks.size < @auction.bursts.size { :listening(0) } else { :sold }
    else => old @stage
  }

  // Going on neither fills the board in nor blanks it.
  claim @board() == old @board() and @is_starting_afresh == old @is_starting_afresh

  if @stage is not :briefing | :marked { return }
  @stage = if @marks.size == @auction.bursts.size { :sold } else { :listening(0) }
}

// Lets the next shout out. After the last one, it's the trainee's turn, and any clock starts.
pub fn Drill.hear_next(edit self, now: MonotonicTime) {
  claim @marks == old @marks
  claim if @clock_start != old @clock_start { @clock_start == now }
  claim if old @stage is :listening(_) {
    spec lines = @auction.bursts[@marks.size].lines
    if old @heard() == lines {
      @stage == :calling
    } else {
      @stage is :listening(_) and @heard() == old @heard() + [lines[old @heard().size]]
    }
  } else {
    identical(self, old self)
  }

  // The first shout ends a fresh start.
  claim if old @stage is :listening(_) { not @is_starting_afresh }

  :listening(heard) = @stage else return
  has_more = heard < @auction.bursts[@marks.size].lines.size
  @stage = if has_more { :listening(heard + 1) } else { :calling }
  @is_starting_afresh = false
  if @is_timed and not has_more { @clock_start = now }
}

// Takes a break. A burst that was interrupted is heard again from its start.
pub fn Drill.rewind(edit self) {
  claim @marks == old @marks
  claim @stage == if old @stage is :listening(_) | :calling { :listening(0) } else { old @stage }

  // Nobody has to keep their place through a break.
  claim @is_starting_afresh and @board() is not none

  if @is_in_burst() {
    if not @heard().is_empty() { @is_hearing_again = true }
    (@stage, @clock_start) = (:listening(0), none)
  }

  @is_starting_afresh = true
}

// Marks a call, and returns what goes in the record, which is nothing if the burst was heard twice.
// A second call for the same burst is ignored, and so is an unfinished one until time's up.
pub fn Drill.call(edit self, attempt: Call?, now: MonotonicTime) -> Outcome? {
  spec has_blank =
    attempt is some(call) and (call.price is none or call.holder is none or call.ask is none)
  spec is_taken =
    old @stage is :calling and (not has_blank or (old self).timing(now)?.has_run_out() == true)
  claim (result is not none) == (is_taken and not old @is_hearing_again)
  claim if is_taken {
    spec made = Mark {
      burst: @auction.bursts[old @marks.size],
      attempt,
      old_step: @auction.old_step(old @marks.size),
      was_heard_twice: old @is_hearing_again,
      timing: (old self).timing(now),
    }

    @stage is :marked
      and @marks == old @marks + [made]
      and if result is some(outcome) {
        outcome == Outcome {
          situation: made.situation(),
          loss: charge(made.burst.end, attempt),
          tenths: made.timing?.tenths(),
          is_slow: made.is_slow(),
        }
      }
  } else {
    identical(self, old self)
  }

  // However late it is, a right call is never turned away or made a slip.
  claim if old @stage is :calling
      and is_right(Mark { burst: @auction.bursts[old @marks.size], attempt }) {
    @stage is :marked and not @has_just_slipped() and result?.loss is none
  }

  // Without prompts, a right call is told nothing by the board, and a slip still gets the truth.
  claim if is_taken and not @has_prompts { (@board() is none) == is_right(@marks[old @marks.size]) }

  if @stage is not :calling { return none }
  timing = @timing(now)
  if attempt?.is_finished() == false and timing?.has_run_out() != true { return none }
  mark = Mark {
    burst: @auction.bursts[@marks.size],
    attempt,
    old_step: @auction.old_step(@marks.size),
    was_heard_twice: @is_hearing_again,
    timing,
  }

  @marks.push(mark)
  (@stage, @is_hearing_again, @clock_start) = (:marked, false, none)
  if mark.was_heard_twice { return none }
  Outcome {
    situation: mark.situation(),
    loss: mark.loss(),
    tenths: timing?.tenths(),
    is_slow: mark.is_slow(),
  }
}

// The position that the trainee is shown, if any. After a slip it stays up for the whole of the
// next burst, so that hurrying past the correction can't cost them a second one. That goes for an
// auction without prompts too, where nothing else would put them right.
pub fn Drill.board(self) -> Position? {
  claim if @marks.last() is some(mark) and not is_right(mark) { result == mark.burst.end }
  spec is_given = @has_prompts or @is_starting_afresh
  claim if is_given and @stage is :briefing | :marked | :listening(0) { result is not none }
  claim if @stage is :marked and result is some(shown) {
    shown == @marks[@marks.size - 1].burst.end
  }

  // Otherwise it's kept up for a learner, and for nobody else once the shouting has begun. Without
  // prompts it doesn't come back between bursts, unless there's a break.
  spec has_begun = @stage is :calling or (@stage is :listening(heard) and heard > 0)
  claim (result is none)
    == ((has_begun or not is_given) and @pace != :learner and not @has_just_slipped())

  // It's just where the burst that's to be called starts from, so it can't mislead.
  claim if result is some(shown) and @marks.size < @auction.bursts.size {
    shown == @auction.bursts[@marks.size].start
  }

  is_from_memory = @pace != :learner and not @has_just_slipped()
  is_blank = if @has_prompts {
    @is_in_burst() and @stage != :listening(0)
  } else {
    not @is_starting_afresh
  }

  if is_from_memory and is_blank { return none }
  @marks.last()?.burst.end else @auction.opening
}

// The shouts of this burst that have been let out so far, or all those of the one just marked.
pub fn Drill.heard(self) -> List<Line> {
  claim if @stage is :listening(heard) {
    result.size == heard and result.is_prefix_of(@auction.bursts[@marks.size].lines)
  }

  claim if @stage is :calling { result == @auction.bursts[@marks.size].lines }
  claim if @stage is :marked { result == @auction.bursts[@marks.size - 1].lines }
  claim if @stage is :briefing | :sold { result.is_empty() }

  match @stage {
    :briefing | :sold => []
    :listening(heard) => @auction.bursts[@marks.size].lines[..heard].list()
    :calling => @auction.bursts[@marks.size].lines
    :marked => @marks[@marks.size - 1].burst.lines
  }
}

// The shouts that are up on the lawn. A learner's stay up until they've called, and anyone else's
// are gone when the next comes.
pub fn Drill.in_the_air(self) -> List<Line> {
  claim match @stage {
    :listening(heard) if heard > 0 => result
      == @auction.bursts[@marks.size].lines[if @pace == :learner { 0 } else { heard - 1 }..heard]
    :calling if @pace == :learner => result == @auction.bursts[@marks.size].lines
    else => result.is_empty()
  }

  if @pace == :learner and @is_in_burst() { return @heard() }
  if @stage is :listening(_) and @heard().last() is some(line) { [line] } else { [] }
}

pub fn Drill.slips(self) -> Int {
  claim result == @marks.count(mark => not is_right(mark))

  @marks.count(Mark.is_slip)
}

pub fn Drill.clean_calls(self) -> Int {
  claim result == @marks.count(is_right)

  @marks.size - @slips()
}

pub fn Drill.slow_calls(self) -> Int { @marks.count(Mark.is_slow) }

// No call is put down to a moment that hasn't yet come up in its auction.
pub proof fn moment_has_come_up(drill: Drill, called: Size) {
  require called < drill.marks.size
  require every burst in drill.auction.bursts { burst.moments() returns _ }  // Nothing overflows.

  spec situation = drill.marks[called].situation()
  claim situation == :plain
    or any i in 0..=called { drill.auction.bursts[i].moments().has(situation) }
}

// Where someone would be who started from a position, and followed each of these shouts.
spec fn followed(from: Position, shouts: [Shout]) -> Position {
  last = shouts.last() else return from
  followed(from, shouts[..shouts.size - 1]).after(last)
}

// One mistake is charged only once. Whatever a trainee got wrong last time, the board is up for
// their next call, and following what they've heard from there leads to the position that they're
// marked against.
pub proof fn slip_is_not_charged_again(drill: Drill, shown: Position?, heard: List<Line>) {
  require drill.stage is :calling and drill.marks.last() is some(mark) and not is_right(mark)
  require shown == drill.board() and heard == drill.heard()
  require every line in heard { line.after() returns _ }  // The price doesn't overflow.

  spec burst = drill.auction.bursts[drill.marks.size]
  claim shown is some(position) and followed(position, shouts_of(heard)) == burst.end

  shouts_lead_to_line(burst, burst.lines.size)
}

proof fn shouts_lead_to_line(burst: Burst, count: Size) {
  require count <= burst.lines.size
  require every line in burst.lines { line.after() returns _ }

  claim followed(burst.start, shouts_of(burst.lines[..count]))
    == if count == burst.lines.size { burst.end } else { burst.lines[count].before }

  if count > 0 { shouts_lead_to_line(burst, count - 1) }
}

// The same call, made in the same time, is marked and recorded alike with prompts or without.
pub proof fn prompts_change_no_mark(one: Drill, other: Drill, attempt: Call?, now: MonotonicTime) {
  require one.auction == other.auction and one.pace == other.pace and one.marks == other.marks
  require one.stage == other.stage and one.is_hearing_again == other.is_hearing_again
  require one.clock_start == other.clock_start
  require marked(one, attempt, now) returns _ and marked(other, attempt, now) returns _

  claim marked(one, attempt, now) == marked(other, attempt, now)
}

// The marks after a call, and what it gives to the record.
fn marked(drill: Drill, attempt: Call?, now: MonotonicTime) -> (List<Mark>, Outcome?) {
  var trial = copy drill
  outcome = trial.call(attempt, now)
  (trial.marks, outcome)
}
