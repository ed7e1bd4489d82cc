// What's proved of a whole drill, and not of one move. None of this runs.
part of drill

// No call is put down to a moment that hasn't yet come up in its auction.
pub proof fn moment_has_come_up(drill: Drill, called: Size) {
  require called < drill.marks.size
  require every burst in drill.auction.bursts { burst.moments() returns _ }  // Nothing overflows.

  spec situation = drill.marks[called].situation()
  claim situation == :plain
    or any i in 0..=called { drill.auction.bursts[i].moments().has(situation) }
}

// Where someone would be who started from a position, and followed each of these shouts.
spec fn followed(from: Position, shouts: [Shout]) -> Position {
  last = shouts.last() else return from
  followed(from, shouts[..shouts.size - 1]).after(last)
}

// One mistake is charged only once. Whatever a trainee got wrong last time, the board is up for
// their next call, and following what they've heard from there leads to the position that they're
// marked against.
pub proof fn slip_is_not_charged_again(drill: Drill, shown: Position?, heard: List<Line>) {
  require drill.stage is :calling and drill.marks.last() is some(mark) and not is_right(mark)
  require shown == drill.board() and heard == drill.heard()
  require every line in heard { line.after() returns _ }  // The price doesn't overflow.

  spec burst = drill.auction.bursts[drill.marks.size]
  claim shown is some(position) and followed(position, shouts_of(heard)) == burst.end

  shouts_lead_to_line(burst, burst.lines.size)
}

proof fn shouts_lead_to_line(burst: Burst, count: Size) {
  require count <= burst.lines.size
  require every line in burst.lines { line.after() returns _ }

  claim followed(burst.start, shouts_of(burst.lines[..count]))
    == if count == burst.lines.size { burst.end } else { burst.lines[count].before }

  if count > 0 { shouts_lead_to_line(burst, count - 1) }
}

// The same call, made in the same time, is marked and recorded alike with prompts or without.
pub proof fn prompts_change_no_mark(one: Drill, other: Drill, attempt: Call?, now: MonotonicTime) {
  require one.auction == other.auction and one.pace == other.pace and one.marks == other.marks
  require one.stage == other.stage and one.is_hearing_again == other.is_hearing_again
  require one.clock_start == other.clock_start
  require after_call(one, attempt, now) returns _ and after_call(other, attempt, now) returns _

  claim after_call(one, attempt, now) == after_call(other, attempt, now)
}

// The marks after a call, and what it gives to the record.
fn after_call(drill: Drill, attempt: Call?, now: MonotonicTime) -> (List<Mark>, Outcome?) {
  var trial = copy drill
  outcome = trial.call(attempt, now)
  (trial.marks, outcome)
}
