// What the page remembers about a trainee: how their latest calls went in each situation.
import json { Json }
import ./auction { Situation }
import ./marking { Loss }
import ./timing { Tenths }

// Older calls are forgotten, so that a weakness that's been mended stops being drilled.
pub const calls_kept = 20

// One call, which was clean if it has no loss, and untimed if it has no time.
pub data Outcome {
  situation: Situation,
  loss: Loss?,
  tenths: Tenths? = none,
  is_slow: Bool = false,
} where not is_slow or (loss is none and tenths is not none)

pub Outcome is Json

pub data Tally { calls: Size, slips: Size, slow: Size = 0 } where slips + slow <= calls

// Each percentage is of the calls, rounded to the nearest whole number, with a half going up.
pub fn Tally.slip_percent(self) -> Int {
  claim 0 <= result <= 100
  claim if @calls == 0 {
    result == 0
  } else {
    -@calls < 2 * (result * @calls - 100 * @slips) <= @calls
  }

  // In a record of twenty calls, rounding never hides a slip, or makes one up.
  claim if @calls <= 20 {
    if @slips == 0 { result == 0 } else { result >= 5 }
  }

  nearest_percent(@slips, @calls)
}

pub fn Tally.slow_percent(self) -> Int {
  claim if @calls == 0 {
    result == 0
  } else {
    -@calls < 2 * (result * @calls - 100 * @slow) <= @calls
  }

  nearest_percent(@slow, @calls)
}

// The slips and half the slow calls, as a percentage of the calls.
pub fn Tally.trouble(self) -> Int {
  claim 0 <= result <= 100
  claim if @calls == 0 {
    result == 0
  } else {
    -@calls < 2 * (result * @calls - 100 * @slips - 50 * @slow) <= @calls
  }

  // Someone who's never slow is drilled on their slips alone, and slow calls never hide a slip.
  claim if @slow == 0 { result == @slip_percent() } else { result >= @slip_percent() }

  nearest_percent(2 * @slips + @slow, 2 * @calls)
}

fn nearest_percent(part: Int, whole: Int) -> Int {
  if whole == 0 { 0 } else { (200 * part + whole) / (2 * whole) }
}

pub data Record { outcomes: List<Outcome> = [] }
pub Record is Json

// The calls that were made in a situation, oldest first.
pub fn Record.calls_in(self, situation: Situation) -> List<Outcome> {
  claim result == @outcomes.filter(outcome => outcome.situation == situation)

  @outcomes.filter(outcome => outcome.situation == situation)
}

pub fn Record.tally(self, situation: Situation) -> Tally {
  claim result.calls == @outcomes.count(it => it.situation == situation)
  claim result.slips == @outcomes.count(it => it.situation == situation and it.loss is not none)
  claim result.slow == @outcomes.count(it => it.situation == situation and it.is_slow)

  calls = @calls_in(situation)
  Tally {
    calls: calls.size,
    slips: calls.count(call => call.loss is not none),
    slow: calls.count(call => call.is_slow),
  }
}

// The middle time of a situation's clean timed calls, or the longer of the two middle ones.
pub fn Record.typical_time(self, situation: Situation) -> Tenths? {
  spec clean_times = @outcomes
    .filter(it => it.situation == situation)
    .filter(it => it.loss is none)
    .filter_map(it => it.tenths)
  claim (result is none) == clean_times.is_empty()
  claim if result is some(time) {
    clean_times.count(it => it < time) <= clean_times.size / 2 < clean_times.count(it => it <= time)
  }

  times = @calls_in(situation).filter(call => call.loss is none).filter_map(call => call.tenths)
  if times.is_empty() { return none }
  in_order = times.sorted()
  proof place_in_order(in_order, times.size / 2)
  in_order[times.size / 2]
}

pub fn Record.losses(self, situation: Situation, loss: Loss) -> Int {
  claim result == @outcomes.count(it => it.situation == situation and it.loss == loss)

  @calls_in(situation).count(call => call.loss == loss)
}

pub fn Record.note(edit self, outcome: Outcome) {
  // The call is filed under its own situation, which keeps its latest twenty.
  spec earlier = old @calls_in(outcome.situation)
  claim @calls_in(outcome.situation) == earlier[max(0, earlier.size - 19)..] + [outcome]
  claim every other: Situation {
    if other != outcome.situation { @calls_in(other) == old @calls_in(other) }
  }

  while @calls_in(outcome.situation).size >= calls_kept
      and @outcomes.find_where(other => other.situation == outcome.situation) is some(oldest) {
    spec kept = @calls_in(outcome.situation)

    invariant min(19, earlier.size) <= kept.size <= earlier.size
    invariant kept == earlier[earlier.size - kept.size..]
    invariant every other: Situation {
      if other != outcome.situation { @calls_in(other) == old @calls_in(other) }
    }

    proof removing_oldest(@outcomes, oldest)
    _ = @outcomes.remove(oldest)
  }

  @outcomes.push(outcome)
}

// The situations that tie for the highest percentage of slips. There are none until there's a slip.
pub fn Record.weakest(self) -> List<Situation> {
  claim every situation: Situation {
    spec percent = @tally(situation).slip_percent()
    result.has(situation)
      == (percent > 0 and every other: Situation { @tally(other).slip_percent() <= percent })
  }

  worst = Situation.all.map(situation => @tally(situation).slip_percent()).max() else 0
  Situation.all.filter(situation => worst > 0 and @tally(situation).slip_percent() == worst)
}

// The situations that tie for the highest percentage of slow calls, if there are any.
pub fn Record.slowest(self) -> List<Situation> {
  claim every situation: Situation {
    spec percent = @tally(situation).slow_percent()
    result.has(situation)
      == (@tally(situation).slow > 0
        and every other: Situation { @tally(other).slow_percent() <= percent })
  }

  worst = Situation.all.map(situation => @tally(situation).slow_percent()).max() else 0
  Situation.all.filter(it => @tally(it).slow > 0 and @tally(it).slow_percent() == worst)
}

// In a sorted list, all the shorter times come before a place, and no longer one does.
proof fn place_in_order(times: [Tenths], place: Size) {
  require place < times.size
  require every i in 0..place { times[i] <= times[place] }
  require every i in place..times.size { times[i] >= times[place] }

  spec time = times[place]
  claim times.count(it => it < time) <= place < times.count(it => it <= time)
}

// Removing a situation's oldest call takes the first off its calls, and leaves the others' alone.
proof fn removing_oldest(outcomes: [Outcome], oldest: Size) {
  require oldest < outcomes.size
  require every i in 0..oldest { outcomes[i].situation != outcomes[oldest].situation }

  claim every situation: Situation {
    spec before = outcomes.filter(it => it.situation == situation)
    outcomes.without(oldest).filter(it => it.situation == situation)
      == if situation == outcomes[oldest].situation { before[1..] } else { before }
  }
}
