// What the page remembers about a trainee: how their latest calls went in each situation.
import json { Json }
import ./auction { Situation }
import ./marking { Loss }

// Older calls are forgotten, so that a weakness that's been mended stops being drilled.
pub const calls_kept = 20

// One call, which was clean if it has no loss.
pub data Outcome { situation: Situation, loss: Loss? }
pub Outcome is Json

pub data Tally { calls: Size, slips: Size } where slips <= calls

// Rounded to the nearest whole number.
pub fn Tally.percent(self) -> Int {
  claim 0 <= result <= 100

  if @calls == 0 { 0 } else { (200 * @slips + @calls) / (2 * @calls) }
}

pub data Record { outcomes: List<Outcome> = [] }
pub Record is Json

// The calls that were made in a situation, oldest first.
pub fn Record.calls_in(self, situation: Situation) -> List<Outcome> {
  @outcomes.filter(outcome => outcome.situation == situation)
}

pub fn Record.tally(self, situation: Situation) -> Tally {
  calls = @calls_in(situation)
  Tally { calls: calls.size, slips: calls.count(call => call.loss is not none) }
}

pub fn Record.losses(self, situation: Situation, loss: Loss) -> Int {
  @calls_in(situation).count(call => call.loss == loss)
}

pub fn Record.note(edit self, outcome: Outcome) {
  if @calls_in(outcome.situation).size >= calls_kept
      and @outcomes.find_where(other => other.situation == outcome.situation) is some(oldest) {
    _ = @outcomes.remove(oldest)
  }

  @outcomes.push(outcome)
}

// The situations that tie for the highest rate of slips. There are none until there's a slip.
pub fn Record.weakest(self) -> List<Situation> {
  worst = Situation.all.map(situation => @tally(situation).percent()).max() else 0
  Situation.all.filter(situation => worst > 0 and @tally(situation).percent() == worst)
}
