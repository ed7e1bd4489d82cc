// Each pace has its own record, so that clean calls at an easy one can't push out slips at another.
import json { Json }
import ./auction { Situation }
import ./pace { Pace }
import ./record { Outcome, Record }

pub data Records { learner: Record, saturday: Record, hot: Record }
pub Records is Json

pub fn Records.starting_from(record: Record) -> Records {
  claim every pace: Pace { result.at(pace) == record }

  Records { learner: record, saturday: record, hot: record }
}

pub fn Records.at(self, pace: Pace) -> edit Record {
  match pace {
    :learner => @learner
    :saturday => @saturday
    :hot => @hot
  }
}

pub fn Records.note(edit self, pace: Pace, outcome: Outcome) {
  spec earlier = old @at(pace).calls_in(outcome.situation)
  claim @at(pace).calls_in(outcome.situation) == earlier[max(0, earlier.size - 19)..] + [outcome]
  claim every other: Situation {
    if other != outcome.situation { @at(pace).calls_in(other) == old @at(pace).calls_in(other) }
  }

  claim every other: Pace {
    if other != pace { @at(other) == old @at(other) }
  }

  @at(pace).note(outcome)
}

pub fn Records.clear(edit self, pace: Pace) {
  claim @at(pace).outcomes.is_empty()
  claim every other: Pace {
    if other != pace { @at(other) == old @at(other) }
  }

  @at(pace).outcomes.clear()
}
