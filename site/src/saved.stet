// What the browser keeps between visits.
import storage
import ./rules/pace { Pace }
import ./rules/record { Outcome, Record }
import ./rules/records { Records }

// The paces once shared a record, which they all start from. It's only read, and theirs have
// another key, so a tab that still has the old page open can't write over them.
live shared_record_slot = storage.slot("record", Record {})
live records_slot = storage.slot("records", Records.starting_from(@shared_record_slot.value))
live pace_slot = storage.slot("pace", Pace.learner)
live voices_slot = storage.slot("voices", false)

pub live records = @records_slot.value
pub live pace = @pace_slot.value
pub live wants_voices = @voices_slot.value

pub fn note(called_at: Pace, outcome: Outcome) {
  @records_slot.change(it => it.note(called_at, outcome))
}

pub fn clear_record(cleared: Pace) { @records_slot.change(it => it.clear(cleared)) }
pub fn choose_pace(chosen: Pace) { @pace_slot.set(chosen) }
pub fn toggle_voices() { @voices_slot.set(not @wants_voices) }
