// What the browser keeps between visits.
import storage
import ./rules/pace { Pace }
import ./rules/record { Outcome, Record }

live record_slot = storage.slot("record", Record {})
live pace_slot = storage.slot("pace", Pace.learner)
live voices_slot = storage.slot("voices", false)

pub live record = @record_slot.value
pub live pace = @pace_slot.value
pub live wants_voices = @voices_slot.value

pub fn note(outcome: Outcome) { @record_slot.change(it => it.note(outcome)) }
pub fn clear_record() { @record_slot.set(Record {}) }
pub fn choose_pace(chosen: Pace) { @pace_slot.set(chosen) }
pub fn toggle_voices() { @voices_slot.set(not @wants_voices) }
