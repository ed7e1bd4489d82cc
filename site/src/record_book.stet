// The trainee's records, as the browser keeps them between visits. They have this file to
// themselves, so that no other code can reach their slots.
import storage
import ./rules/pace { Pace }
import ./rules/record { Outcome, Record }
import ./rules/records { Records }

// The paces once shared a record, which they all start from. It's only read, and theirs have
// another key, so a tab that still has the old page open can't write over them.
live shared_slot = storage.slot("record", Record {})
live records_slot = storage.slot("records", Records.starting_from(@shared_slot.value))

pub fn at(pace: Pace) -> Record { @records_slot.value.at(pace) }
pub fn note(pace: Pace, outcome: Outcome) { @records_slot.change(it => it.note(pace, outcome)) }
pub fn clear(pace: Pace) { @records_slot.change(it => it.clear(pace)) }
