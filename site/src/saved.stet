// The choices that the browser keeps between visits.
import storage
import ./rules/pace { Pace }

live pace_slot = storage.slot("pace", Pace.learner)
live clock_slot = storage.slot("clock", false)
live no_prompts_slot = storage.slot("no_prompts", false)
live voices_slot = storage.slot("voices", false)

pub live pace = @pace_slot.value
pub live wants_clock = @clock_slot.value
pub live wants_no_prompts = @no_prompts_slot.value
pub live wants_voices = @voices_slot.value

pub fn choose_pace(chosen: Pace) { @pace_slot.set(chosen) }
pub fn choose_clock(is_on: Bool) { @clock_slot.set(is_on) }
pub fn choose_no_prompts(is_on: Bool) { @no_prompts_slot.set(is_on) }
pub fn toggle_voices() { @voices_slot.set(not @wants_voices) }
