// The auction that's under way, and the clock that moves it along.
import ./agent { Agent }
import ./lawn/lot { Lot }
import ./record_book
import ./rules/auction { Auction }
import ./rules/drill { Drill }
import ./rules/marking { Call }
import ./rules/mix { mix_for }
import ./rules/timing { Tenths, tenth }
import ./rules/wording { words_of }
import ./saved
import ./voices { Voices, pitch_of }

const lead_in = 1s
const verdict_time = 1400ms
const late_input_time = 1s
const time_per_letter = 20ms

pub type PauseCause = trainee | time_ran_out

pub var current: Drill? = none
pub var pause_cause: PauseCause? = none
pub var tenths_left: Tenths? = none
pub var lot = Lot.all[Random.below(Lot.all.size)]
pub var can_speak = Voices.is_available()

pub live is_paused = @pause_cause is not none
live has_voices = @can_speak and saved.wants_voices

pub fn start() {
  // A house that has just been sold isn't put up again.
  if @current is not none { @lot = Lot.all[(Int(@lot) + 1) % Lot.all.size] }
  pace = saved.pace
  script = Agent.list_auction(mix_for(record_book.at(pace)), pace)
  @current = Drill(
    Auction(script),
    pace,
    is_timed: saved.wants_clock,
    wants_no_prompts: saved.wants_no_prompts,
  )
  Window.scroll_to("top")
}

pub fn leave() {
  hush()
  ignore_late_input.stop()
  @pause_cause = none
  @current = none
}

// The auction stands still for the briefing and for a correction, as well as for a pause.
pub live is_running = @current is some(drill)
  and not @is_paused
  and (drill.is_in_burst() or (drill.stage is :marked and not drill.is_correcting()))

// Whether keys and clicks get into the call form.
pub live takes_input = @is_running and not @is_just_after_time_up

// A break would cost the trainee their place, so the burst starts again afterward. An auction
// that's already standing still has nothing to pause.
pub fn pause(cause: PauseCause = :trainee) {
  if not @is_running { return }
  hush()
  @pause_cause = cause
  if edit @current is some(drill) { drill.rewind() }
}

pub fn resume() { @pause_cause = none }

task pause_when_hidden {
  loop {
    await Window.wait_for(["visibilitychange"])
    if not Window.is_visible() { pause() }
  }
}

pub fn carry_on() {
  if edit @current is some(drill) { drill.carry_on() }
}

// Each call is saved as it's marked, so an auction that's left halfway still counts. It goes by the
// drill's pace, since another tab may have chosen a different one by now.
pub fn call(attempt: Call?, is_left_empty: Bool = false) {
  if edit @current is some(drill) and drill.call(attempt, Clock.monotonic()) is some(outcome) {
    record_book.note(drill.pace, outcome)
  }

  if @current?.just_marked()?.ran_out_of_time() == true { after_time_up(is_left_empty) }
}

// All that follows a call whose time ran out, whether the clock sent it or a late press did.
fn after_time_up(is_left_empty: Bool) {
  ignore_late_input()

  // Whoever left the form empty may have walked away. A correction waits for them, and where
  // there's none, a pause has to.
  if is_left_empty and @current?.is_correcting() == false { pause(cause: :time_ran_out) }
}

// The trainee may still be typing when time runs out, so for a moment the form and the desk's
// buttons ignore what was meant for that call.
pub live is_just_after_time_up = ignore_late_input.running

action ignore_late_input() {
  restart if running

  await sleep(late_input_time)
}

// The briefing, a call and a correction each wait for the trainee, and the rest runs by itself.
task keep_time {
  run while not @is_paused
  restart on @current?.stage

  drill = @current else return
  if drill.stage is :listening(_) {
    await let_shout_ring(drill)
    if edit @current is some(latest) { latest.hear_next(Clock.monotonic()) }
  } else if drill.stage is :marked and not drill.is_correcting() {
    await sleep(verdict_time)
    carry_on()
  }
}

// The clock is read afresh at each tenth, so that late timers can't add up to extra time.
task count_down {
  restart on @current?.clock_start

  @tenths_left = none
  while @current?.timing(Clock.monotonic()) is some(timing) {
    @tenths_left = timing.tenths_left()
    await sleep(timing.elapsed.round_down(tenth) + tenth - timing.elapsed)
  }
}

fn let_shout_ring(drill: Drill) {
  line = drill.heard().last() else return await sleep(lead_in)
  words = words_of(line)
  if @has_voices {
    Voices.say(words, pitch_of(line.shout.bidder), if drill.pace == :hot { 1.4 } else { 1.1 })
  }

  await sleep(drill.pace.shout_time + time_per_letter * words.size)

  // A slow voice is given time to finish, but one that has stuck mustn't stop the auction.
  for _ in 0..20 {
    if not (@has_voices and Voices.is_speaking()) { return }
    await sleep(100ms)
  }

  hush()
}

pub fn toggle_voices() {
  hush()
  saved.toggle_voices()
}

fn hush() {
  if @has_voices { Voices.hush() }
}
