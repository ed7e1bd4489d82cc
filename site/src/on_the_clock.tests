// Page tests of timed auctions, from the switch to the marking of each call.
import test_tabs { BrowserTab, css, open_tab, role, wait }
import ./agent { Agent }
import ./rules/marking { Loss }
import ./rules/pace { Pace }
import ./rules/record { Outcome }
import ./rules/samples { stepping_script }
import ./trainee {
  Break, ScriptedAgent, board, call_after, call_cleanly, has_empty_fields, hear_first_shout,
  interrupt, listen, press_keys, recorded, shouts, start_at, take_bids, time_left,
}

with test_tabs, Agent = ScriptedAgent { script: stepping_script() }

fn time_taken(tab: BrowserTab) -> List<Text> { tab.texts(css(".time")) }
fn marked(tab: BrowserTab) -> Int { tab.count(css(".progress :is(.clean, .slip)")) }

test "each call's time is in its verdict, its review and the record" {
  calls = [
    (4990ms, "It took 4.9 s."),
    (5s, "It was slow, at 5.0 s."),
    (2s, "It took 2.0 s."),
    (3s, "It took 3.0 s."),
    (1s, "It took 1.0 s."),
  ]
  tab = take_bids(is_timed: true)
  for i, (time, words) in calls {
    call_after(tab, i + 1, time)
    expect time_taken(tab) == [words] and tab.has_text(css(".prompt"), "Clean call.")
  }

  wait(2s)
  for i, (_, words) in calls {
    tab.click(css("[role=tab]:nth-child({i + 1})"))
    expect time_taken(tab) == [words]
  }

  expect tab.texts(css(".score")) == ["All 5 of your calls were clean. 1 call was slow."]
  expect recorded(tab).filter_map(it => it.tenths) == [49, 50, 20, 30, 10]
  expect recorded(tab).map(it => it.is_slow) == [false, true, false, false, false]
  expect tab.is_checked("On the clock")
  tab.reload()
  expect tab.is_checked("On the clock")
}

test "the auction moves on from a slow call as it does from any clean one" {
  tab = take_bids(is_timed: true)
  call_after(tab, 1, each(1s, 5s))
  wait(2390ms)
  expect shouts(tab) == [] and board(tab) == ["$845,000", "Bruce", "$2,000", "$847,000"]
  wait(20ms)
  expect shouts(tab).size == 1 and board(tab) == ["?", "?", "?", "?"]
}

test "the time left shows just while a call is due" {
  tab = take_bids(is_timed: true)
  wait(2s)
  expect time_left(tab) == []
  listen(tab)
  expect time_left(tab) == ["10.0 s left"]
  wait(3250ms)
  expect time_left(tab) == ["6.8 s left"]
  call_after(tab, 1, 0s)
  expect time_left(tab) == [] and time_taken(tab) == ["It took 3.2 s."]
}

test "the switch starts off, and an auction that started without the clock stays untimed" {
  (tab, other) = (take_bids(), open_tab("/"))
  expect not other.is_checked("On the clock")
  other.click("On the clock")
  listen(tab)
  expect time_left(tab) == []
  call_after(tab, 1, 1m)
  expect tab.texts(css(".prompt")) == ["Clean call. $845,000 with Bruce."]
  expect recorded(tab) == [Outcome { situation: :step_change, loss: none }]
}

test "any break stops the clock, and the restarted burst's call gets a fresh one" {
  tab = take_bids(is_timed: true)
  listen(tab)
  wait(9s)
  interrupt(tab, each(Break.all))
  wait(1m)
  expect marked(tab) == 0 and time_left(tab) == []
  tab.click("Resume")
  call_after(tab, 1, 6s)
  expect tab.texts(css(".prompt span")) == [
    "Clean call. $845,000 with Bruce.",
    "It was slow, at 6.0 s.",
    "Heard twice, so it's not in your record.",
  ]
  expect marked(tab) == 1 and recorded(tab) == []
}

test "giving up is a slip at its own time, and isn't slow" {
  tab = take_bids(is_timed: true)
  listen(tab)
  wait(7s)
  tab.click("I've lost it")
  expect time_taken(tab) == ["It took 7.0 s."]
  expect recorded(tab) == [Outcome { situation: :step_change, loss: :price, tenths: 70 }]
  tab.click("Leave")
  expect tab.count(css(".rate")) == 1 and tab.count(css(".times")) == 0
}

// Types these keys once the call is due, and then lets Saturday's time run out.
fn run_out_on(tab: BrowserTab, keys: Str) {
  listen(tab)
  wait(9900ms)
  press_keys(tab, keys)
  wait(100ms)
}

test "when time's up the fields are marked as they stand, and only what's in them is quoted" {
  (keys, loss, quoted) = each(
    ("", Loss.price, ""),
    ("84b", :price, "You called no price with Bruce, looking for $847,000."),
    ("845", :bidder, "You called $845,000."),
    ("845b", :step, "You called $845,000 with Bruce."),
  )
  tab = take_bids(is_timed: true)
  listen(tab)
  press_keys(tab, keys)
  if keys == "84b" { tab.type("Looking for", "847") }
  wait(4s)
  tab.press("enter")
  wait(5900ms)
  expect marked(tab) == 0 and recorded(tab) == [] and time_left(tab) == ["0.1 s left"]
  wait(100ms)
  expect tab.is_visible("You lost the {loss.name} after a change of step.")
  expect time_taken(tab) == ["Time ran out. It took 10.0 s."]
  expect tab.texts(css(".called")).join("") == quoted
  wait(1m)
  expect recorded(tab) == [Outcome { situation: :step_change, loss, tenths: 100 }]
}

test "a right call that's never sent is clean and slow, and its review says that time ran out" {
  tab = take_bids(is_timed: true)
  hear_first_shout(tab)
  press_keys(tab, "845b847")
  run_out_on(tab, "")
  expect tab.texts(css(".prompt span"))
    == ["Clean call. $845,000 with Bruce.", "Time ran out. It was slow, at 10.0 s."]
  expect recorded(tab)
    == [Outcome { situation: :step_change, loss: none, tenths: 100, is_slow: true }]
  for burst in 2..=5 { call_after(tab, burst, 0s) }
  wait(2s)
  expect tab.texts(css(".review .time")) == ["Time ran out. It was slow, at 10.0 s."]
}

test "a slip at time's up is put down as any other, and its correction isn't timed" {
  (keys, heading, reason) = each(
    (
      "847d852",
      "You lost the step after a change of step.",
      "You went back to the old step of $5,000. It's now $2,000.",
    ),
    (
      "847d",
      "You lost the step after a rejected bid.",
      "You hadn't typed a next bid that could be read. The step is $2,000.",
    ),
  )
  tab = take_bids(is_timed: true)
  call_after(tab, 1, 1s)
  run_out_on(tab, keys)
  wait(1m)
  expect tab.texts(css("#verdict h3, #verdict h3 + p")) == [heading, reason]
  tab.click("Carry on")
  listen(tab)
  expect board(tab) == ["$847,000", "Dev", "$2,000", "$849,000"]
  call_after(tab, 3, 2s)
  expect time_taken(tab) == ["It took 2.0 s."]
}

test "keys that come just after time's up don't dismiss the correction, and a later Enter does" {
  tab = take_bids(is_timed: true)
  run_out_on(tab, "845b8")
  wait(500ms)
  press_keys(tab, "47")
  tab.press("enter")
  expect tab.is_visible("You lost the step after a change of step.") and recorded(tab).size == 1
  expect not tab.is_visible("Call it")
  wait(1s)
  tab.press("enter")
  expect has_empty_fields(tab) and tab.is_focused("I have") and recorded(tab).size == 1
  expect tab.texts(role(:alert)) == []
}

test "keys that come just after time's up don't get into the next call" {
  tab = take_bids(is_timed: true)
  run_out_on(tab, "845b847")
  wait(500ms)
  press_keys(tab, "47")
  tab.press("enter")
  wait(1s)
  tab.press("enter")
  listen(tab)
  expect has_empty_fields(tab) and recorded(tab).map(it => it.loss) == [none]
  press_keys(tab, "847d849")
  tab.press("enter")
  expect tab.is_visible("Clean call. $847,000 with Dev.")
}

test "Carry on takes no click or space until just a second after time's up" {
  tab = take_bids(is_timed: true)
  run_out_on(tab, "")
  wait(990ms)
  tab.press("space")
  tab.click("Carry on")
  expect tab.is_visible("Carry on")
  wait(10ms)
  tab.click("Carry on")
  expect not tab.is_visible("Carry on")
}

test "no bidder can be picked, or price pasted, until just a second after time's up" {
  tab = take_bids(is_timed: true)
  run_out_on(tab, "845b847")
  wait(990ms)
  tab.paste("I have", "847")
  tab.click(css(".prompt"))
  press_keys(tab, "8d")
  expect has_empty_fields(tab) and tab.is_disabled("Dev") and tab.is_disabled("Dev, on the lawn")
  wait(10ms)
  press_keys(tab, "8d")
  expect tab.value("I have") == "8" and tab.is_checked("Dev")
}

test "a pause that the trainee asks for just after time's up is like any other" {
  tab = take_bids(is_timed: true)
  listen(tab)
  press_keys(tab, "845b847")
  wait(10s + 200ms)
  tab.press("escape")
  expect tab.texts(css(".notice :is(h2, p)"))
    == ["Paused", "The auction will go on from the position on the board."]
  tab.press("enter")
  expect tab.texts(css(".prompt span"))
    == ["Clean call. $845,000 with Bruce.", "Time ran out. It was slow, at 10.0 s."]
  expect recorded(tab).size == 1
}

test "leaving marks nothing, and nothing of the clock is carried into the next auction" {
  (time, calls) = each((9s, 0), (10s, 1))
  tab = take_bids(is_timed: true)
  listen(tab)
  wait(time)
  tab.click("Leave")
  start_at(tab, "Saturday")
  press_keys(tab, "845")
  expect tab.value("I have") == "845"
  hear_first_shout(tab)
  press_keys(tab, "845")
  listen(tab)
  wait(9900ms)
  expect marked(tab) == 0 and recorded(tab).size == calls and tab.value("I have") == "845"
  wait(100ms)
  expect marked(tab) == 1 and recorded(tab).size == calls + 1
}

test "each pace has its own times, whatever another tab chooses once the auction has started" {
  set_time_limit(120s)
  (pace, slow_from, limit) = each((Pace.learner, 10, 20), (:saturday, 5, 10), (:hot, 4, 8))
  (tab, other) = (take_bids(pace: pace.label, is_timed: true), open_tab("/"))
  other.click("On the clock")
  other.click(if pace == :hot { "Learner" } else { "Hot market" })
  call_after(tab, 1, slow_from * 1s - 100ms)
  expect time_taken(tab) == ["It took {slow_from - 1}.9 s."]
  call_after(tab, 2, slow_from * 1s)
  expect time_taken(tab) == ["It was slow, at {slow_from}.0 s."]
  listen(tab)
  wait(limit * 1s - 10ms)
  expect marked(tab) == 2
  wait(10ms)
  expect time_taken(tab) == ["Time ran out. It took {limit}.0 s."]
  expect recorded(tab, pace: pace).map(it => it.is_slow) == [false, true, false]
}

test "the dots, the score and the chart set slow calls apart from quick ones and from slips" {
  tab = take_bids(is_timed: true)
  for i, time in [6s, 1s, 9s, 1s] { call_after(tab, i + 1, time) }
  run_out_on(tab, "")
  expect tab.attribute(css(".progress"), "aria-label") == "5 of 5 called, 1 slip, 2 slow"
  expect tab.count(css(".progress .slow + :not(.slow) + .slow + :not(.slow) + .slip:not(.slow)"))
    == 1
  wait(1s)
  tab.click("Carry on")
  expect tab.texts(css(".score"))
    == ["You called 4 of 5 bursts cleanly. You lost the price once. 2 calls were slow."]
  expect tab.texts(role(:tab))
    == ["1 clean but slow", "2 clean", "3 clean but slow", "4 clean", "5 slip"]
  expect time_taken(tab) == ["Time ran out. It took 10.0 s."]
}

test "the house rules give each pace's times" {
  tab = open_tab("/")
  tab.click("House rules")
  expect tab.texts(css(".limits :is(dt, dd)")).chunks(2).map(row => row.join(": ")) == [
    "Learner: Slow from 10.0 s. Time's up at 20.0 s.",
    "Saturday: Slow from 5.0 s. Time's up at 10.0 s.",
    "Hot market: Slow from 4.0 s. Time's up at 8.0 s.",
  ]
}

test "a space that goes down just after time's up doesn't press Carry on as it comes up" {
  tab = take_bids(is_timed: true)
  run_out_on(tab, "")
  for is_dismissed in [false, true] {
    tab.key_down("space")
    wait(1s)
    tab.key_up("space")
    expect tab.is_visible("Carry on") != is_dismissed
  }
}

test "a call that's sent as time runs out is marked once, and is clean, in each of two tabs" {
  tab = take_bids(is_timed: true)
  other = take_bids()
  for player in [tab, other] {
    hear_first_shout(player)
    press_keys(player, "845b847")
  }

  listen(tab)
  wait(each(9999ms, 10s, 10_001ms))
  tab.press("enter")
  wait(2s)
  expect marked(tab) == 1 and marked(other) == 1
  expect recorded(tab).map(it => it.is_slow) == [true, true]
}

// What's in the form as the trainee walks away from stepping_script's second burst.
type Leftover = nothing | digit | bidder | next_bid | right_call

test "whoever walks away is charged with one untouched call at most, and the auction then waits" {
  set_time_limit(120s)
  (pace, wants_no_prompts, leftover) = (each(Pace.all), each(false, true), each(Leftover.all))
  tab = take_bids(pace: pace.label, is_timed: true, wants_no_prompts: wants_no_prompts)
  call_cleanly(tab, 1)
  hear_first_shout(tab)
  match leftover {
    :nothing => {}
    :digit => tab.press("8")
    :bidder => tab.press("d")
    :next_bid => tab.type("Looking for", "8")
    :right_call => press_keys(tab, "847d849")
  }

  wait(5m)
  has_prompts = pace == :learner or not wants_no_prompts
  goes_on = leftover == :right_call or (leftover != :nothing and not has_prompts)
  expect recorded(tab, pace: pace).size == if goes_on { 3 } else { 2 }
  expect tab.is_focused(if has_prompts { "Carry on" } else { "Resume" })
}
