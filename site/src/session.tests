import test_tabs { BrowserTab, css, role, wait }
import ./rules/samples { short_script, stepping_script }
import ./trainee {
  Break, ScriptedAgent, board, interrupt, listen, press_keys, rates, recorded, shouts, start_at,
  take_bids,
}

with test_tabs, Agent = ScriptedAgent { script: short_script() }

test "any interruption stops the crowd, and the burst is then heard from its start" {
  tab = take_bids()
  wait(3500ms)
  expect shouts(tab) == ["Carla Another ten!"]
  interrupt(tab, each(Break.all))
  wait(1m)
  expect tab.is_visible("Paused") and shouts(tab) == []
  expect board(tab) == ["$860,000", "Anh", "$10,000", "$870,000"]
  tab.click("Resume")
  wait(1100ms)
  expect shouts(tab) == ["Bruce Yes!"]
  trainee.call(tab, "880", "Carla", "890")
  expect tab.is_visible("Clean call. $880,000 with Carla.")
}

test "a pause just after a clean call doesn't ask for that call again" {
  tab = take_bids()
  trainee.call(tab, "880", "Carla", "890")
  tab.press("escape")
  wait(1m)
  tab.press("escape")
  trainee.call(tab, "885", "Dev", "890")
  expect tab.attribute(css(".progress"), "aria-label") == "2 of 4 called, 0 slips"
}

test "leaving keeps the calls that were made, and nothing else" {
  tab = take_bids()
  trainee.call(tab, "880", "Carla", "890")
  listen(tab)
  press_keys(tab, "88d")
  tab.press("escape")
  tab.click("Leave")
  expect tab.texts(css(".rate")) == ["0% 0 slips in 1 call"]
  start_at(tab, "Saturday")
  expect tab.value("I have") == "" and not tab.is_checked("Dev")
}

// Each bubble that stays up long enough to be seen, until the call is due.
fn watch(tab: BrowserTab) -> List<Text> {
  var seen = List<Text>()
  while tab.is_disabled("Call it") {
    showing = shouts(tab)
    wait(400ms)
    if shouts(tab) == showing and showing is [bubble] and seen.last() != bubble {
      seen.push(bubble)
    }
  }

  seen
}

// The burst's two shouts come at 1 s and 2.4 s, and its call is due at 3.6 s. So one of the two
// breaks always comes after a shout, though the other may not.
test "wherever breaks fall, the whole burst is heard before its call, which is marked once" {
  set_time_limit(120s)
  (kind, first_at) = (each(Break.all), each(0ms, 1s, 2390ms, 2400ms, 3590ms, 4s))
  tab = take_bids(pace: "Hot market")
  trainee.call(tab, "870", "Bruce", "880")
  tab.click("Carry on")
  for time in [first_at, 4s - first_at] {
    wait(time)
    interrupt(tab, kind)
    expect shouts(tab) == [] and board(tab) == ["$880,000", "Carla", "$10,000", "$890,000"]
    tab.click("Resume")
  }

  expect watch(tab) == ["Dev Can we go in fives?", "Dev Five more!"]
  trainee.call(tab, "885", "Dev", "890")
  expect tab.attribute(css(".progress"), "aria-label") == "2 of 4 called, 1 slip"
  tab.click("Leave")
  expect rates(tab) == ["Plain bidding: 100% 1 slip in 1 call"]
}

const warning = "You'll have heard it twice, so its call won't be recorded."
const heard_twice = "Heard twice, so it's not in your record."

test "any break after the first shout keeps a clean call out of the record, and no earlier one does"
    with Agent = ScriptedAgent { script: stepping_script() } {
  set_time_limit(120s)
  (time, is_late) = each((990ms, false), (1010ms, true), (10s, true))
  tab = take_bids(pace: each("Learner", "Saturday", "Hot market"))
  wait(time)
  interrupt(tab, each(Break.all))
  expect tab.is_visible(warning) == is_late
  tab.click("Resume")
  trainee.call(tab, "845", "Bruce", "847")
  expect tab.is_visible("Clean call. $845,000 with Bruce.")
  expect tab.is_visible(heard_twice) == is_late
  expect tab.attribute(css(".progress"), "aria-label") == "1 of 5 called, 0 slips"

  trainee.call(tab, "847", "Dev", "849")
  expect not tab.is_visible(heard_twice)
  tab.click("Leave")
  first: List<Text> = if is_late { [] } else { ["Change of step: 0% 0 slips in 1 call"] }
  expect rates(tab) == first + ["Rejected bid: 0% 0 slips in 1 call"]
}

test "a slip that's heard twice is corrected and keeps the board up, but isn't recorded"
    with Agent = ScriptedAgent { script: stepping_script() } {
  tab = take_bids()
  wait(each(1100ms, 10s))
  tab.press("escape")
  tab.click("Resume")
  trainee.call(tab, "845", "Bruce", "850")
  expect tab.is_visible("You lost the step after a change of step.") and tab.is_visible(heard_twice)
  tab.click("Carry on")
  listen(tab)
  expect board(tab) == ["$845,000", "Bruce", "$2,000", "$847,000"]
  trainee.call(tab, "847", "Dev", "849")
  tab.click("Leave")
  expect rates(tab) == ["Rejected bid: 0% 0 slips in 1 call"]
}

test "the warning stands at a second break, and is gone once the burst has been called" {
  tab = take_bids()
  listen(tab)
  for _ in 0..3 { tab.press("escape") }
  expect tab.is_visible(warning)
  tab.click("Resume")
  trainee.call(tab, "880", "Carla", "890")
  tab.click("Pause")
  expect tab.is_visible("Paused") and not tab.is_visible(warning)
  tab.click("Resume")
  trainee.call(tab, "885", "Dev", "890")
  tab.click("Leave")
  expect rates(tab) == ["Change of step: 0% 0 slips in 1 call"]
}

test "calls that were heard twice count in the score, and their reviews say that they're not kept" {
  tab = take_bids()
  for (price, holder, ask) in [("880", "Carla", "890"), ("885", "Dev", "895")] {
    listen(tab)
    for _ in 0..2 { tab.press("escape") }
    trainee.call(tab, price, holder, ask)
  }

  tab.click("Carry on")
  trainee.call(tab, "892", "Effie", "897")
  trainee.call(tab, "902", "Bruce", "907")
  wait(2s)
  expect tab.texts(css(".lead p")) == [
    "You called 3 of 4 bursts cleanly. You lost the step once.",
    "The next auction is an even mix.",
  ]
  for (burst, is_left_out) in [("1 clean", true), ("2 slip", true), ("3 clean", false)] {
    tab.click(role(:tab, burst))
    expect tab.is_visible(heard_twice) == is_left_out
  }
}

test "nothing pauses a correction, so the next burst isn't heard twice"
    with Agent = ScriptedAgent { script: stepping_script() } {
  tab = take_bids(is_timed: true)
  trainee.call(tab, "845", "Bruce", "850")
  expect tab.is_disabled("Pause")
  for kind in [Break.escape_key, :house_rules, :hidden_tab] {
    interrupt(tab, kind)
    expect tab.is_visible("Carry on") and not tab.is_visible("Paused")
  }

  tab.click("Carry on")
  trainee.call(tab, "847", "Dev", "849")
  expect tab.is_visible("Clean call. $847,000 with Dev.") and not tab.is_visible(heard_twice)
  expect recorded(tab).size == 2
}
