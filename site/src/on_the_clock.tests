// Page tests of timed auctions, from the switch to the marking of each call.
import json
import test_tabs { BrowserTab, css, open_tab, role, wait }
import ./agent { Agent }
import ./rules/pace { Pace }
import ./rules/record { Outcome }
import ./rules/records { Records }
import ./rules/samples { stepping_script }
import ./trainee {
  Break, ScriptedAgent, board, call_after, interrupt, listen, shouts, start_at, take_bids,
  take_timed_bids,
}

with test_tabs, Agent = ScriptedAgent { script: stepping_script() }

fn time_left(tab: BrowserTab) -> List<Text> { tab.texts(role(:timer)) }
fn time_taken(tab: BrowserTab) -> List<Text> { tab.texts(css(".time")) }
fn marked(tab: BrowserTab) -> Int { tab.count(css(".progress :is(.clean, .slip)")) }

fn recorded(tab: BrowserTab, pace: Pace = :saturday) -> List<Outcome> {
  text = tab.stored(:local, "records") else return []
  json.decode<Records>(text).at(pace).outcomes
}

test "each call's time is in its verdict, its review and the record" {
  calls = [
    (4990ms, "It took 4.9 s."),
    (5s, "It was slow, at 5.0 s."),
    (2s, "It took 2.0 s."),
    (3s, "It took 3.0 s."),
    (1s, "It took 1.0 s."),
  ]
  tab = take_timed_bids()
  for i, (time, words) in calls {
    call_after(tab, i + 1, time)
    expect time_taken(tab) == [words] and tab.has_text(css(".prompt"), "Clean call.")
  }

  wait(2s)
  for i, (_, words) in calls {
    tab.click(css("[role=tab]:nth-child({i + 1})"))
    expect time_taken(tab) == [words]
  }

  expect recorded(tab).filter_map(it => it.tenths) == [49, 50, 20, 30, 10]
  expect recorded(tab).map(it => it.is_slow) == [false, true, false, false, false]
  expect tab.is_checked("On the clock")
  tab.reload()
  expect tab.is_checked("On the clock")
}

test "the auction moves on from a slow call as it does from any clean one" {
  tab = take_timed_bids()
  call_after(tab, 1, each(1s, 5s))
  wait(2390ms)
  expect shouts(tab) == [] and board(tab) == ["$845,000", "Bruce", "$2,000", "$847,000"]
  wait(20ms)
  expect shouts(tab).size == 1 and board(tab) == ["?", "?", "?", "?"]
}

test "the time left shows just while a call is due" {
  tab = take_timed_bids()
  wait(2s)
  expect time_left(tab) == []
  listen(tab)
  expect time_left(tab) == ["10.0 s left"]
  wait(3250ms)
  expect time_left(tab) == ["6.8 s left"]
  call_after(tab, 1, 0s)
  expect time_left(tab) == [] and time_taken(tab) == ["It took 3.2 s."]
}

test "the switch starts off, and an auction that started without the clock stays untimed" {
  (tab, other) = (take_bids(), open_tab("/"))
  expect not other.is_checked("On the clock")
  other.click("On the clock")
  listen(tab)
  expect time_left(tab) == []
  call_after(tab, 1, 1m)
  expect tab.texts(css(".prompt")) == ["Clean call. $845,000 with Bruce."]
  expect recorded(tab) == [Outcome { situation: :step_change, loss: none }]
}

test "any break stops the clock, and the restarted burst's call gets a fresh one" {
  tab = take_timed_bids()
  listen(tab)
  wait(9s)
  interrupt(tab, each(Break.all))
  wait(1m)
  expect marked(tab) == 0 and time_left(tab) == []
  tab.click("Resume")
  call_after(tab, 1, 6s)
  expect tab.texts(css(".prompt span")) == [
    "Clean call. $845,000 with Bruce.",
    "It was slow, at 6.0 s.",
    "Heard twice, so it's not in your record.",
  ]
  expect marked(tab) == 1 and recorded(tab) == []
}

test "giving up is a slip at its own time, and isn't slow" {
  tab = take_timed_bids()
  listen(tab)
  wait(7s)
  tab.click("I've lost it")
  expect time_taken(tab) == ["It took 7.0 s."]
  expect recorded(tab) == [Outcome { situation: :step_change, loss: :price, tenths: 70 }]
}
