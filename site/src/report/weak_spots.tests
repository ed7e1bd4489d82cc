import json
import test_tabs { BrowserTab, css, open_tab, wait }
import ../agent { Agent }
import ../rules/record { Outcome }
import ../rules/samples { short_script, stepping_script }
import ../trainee { ScriptedAgent, call, call_after, call_with_two_slips, take_bids }

with test_tabs, Agent = ScriptedAgent { script: short_script() }

test "slips are put down to their moments, outlast a reload, and shape the next auction" {
  tab = take_bids()
  call_with_two_slips(tab)
  tab.reload()
  expect tab.is_checked("Saturday")
  expect tab.texts(css(".finding"))
    == ["You slip most often after a change of step and after a rejected bid."]
  expect tab.texts(css(".weakest h3")) == ["Change of step", "Rejected bid"]
  expect tab.texts(css(".losses"))
    == ["Lost: step 1", "Lost: bidder 1", "Nothing lost", "Nothing lost"]
  expect tab.texts(css(".share b")) == [4, 4, 2, 2].map(n => "{n} of 12 bursts")

  tab.click("Start the auction")
  asked = Agent.list_auction.calls[1].args
  expect Situation.all.map(situation => asked.mix.count(it => it == situation)) == [4, 4, 2, 2]
  expect asked.pace == :saturday
}

// Opens the page at Saturday, with this JSON as that pace's record.
fn open_with_record(record: Str) -> BrowserTab {
  tab = open_tab("/")
  empty = json.encode(Record {})
  tab.store(:local, "records", "\{\"learner\":{empty},\"saturday\":{record},\"hot\":{empty}}")
  tab.click("Saturday")
  tab
}

test "the record shows each situation's rate, and its calls in order" {
  tab = open_with_record(
    `{"outcomes":[{"situation":"crossing","loss":"price"},{"situation":"plain"},{"situation":"crossing"},{"situation":"crossing","loss":"step"}]}`
  )
  expect tab.texts(css(".rate")) == ["67% 2 slips in 3 calls", "0% 0 slips in 1 call"]
  expect tab.texts(css(".losses")) == ["Lost: price 1, step 1", "Nothing lost"]
  expect tab.count(css(".situation-crossing .calls i.slip + i:not(.slip) + i.slip")) == 1
  expect tab.is_visible("You slip most often after crossing a hundred thousand.")
}

// Each digit is how many of two calls were slips, in the order of the cards.
test "the finding and the cards agree with the record" {
  (slips, sentence, shares) = each(
    (
      [0, 0, 0, 0],
      "No slips in your latest calls, so the next auction is an even mix.",
      [3, 3, 3, 3],
    ),
    ([1, 1, 1, 1], "You slip as often at one moment as at another.", [3, 3, 3, 3]),
    ([0, 0, 0, 1], "You slip most often in plain bidding.", [2, 2, 2, 6]),
    (
      [2, 2, 2, 0],
      "You slip most often after a change of step, after a rejected bid and after crossing a hundred thousand.",
      [4, 3, 3, 2],
    ),
  )
  var record = Record {}
  for i, situation in Situation.all {
    for nth in 0..2 {
      record.note(Outcome { situation, loss: if nth < slips[i] { some(:price) } else { none } })
    }
  }

  tab = open_with_record(json.encode(record))
  expect tab.texts(css(".finding")) == [sentence]
  expect tab.texts(css(".cards h3"))
    == ["Change of step", "Rejected bid", "New hundred thousand", "Plain bidding"]
  expect tab.texts(css(".rate b")) == slips.map(n => "{n * 50}%")
  expect tab.texts(css(".share b")) == shares.map(n => "{n} of 12 bursts")
}

test "the record is cleared only once that's confirmed" {
  tab = take_bids()
  call(tab, "870", "Bruce", "880")
  tab.reload()
  tab.click("Clear my record")
  tab.click("Cancel")
  expect tab.texts(css(".rate")) == ["100% 1 slip in 1 call"]
  tab.click("Clear my record")
  tab.click("Clear it")
  expect tab.texts(css(".rate")) == []
  expect tab.texts(css(".share b")) == List.filled(4, "3 of 12 bursts")
}

test "a hesitation is found and drilled, and outlasts a reload"
    with Agent = ScriptedAgent { script: stepping_script() } {
  tab = take_bids(is_timed: true)
  for i, time in [4990ms, 5s, 2s, 3s, 1s] { call_after(tab, i + 1, time) }
  wait(2s)
  expect tab.is_visible("The next auction leans on rejected bids.")
  if each(false, true) { tab.reload() }
  expect tab.texts(css(".rate b")) == ["0%", "0%", "0%"]
  expect tab.texts(css(".times"))
    == ["0 slow, typical time 4.9 s", "1 slow, typical time 5.0 s", "0 slow, typical time 2.0 s"]
  expect tab.count(css(".calls .slow")) == 1 and tab.count(css(".situation-rejection .slow")) == 1
  expect tab.texts(css(".finding"))
    == ["No slips in your latest calls.", "You hesitate most often after a rejected bid."]
  expect trainee.shares(tab) == [2, 6, 2, 2] and not tab.screen().contains("even mix")
}

// Four timed calls of each kind, with this many slips and this many that were slow.
fn timed_record(counts: [(Int, Int)]) -> Text {
  var record = Record {}
  for i, (slips, slow) in counts {
    for nth in 0..4 {
      loss: Loss? = if nth < slips { :price } else { none }
      is_slow = nth >= 4 - slow
      tenths = if is_slow { 60 } else { 20 }
      record.note(Outcome { situation: Situation.all[i], loss, tenths, is_slow })
    }
  }

  json.encode(record)
}

test "the cards go by slips and the plan by trouble, whether the clock is on or off" {
  tab = open_with_record(timed_record([(1, 0), (0, 3), (1, 3), (0, 0)]))
  for is_on in [true, false] {
    tab.click("On the clock")
    expect tab.is_checked("On the clock") == is_on
    expect tab.texts(css(".rate b")) == ["25%", "0%", "25%", "0%"]
    expect trainee.shares(tab) == [3, 3, 4, 2]
    expect tab.texts(css(".finding")) == [
      "You slip most often after a change of step and after crossing a hundred thousand.",
      "You hesitate most often after a rejected bid and after crossing a hundred thousand.",
    ]
  }

  tab.click("Start the auction")
  asked = Agent.list_auction.calls[0].args.mix
  expect Situation.all.map(situation => asked.count(it => it == situation)) == [3, 3, 4, 2]
}

test "hesitating as often everywhere names every kind, and earns an even mix" {
  tab = open_with_record(timed_record([(0, 1); 4]))
  expect trainee.shares(tab) == [3, 3, 3, 3]
  expect tab.texts(css(".finding")) == [
    "No slips in your latest calls, so the next auction is an even mix.",
    "You hesitate most often after a change of step, after a rejected bid, after crossing a hundred thousand and in plain bidding.",
  ]
}
