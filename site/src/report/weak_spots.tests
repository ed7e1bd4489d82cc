import json
import test_tabs { css, open_tab }
import ../agent { Agent }
import ../rules/record { Outcome }
import ../trainee { SampleAgent, call, call_with_two_slips, take_bids }

with test_tabs, Agent = SampleAgent {}

test "slips are put down to their moments, outlast a reload, and shape the next auction" {
  tab = take_bids()
  call_with_two_slips(tab)
  tab.reload()
  expect tab.is_checked("Saturday")
  expect tab.texts(css(".finding"))
    == ["You slip most often after a change of step and after a rejected bid."]
  expect tab.texts(css(".weakest h3")) == ["Change of step", "Rejected bid"]
  expect tab.texts(css(".losses"))
    == ["Lost: step 1", "Lost: bidder 1", "Nothing lost", "Nothing lost"]
  expect tab.texts(css(".share b")) == [4, 4, 2, 2].map(n => "{n} of 12 bursts")

  tab.click("Start the auction")
  asked = Agent.list_auction.calls[1].args
  expect Situation.all.map(situation => asked.mix.count(it => it == situation)) == [4, 4, 2, 2]
  expect asked.pace == :saturday
}

test "the record shows each situation's rate, and its calls in order" {
  tab = open_tab("/")
  tab.store(
    :local,
    "record",
    `{"outcomes":[{"situation":"crossing","loss":"price"},{"situation":"plain"},{"situation":"crossing"},{"situation":"crossing","loss":"step"}]}`,
  )
  expect tab.texts(css(".rate")) == ["67% 2 slips in 3 calls", "0% 0 slips in 1 call"]
  expect tab.texts(css(".losses")) == ["Lost: price 1, step 1", "Nothing lost"]
  expect tab.count(css(".situation-crossing .calls i.slip + i:not(.slip) + i.slip")) == 1
  expect tab.is_visible("You slip most often after crossing a hundred thousand.")
}

// Each digit is how many of two calls were slips, in the order of the cards.
test "the finding and the cards agree with the record" {
  (slips, sentence, shares) = each(
    (
      [0, 0, 0, 0],
      "No slips in your latest calls, so the next auction is an even mix.",
      [3, 3, 3, 3],
    ),
    ([1, 1, 1, 1], "You slip as often at one moment as at another.", [3, 3, 3, 3]),
    ([0, 0, 0, 1], "You slip most often in plain bidding.", [2, 2, 2, 6]),
    (
      [2, 2, 2, 0],
      "You slip most often after a change of step, after a rejected bid and after crossing a hundred thousand.",
      [4, 3, 3, 2],
    ),
  )
  var record = Record {}
  for i, situation in Situation.all {
    for nth in 0..2 {
      record.note(Outcome { situation, loss: if nth < slips[i] { some(:price) } else { none } })
    }
  }

  tab = open_tab("/")
  tab.store(:local, "record", json.encode(record))
  expect tab.texts(css(".finding")) == [sentence]
  expect tab.texts(css(".cards h3"))
    == ["Change of step", "Rejected bid", "New hundred thousand", "Plain bidding"]
  expect tab.texts(css(".rate b")) == slips.map(n => "{n * 50}%")
  expect tab.texts(css(".share b")) == shares.map(n => "{n} of 12 bursts")
}

test "the record is cleared only once that's confirmed" {
  tab = take_bids()
  call(tab, "870", "Bruce", "880")
  tab.reload()
  tab.click("Clear my record")
  tab.click("Cancel")
  expect tab.texts(css(".rate")) == ["100% 1 slip in 1 call"]
  tab.click("Clear my record")
  tab.click("Clear it")
  expect tab.texts(css(".rate")) == []
  expect tab.texts(css(".share b")) == List.filled(4, "3 of 12 bursts")
}

test "two tabs that are calling at the same time both add to the record" {
  (first, second) = (take_bids(), take_bids())
  call(first, "870", "Bruce", "880")
  call(second, "880", "Carla", "890")
  first.reload()
  expect first.texts(css(".rate")) == ["50% 1 slip in 2 calls"]
}

test "an auction goes on being marked when nothing more can be saved" {
  tab = take_bids()
  tab.set_storage_full(true)
  call_with_two_slips(tab)
  expect tab.texts(css(".score"))
    == ["You called 2 of 4 bursts cleanly. You lost the bidder once and the step once."]
}

test "a record that can't be read doesn't stop an auction" {
  tab = open_tab("/")
  tab.store(:local, each("record", "records"), `{"outcomes":[{"situation":"thunderstorm"}]}`)
  tab.click("Start the auction")
  tab.click("Take bids")
  call(tab, "880", "Carla", "890")
  expect tab.is_visible("Clean call. $880,000 with Carla.")
}
