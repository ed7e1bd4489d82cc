import test_tabs { css, open_tab }
import ../agent { Agent }
import ../trainee { SampleAgent, call, call_with_two_slips, take_bids }

with test_tabs, Agent = SampleAgent {}

test "slips are put down to their moments, outlast a reload, and shape the next auction" {
  tab = take_bids()
  call_with_two_slips(tab)
  tab.reload()
  expect tab.is_checked("Saturday")
  expect tab.texts(css(".finding"))
    == ["You slip most often after a change of step and after a rejected bid."]
  expect tab.texts(css(".weakest h3")) == ["Change of step", "Rejected bid"]
  expect tab.texts(css(".losses"))
    == ["Lost: step 1", "Lost: bidder 1", "Nothing lost", "Nothing lost"]
  expect tab.texts(css(".share b")) == [4, 4, 2, 2].map(n => "{n} of 12 bursts")

  tab.click("Start the auction")
  asked = Agent.list_auction.calls[1].args
  expect Situation.all.map(situation => asked.mix.count(it => it == situation)) == [4, 4, 2, 2]
  expect asked.pace == :saturday
}

test "the record shows each situation's rate, and its calls in order" {
  tab = open_tab("/")
  tab.store(
    :local,
    "record",
    `{"outcomes":[{"situation":"crossing","loss":"price"},{"situation":"plain"},{"situation":"crossing"},{"situation":"crossing","loss":"step"}]}`,
  )
  expect tab.texts(css(".rate")) == ["67% 2 slips in 3 calls", "0% 0 slips in 1 call"]
  expect tab.texts(css(".losses")) == ["Lost: price 1, step 1", "Nothing lost"]
  expect tab.count(css(".situation-crossing .calls i.slip + i:not(.slip) + i.slip")) == 1
  expect tab.is_visible("You slip most often after crossing a hundred thousand.")
}

test "the record is cleared only once that's confirmed" {
  tab = take_bids()
  call(tab, "870", "Bruce", "880")
  tab.reload()
  tab.click("Clear my record")
  tab.click("Cancel")
  expect tab.texts(css(".rate")) == ["100% 1 slip in 1 call"]
  tab.click("Clear my record")
  tab.click("Clear it")
  expect tab.texts(css(".rate")) == []
  expect tab.texts(css(".share b")) == List.filled(4, "3 of 12 bursts")
}

test "two tabs that are calling at the same time both add to the record" {
  (first, second) = (take_bids(), take_bids())
  call(first, "870", "Bruce", "880")
  call(second, "880", "Carla", "890")
  first.reload()
  expect first.texts(css(".rate")) == ["50% 1 slip in 2 calls"]
}

test "a record that can't be read doesn't stop an auction" {
  tab = open_tab("/")
  tab.store(:local, "record", `{"outcomes":[{"situation":"thunderstorm"}]}`)
  tab.click("Start the auction")
  tab.click("Take bids")
  call(tab, "880", "Carla", "890")
  expect tab.is_visible("Clean call. $880,000 with Carla.")
}
