import test_tabs { BrowserTab }
import ../agent { Agent }
import ../trainee { SampleAgent, listen, take_bids }
import ../voices { FakeVoices, Voices }

with test_tabs, Agent = SampleAgent {}, Voices = FakeVoices {}

fn press_keys(tab: BrowserTab, keys: Str) {
  for key in keys.chars { tab.press("{key}") }
}

fn expect_first_call_is_clean(tab: BrowserTab) {
  listen(tab)
  press_keys(tab, "880c890")
  tab.press("enter")
  expect tab.is_visible("Clean call. $880,000 with Carla.")
}

test "a call that's typed again after a pause isn't added to the first try" {
  tab = take_bids()
  listen(tab)
  press_keys(tab, "880c")
  tab.press("escape")
  tab.press("escape")
  expect_first_call_is_clean(tab)
}

test "a call can be typed after turning the voices on" {
  tab = take_bids()
  tab.click("Voices")
  expect_first_call_is_clean(tab)
}
