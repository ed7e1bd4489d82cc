// What the page tests share: the steps that a trainee takes, and ways to read the page back.
import json
import test_tabs { BrowserTab, becomes_true, css, open_tab, role, wait }
import ./agent { Agent }
import ./rules/auction { Script, Situation }
import ./rules/pace { Pace }
import ./rules/record { Outcome }
import ./rules/records { Records }

// Lists whatever auction a test has written.
pub data ScriptedAgent { script: Script }

pub ScriptedAgent is Agent {
  fn list_auction(self, _mix: List<Situation>, _pace: Pace) -> Script { @script }
}

pub data Frame { width: Int, height: Int }

// Opens the page, starts an auction and goes on from its briefing. A test that measures a bubble
// reduces the motion, since a bubble is smaller while it pops up.
pub fn take_bids(
  pace: Str = "Saturday",
  is_timed: Bool = false,
  wants_no_prompts: Bool = false,
  frame: Frame? = none,
  reduces_motion: Bool = false,
  browser: Str = "tab",
) -> BrowserTab {
  tab = open_tab("/", browser: browser)
  if frame is some(window) { tab.resize(window.width, window.height) }
  if reduces_motion { tab.set_reduced_motion(true) }
  if is_timed { tab.click("On the clock") }
  if wants_no_prompts { tab.click("No prompts") }
  start_at(tab, pace)
  tab
}

// Does the same in a tab that's at the first screen, with its switches as they are.
pub fn start_at(tab: BrowserTab, pace: Str) {
  tab.click(pace)
  tab.click("Start the auction")
  tab.click("Take bids")
}

pub fn listen(tab: BrowserTab) {
  expect becomes_true(20s, () => not tab.is_disabled("Call it"))
}

// Waits until the burst's first shout has come out.
pub fn hear_first_shout(tab: BrowserTab) {
  expect becomes_true(5s, () => not shouts(tab).is_empty())
}

// Waits for the burst to end, and calls it.
pub fn call(tab: BrowserTab, price: Str, holder: Str, ask: Str) {
  listen(tab)
  tab.type("I have", price)
  tab.click(css("[name=holder][aria-label={holder}]"))
  tab.type("Looking for", ask)
  tab.click("Call it")
}

// The right call for a burst, in thousands, and the moment that the burst has.
pub data RightCall { price: Int, holder: Text, ask: Int, situation: Situation }

pub const stepping_calls: List<RightCall> = [
  RightCall { price: 845, holder: "Bruce", ask: 847, situation: :step_change },
  RightCall { price: 847, holder: "Dev", ask: 849, situation: :rejection },
  RightCall { price: 851, holder: "Anh", ask: 853, situation: :plain },
  RightCall { price: 852, holder: "Carla", ask: 853, situation: :step_change },
  RightCall { price: 854, holder: "Effie", ask: 855, situation: :plain },
]

// Calls the first few bursts of stepping_script.
pub fn call_cleanly(tab: BrowserTab, bursts: Size) {
  for right in stepping_calls[..bursts] { call(tab, "{right.price}", right.holder, "{right.ask}") }
}

// Makes the right call for a burst of stepping_script, counting from 1, this long after it's due.
pub fn call_after(tab: BrowserTab, burst: Int, time: Duration) {
  listen(tab)
  wait(time)
  right = stepping_calls[burst - 1]
  call(tab, "{right.price}", right.holder, "{right.ask}")
}

pub fn press_keys(tab: BrowserTab, keys: Str) {
  for key in keys.chars { tab.press("{key}") }
}

pub type Break = pause_button | escape_key | house_rules | hidden_tab

pub fn interrupt(tab: BrowserTab, kind: Break) {
  match kind {
    :pause_button => tab.click("Pause")
    :escape_key => tab.press("escape")
    :house_rules => {
      tab.click("House rules")
      wait(1m)
      tab.click("Got it")
    }
    :hidden_tab => {
      tab.hide()
      wait(1m)
      tab.show()
    }
  }
}

pub fn board(tab: BrowserTab) -> List<Text> { tab.texts(css(".board dd")) }
pub fn shouts(tab: BrowserTab) -> List<Text> { tab.texts(css(".bubble")) }
pub fn time_left(tab: BrowserTab) -> List<Text> { tab.texts(role(:timer)) }

pub fn has_empty_fields(tab: BrowserTab) -> Bool {
  tab.value("I have") == ""
    and tab.value("Looking for") == ""
    and tab.count(css("[name=holder]:checked, .bidder[aria-pressed=true]")) == 0
}

pub fn recorded(tab: BrowserTab, pace: Pace = :saturday) -> List<Outcome> {
  text = tab.stored(:local, "records") else return []
  json.decode<Records>(text).at(pace).outcomes
}

// Calls the whole of short_script, losing the step in its second burst and the bidder in its third.
pub fn call_with_two_slips(tab: BrowserTab) {
  call(tab, "880", "Carla", "890")
  call(tab, "885", "Dev", "895")
  tab.click("Carry on")
  call(tab, "892", "Finn", "897")
  tab.click("Carry on")
  call(tab, "902", "Bruce", "907")
  wait(2s)
}

// What the cards of "Where you slip" say of the calls at each moment, leaving out those with none.
pub fn rates(tab: BrowserTab) -> List<Text> {
  tab.texts(css(".cards li:has(.rate) :is(h3, .rate)")).chunks(2).map(card => card.join(": "))
}

// How many bursts the cards give each moment in the next auction.
pub fn shares(tab: BrowserTab) -> List<Int> {
  tab.texts(css(".share b")).filter_map(text => text.strip_suffix(" of 12 bursts")?.to_int())
}

// Whether all that matches is wholly in a window of this size.
pub fn is_in_window(tab: BrowserTab, target: Str, frame: Frame) -> Bool {
  tab.bounding_boxes(target).all(
    box => 0.0 <= box.x
      and box.x + box.width <= F64(frame.width)
      and 0.0 <= box.y
      and box.y + box.height <= F64(frame.height)
  )
}
