import test_tabs { BrowserTab, css, wait }
import ../agent { Agent }
import ../rules/samples { stepping_script }
import ../trainee {
  Break, SampleAgent, ScriptedAgent, call, has_empty_fields, hear_first_shout, interrupt, listen,
  press_keys, take_bids,
}
import ../voices { FakeVoices, Voices }

with test_tabs, Agent = SampleAgent {}, Voices = FakeVoices {}

fn expect_first_call_is_clean(tab: BrowserTab) {
  listen(tab)
  press_keys(tab, "880c890")
  tab.press("enter")
  expect tab.is_visible("Clean call. $880,000 with Carla.")
}

test "a call that's typed again after a pause isn't added to the first try" {
  tab = take_bids()
  listen(tab)
  press_keys(tab, "880c")
  tab.press("escape")
  tab.press("escape")
  expect_first_call_is_clean(tab)
}

test "a call can be typed after turning the voices on" {
  tab = take_bids()
  tab.click("Voices")
  expect_first_call_is_clean(tab)
}

// What a trainee may do between the start of a burst and the keys of their call.
type Detour = click(target: Text) | tab_away | break_off(typed: Text, kind: Break)

fn detours() -> List<Detour> {
  targets: List<Text> = ["Voices", css(".address"), css(".prompt"), "Finn, on the lawn", "Effie"]
  var all = targets.map(target => Detour.click(target))
  all.push(:tab_away)
  for typed in ["88", "870b", "870b880"] {
    for kind in Break.all { all.push(:break_off(typed, kind)) }
  }

  all
}

fn take_detour(tab: BrowserTab, detour: Detour) {
  match detour {
    :click(target) => tab.click(target)
    :tab_away => tab.press_in("I have", "tab")
    :break_off(typed, kind) => {
      press_keys(tab, typed)
      interrupt(tab, kind)
      tab.click("Resume")
    }
  }
}

test "whatever came before it, a right call from the keyboard is clean" (
  first: u8,
  second: u8,
  is_call_due: Bool,
) {
  set_time_limit(120s)
  tab = take_bids(pace: "Hot market")
  if is_call_due { listen(tab) }
  for choice in [first, second] { take_detour(tab, detours()[choice % detours().size]) }
  expect_first_call_is_clean(tab)
}

test "the next bid can be typed straight from the paddles" {
  tab = take_bids()
  listen(tab)
  press_keys(tab, "880")
  for key in ["tab", "right", "right"] { tab.press(key) }
  press_keys(tab, "890")
  expect tab.texts(css("form small b")) == ["$880,000", "$890,000"] and tab.is_checked("Carla")
}

test "keys that stray into a verdict are gone by the first shout, and those after it are kept"
    with Agent = ScriptedAgent { script: stepping_script() } {
  tab = take_bids()
  call(tab, "845", "Bruce", "847")
  wait(200ms)
  press_keys(tab, "7c")
  hear_first_shout(tab)
  expect has_empty_fields(tab)
  press_keys(tab, "847d849")
  listen(tab)
  tab.press("enter")
  expect tab.is_visible("Clean call. $847,000 with Dev.")
}
