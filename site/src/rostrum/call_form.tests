import test_tabs { BrowserTab, becomes_true, css, wait }
import ../agent { Agent }
import ../rules/pace { Pace }
import ../rules/samples { short_script, stepping_script }
import ../trainee {
  Break, ScriptedAgent, call, has_empty_fields, hear_first_shout, interrupt, listen, press_keys,
  take_bids,
}
import ../voices { FakeVoices, Voices }

with test_tabs, Agent = ScriptedAgent { script: short_script() }, Voices = FakeVoices {}

test "a whole call can be made from the keyboard" {
  tab = take_bids()
  listen(tab)
  press_keys(tab, "880c890")
  expect tab.texts(css("form small b")) == ["$880,000", "$890,000"] and tab.is_checked("Carla")
  tab.press("enter")
  expect tab.is_visible("Clean call. $880,000 with Carla.") and tab.is_focused("I have")
}

test "a bidder can be picked on the lawn" {
  tab = take_bids()
  tab.click("Effie, on the lawn")
  expect tab.is_checked("Effie") and tab.is_focused("I have")
}

test "Ctrl+A in a field doesn't pick Anh" {
  tab = take_bids()
  tab.press("ctrl+a")
  expect not tab.is_checked("Anh")
  tab.press("a")
  expect tab.is_checked("Anh")
}

test "an unfinished call isn't a slip, and the page says what's missing" {
  tab = take_bids()
  listen(tab)
  tab.type("I have", "88o")
  tab.click("Call it")
  expect tab.count(css("small.danger")) == 3 and tab.is_focused("I have")
  tab.type("I have", "880")
  tab.press("enter")
  expect tab.is_visible("Pick who holds the bid.") and tab.is_focused("Anh")
  tab.press("c")
  tab.type("Looking for", "$890,000")
  tab.press("enter")
  expect tab.is_visible("Clean call. $880,000 with Carla.")
}

test "a call without a next bid isn't marked or recorded" {
  tab = take_bids()
  call(tab, "880", "Carla", each("", "10"))
  expect tab.texts(css("small.danger")) == ["Type a price, such as 845."]
  expect tab.is_focused("Looking for")
  expect tab.attribute(css(".progress"), "aria-label") == "0 of 4 called, 0 slips"
  expect tab.stored(:local, "records") is none
}

test "Enter during a burst doesn't send a call or lose what's typed" {
  tab = take_bids()
  hear_first_shout(tab)
  press_keys(tab, "870b880")
  tab.press("enter")
  listen(tab)
  expect tab.value("I have") == "870" and tab.is_visible("Your call. Where does it stand?")
}

test "giving up shows the true position, and clears a half-typed call" {
  tab = take_bids()
  listen(tab)
  tab.type("I have", "87")
  tab.click("I've lost it")
  expect tab.is_visible("You lost the price in plain bidding.")
  expect tab.is_visible("It's $880,000 with Carla, looking for $890,000.")
  tab.click("Carry on")
  expect tab.value("I have") == "" and tab.is_focused("I have")
}

fn expect_first_call_is_clean(tab: BrowserTab) {
  listen(tab)
  press_keys(tab, "880c890")
  tab.press("enter")
  expect tab.is_visible("Clean call. $880,000 with Carla.")
}

test "a call that's typed again after a pause isn't added to the first try" {
  tab = take_bids()
  listen(tab)
  press_keys(tab, "880c")
  tab.press("escape")
  tab.press("escape")
  expect_first_call_is_clean(tab)
}

test "a call can be typed after turning the voices on" {
  tab = take_bids()
  tab.click("Voices")
  expect_first_call_is_clean(tab)
}

// What a trainee may do between the start of a burst and the keys of their call.
type Detour = click(target: Text) | tab_away | break_off(typed: Text, kind: Break)

fn detours() -> List<Detour> {
  targets: List<Text> = ["Voices", css(".address"), css(".prompt"), "Finn, on the lawn", "Effie"]
  var all = targets.map(target => Detour.click(target))
  all.push(:tab_away)
  for typed in ["88", "870b", "870b880"] {
    for kind in Break.all { all.push(:break_off(typed, kind)) }
  }

  all
}

fn take_detour(tab: BrowserTab, detour: Detour) {
  match detour {
    :click(target) => tab.click(target)
    :tab_away => tab.press_in("I have", "tab")
    :break_off(typed, kind) => {
      press_keys(tab, typed)
      interrupt(tab, kind)
      tab.click("Resume")
    }
  }
}

test "whatever came before it, a right call from the keyboard is clean" (
  first: u8,
  second: u8,
  is_call_due: Bool,
) {
  set_time_limit(120s)
  tab = take_bids(pace: "Hot market")
  if is_call_due { listen(tab) }
  for choice in [first, second] { take_detour(tab, detours()[choice % detours().size]) }
  expect_first_call_is_clean(tab)
}

test "the next bid can be typed straight from the paddles" {
  tab = take_bids()
  listen(tab)
  press_keys(tab, "880")
  for key in ["tab", "right", "right"] { tab.press(key) }
  press_keys(tab, "890")
  expect tab.texts(css("form small b")) == ["$880,000", "$890,000"] and tab.is_checked("Carla")
}

test "keys that stray into a verdict are gone by the first shout, and those after it are kept"
    with Agent = ScriptedAgent { script: stepping_script() } {
  tab = take_bids()
  call(tab, "845", "Bruce", "847")
  wait(200ms)
  press_keys(tab, "7c")
  hear_first_shout(tab)
  expect has_empty_fields(tab)
  press_keys(tab, "847d849")
  listen(tab)
  tab.press("enter")
  expect tab.is_visible("Clean call. $847,000 with Dev.")
}

test "a first shout leaves the focus on a bidder's box, and a digit then goes to the price"
    with Agent = ScriptedAgent { script: stepping_script() } {
  set_time_limit(120s)
  tab = take_bids()
  call(tab, "845", "Bruce", "847")
  tab.press("tab")
  expect tab.is_focused("Anh")
  hear_first_shout(tab)
  expect tab.texts(css(".bubble small")) == ["Dev"] and tab.is_focused("Anh")
  tab.press("8")
  expect tab.value("I have") == "8" and tab.is_focused("I have")
}

// What may be done to the form before a burst's first shout.
type Stray = half_call | whole_call | next_field | lawn | paste

fn stray(tab: BrowserTab, kind: Stray) {
  match kind {
    :half_call => press_keys(tab, "7c")
    :whole_call => {
      press_keys(tab, "845c850")
      tab.press("enter")
    }
    :next_field => tab.click("Looking for")
    :lawn => tab.click("Effie, on the lawn")
    :paste => tab.paste("Looking for", "850")
  }
}

// Strays at the last moment before the first shout, and then types a call from that shout on.
fn expect_fresh_form(tab: BrowserTab, kind: Stray, keys: Str) {
  expect becomes_true(5s, () => tab.is_visible("Eyes on the crowd…"))
  wait(990ms)
  stray(tab, kind)
  wait(10ms)
  expect tab.count(css(".bubble")) == 1
  expect has_empty_fields(tab) and tab.count(css("form .danger, [aria-invalid=true]")) == 0
  press_keys(tab, keys)
  listen(tab)
  expect [tab.value("I have"), tab.value("Looking for")] == [keys[..3], keys[4..]]
}

test "however a burst begins, its first shout finds the form empty, and later keys are kept"
    with Agent = ScriptedAgent { script: stepping_script() } {
  set_time_limit(120s)
  (kind, pace) = (each(Stray.all), each(Pace.all))
  (is_timed, wants_no_prompts) = (each(false, true), each(false, true))
  tab = take_bids(pace: pace.label, is_timed: is_timed, wants_no_prompts: wants_no_prompts)

  // The bursts follow the briefing, a clean call, a slip, time's up if it's timed, and a break.
  expect_fresh_form(tab, kind, "845b847")
  tab.press("enter")
  expect_fresh_form(tab, kind, "847e849")
  tab.press("enter")
  if pace == :learner or not wants_no_prompts { tab.click("Carry on") }
  expect_fresh_form(tab, kind, "851a853")
  if not is_timed { tab.press("enter") }
  expect becomes_true(20s, () => tab.is_disabled("Call it"))
  expect_fresh_form(tab, kind, "852c853")
  for _ in 0..2 { tab.press("escape") }
  expect_fresh_form(tab, kind, "852c853")
}
