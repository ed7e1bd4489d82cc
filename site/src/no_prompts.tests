// Page tests of auctions without prompts, from the switch to the sale.
import test_tabs { BrowserTab, css, open_blank_tab, open_tab, role, wait }
import ./agent { Agent }
import ./rules/pace { Pace }
import ./rules/record { Outcome }
import ./rules/samples { stepping_script }
import ./trainee {
  Break, ScriptedAgent, board, call, call_after, call_cleanly, has_empty_fields, hear_first_shout,
  interrupt, listen, press_keys, rates, recorded, shares, shouts, take_bids, time_left,
}

with test_tabs, Agent = ScriptedAgent { script: stepping_script() }

const blanks: List<Text> = ["?", "?", "?", "?"]
const opening: List<Text> = ["$840,000", "Anh", "$5,000", "$845,000"]
const after_first: List<Text> = ["$845,000", "Bruce", "$2,000", "$847,000"]
const after_second: List<Text> = ["$847,000", "Dev", "$2,000", "$849,000"]

fn said(tab: BrowserTab) -> List<Text> { tab.texts(css(".prompt span")) }

// Expects "Called." for 1.4 seconds from now, and the next burst's first shout a second later.
fn expect_to_move_on(tab: BrowserTab, shouter: Str) {
  wait(1390ms)
  expect said(tab) == ["Called."] and tab.count(css(".prompt.clean")) == 0
  wait(10ms)
  expect said(tab) == ["Eyes on the crowd…"]
  wait(990ms)
  expect shouts(tab) == []
  wait(10ms)
  expect tab.texts(css(".bubble small")) == [shouter]
}

test "the opening is up until the first shout, and the board then stays blank between bursts" {
  tab = open_tab("/")
  for control in ["No prompts", each("Saturday", "Hot market"), "Start the auction"] {
    tab.click(control)
  }

  expect tab.is_visible("Anh opens at $840,000, in steps of $5,000.") and board(tab) == opening
  tab.click("Take bids")
  wait(990ms)
  expect shouts(tab) == [] and board(tab) == opening
  wait(10ms)
  expect shouts(tab) == ["Bruce Here!"]
  always(
    () => board(tab) == blanks,
    () => {
      call(tab, "845", "Bruce", "847")
      expect has_empty_fields(tab)
      expect_to_move_on(tab, "Dev")
    },
  )
  expect has_empty_fields(tab) and tab.is_focused("I have")
}

test "five right calls are scored and recorded after the sale" {
  tab = take_bids(wants_no_prompts: true)
  call_cleanly(tab, 3)
  expect tab.attribute(css(".progress"), "aria-label") == "3 of 5 called"
  for burst in 4..=5 { call_after(tab, burst, 0s) }
  wait(1390ms)
  expect said(tab) == ["Called."] and board(tab) == blanks
  wait(10ms)
  expect tab.is_visible("Sold to Effie for $854,000.")
  expect tab.is_visible("All 5 of your calls were clean.")
  expect rates(tab) == [
    "Change of step: 0% 0 slips in 2 calls",
    "Rejected bid: 0% 0 slips in 1 call",
    "Plain bidding: 0% 0 slips in 2 calls",
  ]
}

test "the time left shows, but a call's time is only told after the sale" {
  tab = take_bids(is_timed: true, wants_no_prompts: true)
  for i, time in [2s, 6s, 1s, 1s, 1s] {
    listen(tab)
    expect time_left(tab) == ["10.0 s left"]
    call_after(tab, i + 1, time)
    expect said(tab) == ["Called."] and time_left(tab) == []
  }

  wait(1400ms)
  expect tab.texts(css(".score")) == ["All 5 of your calls were clean. 1 call was slow."]
  tab.click(role(:tab, "2 clean but slow"))
  expect tab.is_visible("It was slow, at 6.0 s.") and shares(tab) == [2, 6, 2, 2]
}

test "the dots look and read alike for a quick call, a slow one and a slip" {
  tab = take_bids(is_timed: true, wants_no_prompts: true)
  call_after(tab, 1, 2s)
  call_after(tab, 2, 6s)
  call(tab, "851", "Finn", "853")
  listen(tab)
  expect tab.attribute(css(".progress"), "aria-label") == "3 of 5 called"
  classes =
    List.filled_by(5, i => tab.attribute(css(".progress i:nth-child({i + 1})"), "class") else "")
  expect classes == ["done", "done", "done", "now", ""]
}

test "time's up is told, and keys that come just after it don't get into the next call" {
  (keys, shown, outcome) = each(
    (
      "845b847",
      blanks,
      Outcome { situation: :step_change, loss: none, tenths: 100, is_slow: true },
    ),
    ("845b8", after_first, Outcome { situation: :step_change, loss: :step, tenths: 100 }),
  )
  tab = take_bids(is_timed: true, wants_no_prompts: true)
  listen(tab)
  press_keys(tab, keys)
  wait(10s)
  expect said(tab) == ["Called.", "Time ran out."] and board(tab) == shown
  wait(500ms)
  press_keys(tab, "47")
  tab.press("enter")
  wait(900ms)
  expect said(tab) == ["Eyes on the crowd…"] and board(tab) == shown and has_empty_fields(tab)
  expect recorded(tab) == [outcome] and tab.texts(role(:alert)) == []
}

test "a key that's too late for one call doesn't get into the next" {
  tab = take_bids(is_timed: true, wants_no_prompts: true)
  listen(tab)
  press_keys(tab, "845b84")
  wait(10s + each(1100ms, 2s))
  for key in ["7", "enter"] { tab.press(key) }
  hear_first_shout(tab)
  expect has_empty_fields(tab) and tab.count(css("form .danger")) == 0
  listen(tab)
  press_keys(tab, "847d849")
  tab.press("enter")
  expect recorded(tab).map(it => it.loss) == [some(:step), none]
}

// Resumes, and expects the board to keep this position until a shout comes, this long after.
fn expect_up_until_shout(tab: BrowserTab, shown: List<Text>, time: Duration) {
  always(
    () => board(tab) == shown and shouts(tab) == [],
    () => {
      tab.click("Resume")
      wait(time - 10ms)
    },
  )
  wait(10ms)
  expect shouts(tab).size == 1 and board(tab) == blanks
}

test "any break puts the position to go on from on the board, until the next shout" {
  (tab, kind) = (take_bids(wants_no_prompts: true), each(Break.all))
  call(tab, "845", "Bruce", "847")
  expect_to_move_on(tab, "Dev")
  interrupt(tab, kind)
  expect board(tab) == after_first
  expect_up_until_shout(tab, after_first, 1s)
  call(tab, "847", "Dev", "849")
  expect said(tab) == ["Called.", "Heard twice, so it's not in your record."]
  expect board(tab) == blanks

  interrupt(tab, kind)
  expect board(tab) == after_second
  expect_up_until_shout(tab, after_second, 2400ms)
  call(tab, "851", "Anh", "853")
  tab.click("Leave")
  expect recorded(tab)
    == [Outcome { situation: :step_change, loss: none }, Outcome { situation: :plain, loss: none }]
}

test "a slip isn't corrected or waited on, but the true position is up until the next call" {
  pace = each(Pace.saturday, :hot)
  tab = take_bids(pace: pace.label, wants_no_prompts: true)
  listen(tab)
  if each("855b857", "845c847", "845b850", none) is some(keys) {
    press_keys(tab, keys)
    tab.click("Call it")
  } else {
    tab.click("I've lost it")
  }

  expect tab.count(css(".correction")) == 0 and tab.is_focused("I have")
  always(
    () => board(tab) == after_first,
    () => {
      expect_to_move_on(tab, "Dev")
      listen(tab)
    },
  )
  call(tab, "847", "Dev", "849")
  expect said(tab) == ["Called."] and board(tab) == blanks
  expect recorded(tab, pace: pace).map(it => it.loss is none) == [false, true]
}

test "a screen reader is told the true position after a slip, and nothing after a right call" {
  tab = take_bids(wants_no_prompts: true)
  call(tab, "845", "Bruce", "850")
  expect tab.texts(css(".put-right[aria-live]"))
    == ["It's $845,000 with Bruce, in steps of $2,000."]
  call(tab, "847", "Dev", "849")
  expect tab.texts(css(".put-right")).join("") == ""
}

test "a break just after a slip stops the auction, which then goes on by itself" {
  tab = take_bids(wants_no_prompts: true)
  call(tab, "845", "Bruce", "850")
  interrupt(tab, each(Break.all))
  wait(1m)
  expect tab.is_visible("Paused") and board(tab) == after_first
  tab.click("Resume")
  expect_to_move_on(tab, "Dev")
  expect board(tab) == after_first
}

fn notice(tab: BrowserTab) -> List<Text> { tab.texts(css(".notice :is(h2, p)")) }

const go_on = "The auction will go on from the position on the board."
const timed_out: List<Text> = ["Paused", "Time ran out.", go_on]

test "time running out on an empty form is recorded, and then pauses the auction" {
  tab = take_bids(is_timed: true, wants_no_prompts: true)
  wait(5m)
  lost = Outcome { situation: :step_change, loss: :price, tenths: 100 }
  expect recorded(tab) == [lost]
  expect notice(tab) == timed_out and board(tab) == after_first and tab.is_focused("Resume")
  tab.click("Resume")
  call(tab, "847", "Dev", "849")
  expect said(tab) == ["Called."]
  expect recorded(tab) == [lost, Outcome { situation: :rejection, loss: none, tenths: 0 }]
  tab.press("escape")
  expect notice(tab) == ["Paused", go_on]
}

test "one key is enough for the auction to go on, until the next call's time is up" {
  tab = take_bids(is_timed: true, wants_no_prompts: true)
  listen(tab)
  tab.press("8")
  wait(10s)
  expect said(tab) == ["Called.", "Time ran out."]
  wait(5m)
  expect recorded(tab).map(it => it.loss) == [some(:price), some(:price)]
  expect notice(tab) == timed_out and board(tab) == after_second
}

test "the last burst pauses too, and the sale follows Resume" {
  tab = take_bids(is_timed: true, wants_no_prompts: true)
  call_cleanly(tab, 4)
  wait(5m)
  expect notice(tab) == timed_out and recorded(tab).size == 5
  tab.click("Resume")
  wait(1400ms)
  expect tab.is_visible("Sold to Effie for $854,000.") and recorded(tab).size == 5
}

test "a key doesn't press Resume until just a second after time's up" {
  (tab, key) = (take_bids(is_timed: true, wants_no_prompts: true), each("enter", "space"))
  listen(tab)
  wait(10s)
  expect notice(tab) == timed_out
  wait(990ms)
  tab.press(key)
  expect notice(tab) == timed_out
  wait(10ms)
  tab.press(key)
  expect notice(tab) == [] and recorded(tab).size == 1
}

test "a burst that's heard twice and then left alone pauses the auction, and isn't recorded" {
  tab = take_bids(is_timed: true, wants_no_prompts: true)
  listen(tab)
  for _ in 0..2 { tab.press("escape") }
  listen(tab)
  wait(10s)
  expect notice(tab) == timed_out and board(tab) == after_first and recorded(tab) == []
  tab.click("Resume")
  always(
    () => said(tab) == ["Called.", "Time ran out.", "Heard twice, so it's not in your record."],
    () => wait(1390ms),
  )
  wait(10ms)
  expect said(tab) == ["Eyes on the crowd…"]
  call(tab, "847", "Dev", "849")
  expect recorded(tab) == [Outcome { situation: :rejection, loss: none, tenths: 0 }]
}

test "a click or Esc resumes at once after time's up, but the form waits out the second" {
  tab = take_bids(is_timed: true, wants_no_prompts: true)
  listen(tab)
  wait(10s + 200ms)
  if each(true, false) { tab.click("Resume") } else { tab.press("escape") }
  expect said(tab) == ["Called.", "Time ran out."]
  wait(790ms)
  press_keys(tab, "8d")
  expect has_empty_fields(tab)
  wait(10ms)
  press_keys(tab, "8d")
  expect tab.value("I have") == "8" and tab.is_checked("Dev")
  hear_first_shout(tab)
  expect tab.texts(css(".bubble small")) == ["Dev"] and has_empty_fields(tab)
}

test "a field with just a space in it isn't empty, so the auction pauses a burst later" {
  tab = take_bids(is_timed: true, wants_no_prompts: true)
  listen(tab)
  tab.type("I have", " ")
  wait(10s)
  expect said(tab) == ["Called.", "Time ran out."]
  listen(tab)
  wait(9990ms)
  expect notice(tab) == []
  wait(10ms)
  expect notice(tab) == timed_out and board(tab) == after_second and recorded(tab).size == 2
}

// What's saved after a first call that's typed like this, and sent this long after it's due.
fn saved_after(keys: Str, time: Duration, wants_no_prompts: Bool) -> List<Outcome> {
  browser = if wants_no_prompts { "without" } else { "with" }
  tab = take_bids(is_timed: true, wants_no_prompts: wants_no_prompts, browser: browser)
  listen(tab)
  press_keys(tab, keys)
  wait(time)
  tab.press("enter")
  expect tab.is_visible("Called.") == wants_no_prompts
  tab.click("Leave")
  recorded(tab)
}

test "the same call in the same time is recorded alike with the switch on or off" {
  (keys, time) = (each("845b847", "855b857", "845c847", "845b850"), each(4900ms, 5s, 10s))
  with_prompts = saved_after(keys, time, false)
  expect with_prompts.size == 1 and saved_after(keys, time, true) == with_prompts
}

test "at Learner, or with the switch off, a call has its verdict and its board" {
  (pace, wants_no_prompts) = each(("Learner", true), ("Saturday", false))
  tab = take_bids(pace: pace, wants_no_prompts: wants_no_prompts)
  call(tab, "845", "Bruce", "847")
  expect tab.texts(css(".prompt.clean")) == ["Clean call. $845,000 with Bruce."]
  expect board(tab) == after_first
  call(tab, "847", "Dev", "852")
  wait(1m)
  expect tab.is_visible("Carry on")
  expect tab.attribute(css(".progress"), "aria-label") == "2 of 5 called, 1 slip"
}

// This is as the page saved it before there was a switch for prompts.
const old_records = `{"learner":{"outcomes":[]},"saturday":{"outcomes":[{"situation":"step_change","tenths":60,"is_slow":true},{"situation":"rejection","loss":"price","tenths":0,"is_slow":false}]},"hot":{"outcomes":[]}}`

test "the switch starts off and is remembered, and leaves what else is saved alone" {
  saved = [("records", old_records), ("pace", `"saturday"`), ("clock", "true")]
  tab = open_blank_tab()
  for (key, text) in saved { tab.store(:local, key, text) }
  tab.visit("/")
  expect not tab.is_checked("No prompts")
  expect tab.is_visible("At Saturday and Hot market. Learner stays as it is.")
  tab.click("No prompts")
  tab.reload()
  expect ["No prompts", "Saturday", "On the clock"].all(it => tab.is_checked(it))
  expect rates(tab)
    == ["Change of step: 0% 0 slips in 1 call", "Rejected bid: 100% 1 slip in 1 call"]
  for (key, text) in saved { expect tab.stored(:local, key) == text }
}

test "an auction keeps the setting that it started with, whatever another tab chooses" {
  (tab, other) = (take_bids(wants_no_prompts: true), open_tab("/"))
  other.click("No prompts")
  for burst in 1..=5 {
    call_after(tab, burst, 0s)
    expect said(tab) == ["Called."] and board(tab) == blanks
  }

  wait(1400ms)
  tab.click("Call the next auction")
  other.click("No prompts")
  tab.click("Take bids")
  call_cleanly(tab, 1)
  expect said(tab) == ["Clean call. $845,000 with Bruce."] and board(tab) == after_first
}

test "the house rules explain the switch" {
  tab = open_tab("/")
  tab.click("House rules")
  expect tab.is_visible("Calling with no prompts")
  expect tab.has_text(css(".house-rules"), "blank between bursts, except after a break or a slip.")
}
