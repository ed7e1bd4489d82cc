import json
import test_tabs { BrowserTab, css, open_blank_tab, open_tab, wait }
import ./agent { Agent }
import ./rules/auction { Situation }
import ./rules/marking { Loss }
import ./rules/samples { short_script, stepping_script }
import ./trainee {
  ScriptedAgent, call, call_after, call_cleanly, call_with_two_slips, listen, rates, recorded,
  shares, start_at, stepping_calls, take_bids,
}
import ./voices { FakeVoices, Voices }

with test_tabs, Agent = ScriptedAgent { script: stepping_script() }, Voices = FakeVoices {}

// The rates at Learner, Saturday and Hot market.
fn rates_by_pace(tab: BrowserTab) -> List<List<Text>> {
  Pace.all.map(shown => {
    tab.click(shown.label)
    expect tab.texts(css(".weak-spots h2")) == ["Where you slip at the {shown.label} pace"]
    rates(tab)
  })
}

fn clear_at(tab: BrowserTab, label: Str) {
  tab.click(label)
  tab.click("Clear my record")
  expect tab.is_visible("Clear your {label} record?")
  tab.click("Clear it")
}

fn last_plan() -> List<Int> {
  mix = Agent.list_auction.calls.last()?.args.mix else panic("no auction was asked for")
  Situation.all.map(situation => mix.count(it => it == situation))
}

const one_slip = "Change of step: 100% 1 slip in 1 call"

test "each pace has its own record, which plans its auctions and is cleared alone" {
  tab = take_bids(pace: "Hot market")
  call(tab, "845", "Bruce", "850")
  tab.click("Leave")
  expect rates(tab) == [one_slip] and shares(tab) == [6, 2, 2, 2]
  tab.click("Learner")
  expect rates(tab) == [] and shares(tab) == [3, 3, 3, 3] and not tab.is_visible("Clear my record")

  start_at(tab, "Learner")
  expect last_plan() == [3, 3, 3, 3]
  call_cleanly(tab, 1)
  tab.click("Leave")
  expect rates_by_pace(tab) == [["Change of step: 0% 0 slips in 1 call"], [], [one_slip]]

  clear_at(tab, "Learner")
  tab.reload()
  expect rates_by_pace(tab) == [[], [], [one_slip]]
  start_at(tab, "Hot market")
  expect last_plan() == [6, 2, 2, 2]
}

// This is as the page saved it when the paces shared a record.
const shared_record = `{"outcomes":[{"situation":"rejection","loss":"price"},{"situation":"rejection"},{"situation":"rejection","loss":"bidder"},{"situation":"rejection"}]}`

test "a record that the paces shared is where all three start" {
  tab = open_blank_tab()
  tab.store(:local, "record", shared_record)
  tab.visit("/")
  start: List<Text> = ["Rejected bid: 50% 2 slips in 4 calls"]
  expect rates_by_pace(tab) == [start, start, start]

  start_at(tab, "Saturday")
  call_cleanly(tab, 2)
  tab.click("Leave")
  grown: List<Text> = [
    "Change of step: 0% 0 slips in 1 call",
    "Rejected bid: 40% 2 slips in 5 calls",
  ]
  expect rates_by_pace(tab) == [start, grown, start]

  clear_at(tab, "Learner")
  tab.reload()
  expect rates_by_pace(tab) == [[], grown, start]
}

test "a record that's cleared stays empty, whatever a tab with the old page saves" {
  tab = open_tab("/")
  tab.store(:local, "record", shared_record)
  clear_at(tab, "Saturday")
  tab.store(:local, "record", `{"outcomes":[{"situation":"plain"}]}`)
  tab.reload()
  start: List<Text> = ["Rejected bid: 50% 2 slips in 4 calls"]
  expect rates_by_pace(tab) == [start, [], start]
}

// This is as the page saved it before it had a clock.
const untimed_records = `{"learner":{"outcomes":[]},"saturday":{"outcomes":[{"situation":"rejection","loss":"price"},{"situation":"rejection"},{"situation":"rejection","loss":"bidder"},{"situation":"rejection"}]},"hot":{"outcomes":[]}}`

test "a record from before the clock opens untimed, and takes calls of both kinds" {
  tab = open_blank_tab()
  tab.store(:local, "records", untimed_records)
  tab.visit("/")
  tab.click("Saturday")
  expect rates(tab) == ["Rejected bid: 50% 2 slips in 4 calls"]
  expect not tab.is_checked("On the clock") and tab.texts(css(".times")) == []

  start_at(tab, "Saturday")
  for burst in 1..=2 { call_after(tab, burst, 1m) }
  tab.click("Leave")
  expect rates(tab)[1] == "Rejected bid: 40% 2 slips in 5 calls" and tab.texts(css(".times")) == []

  tab.click("On the clock")
  start_at(tab, "Saturday")
  call_after(tab, 1, 2s)
  call_after(tab, 2, 7s)
  tab.click("Leave")
  expect rates(tab)[1] == "Rejected bid: 33% 2 slips in 6 calls"
  expect tab.texts(css(".times")) == ["0 slow, typical time 2.0 s", "1 slow, typical time 7.0 s"]
}

test "two tabs that are calling at the same time both add to the record"
    with Agent = ScriptedAgent { script: short_script() } {
  (first, second) = (take_bids(), take_bids())
  call(first, "870", "Bruce", "880")
  call(second, "880", "Carla", "890")
  first.reload()
  expect first.texts(css(".rate")) == ["50% 1 slip in 2 calls"]
}

test "an auction goes on being marked when nothing more can be saved"
    with Agent = ScriptedAgent { script: short_script() } {
  tab = take_bids()
  tab.set_storage_full(true)
  call_with_two_slips(tab)
  expect tab.texts(css(".score"))
    == ["You called 2 of 4 bursts cleanly. You lost the bidder once and the step once."]
}

test "a record that can't be read doesn't stop an auction"
    with Agent = ScriptedAgent { script: short_script() } {
  tab = open_tab("/")
  tab.store(:local, each("record", "records"), `{"outcomes":[{"situation":"thunderstorm"}]}`)
  start_at(tab, "Learner")
  call(tab, "880", "Carla", "890")
  expect tab.is_visible("Clean call. $880,000 with Carla.")
}

test "tabs that call at different paces at the same time each add to their own" {
  (hot, learner) = (take_bids(pace: "Hot market"), take_bids(pace: "Learner"))
  call(hot, "845", "Bruce", "850")
  call_cleanly(learner, 1)
  hot.click("Leave")
  expect rates_by_pace(hot) == [["Change of step: 0% 0 slips in 1 call"], [], [one_slip]]
}

test "the pace that the question names is cleared, though another tab has chosen another since" {
  (tab, other) = (open_tab("/"), open_tab("/"))
  tab.store(:local, "record", shared_record)
  tab.click("Saturday")
  tab.click("Clear my record")
  other.click("Hot market")
  expect tab.is_visible("Clear your Saturday record?")
  tab.click("Clear it")
  expect rates_by_pace(tab).map(cards => cards.size) == [1, 0, 1]
}

fn give_up(tab: BrowserTab) {
  listen(tab)
  tab.click("I've lost it")
}

test "giving up is recorded as a slip that lost the price" {
  tab = take_bids()
  give_up(tab)
  tab.reload()
  expect rates(tab) == [one_slip] and tab.texts(css(".losses")) == ["Lost: price 1"]
}

// What each answer adds to the true price and the true next bid, in thousands, and what it loses.
table Answer   | price: Int | ask: Int | loss: Loss? {
  right        | 0          | 0        | none
  wrong_price  | 10         | 10       | :price
  wrong_holder | 0          | 0        | :bidder
  wrong_step   | 0          | 10       | :step
  gives_up     | 0          | 0        | :price
}

type Hearing = unbroken | broken_before_shouts | broken_after_shouts

fn take_turn(tab: BrowserTab, burst: Size, hearing: Hearing, answer: Answer) {
  if hearing == :broken_after_shouts { listen(tab) }
  if hearing != :unbroken {
    for _ in 0..2 { tab.press("escape") }
  }

  if answer == :gives_up { return give_up(tab) }
  right = stepping_calls[burst]
  named = if answer == :wrong_holder { "Finn" } else { right.holder }
  call(tab, "{right.price + answer.price}", named, "{right.ask + answer.ask}")
}

test "each call on a first hearing is saved once, at its own pace, and no other call is" (
  played: Pace,
  turns: [(Hearing, Answer); 5],
) {
  set_time_limit(120s)
  tab = take_bids(pace: played.label)
  var expected = List<Outcome>()
  for burst, (hearing, answer) in turns {
    take_turn(tab, burst, hearing, answer)
    if hearing != :broken_after_shouts {
      expected.push(Outcome { situation: stepping_calls[burst].situation, loss: answer.loss })
    }

    expect recorded(tab, pace: played) == expected
    if answer != :right { tab.click("Carry on") }
  }

  wait(2s)
  expect tab.is_visible("Sold to Effie for $854,000.")
  tab.reload()
  for other in Pace.all {
    expect recorded(tab, pace: other) == if other == played { expected } else { [] }
  }
}

test "a slip is still there after each control that isn't a call or a yes" {
  tab = take_bids()
  give_up(tab)
  tab.reload()
  for control in [
    "Voices", "Voices", "House rules", "Got it", "Learner", "Hot market", "Saturday",
    "Start the auction", "Leave", "Clear my record", "Cancel",
  ] {
    tab.click(control)
  }

  tab.reload()
  expect rates_by_pace(tab) == [[], [one_slip], []]
}

type Screen =
  | welcome
  | house_rules
  | question
  | briefing
  | listening
  | calling
  | paused
  | verdict
  | correction
  | sold

// Loads the page afresh, with prompts, on a record with calls at every pace, and goes to a screen.
fn go_to(tab: BrowserTab, screen: Screen) {
  records = Records.starting_from(json.decode<Record>(shared_record))
  tab.store(:local, "records", json.encode(records))
  tab.store(:local, "no_prompts", "false")
  tab.reload()
  match screen {
    :welcome => {}
    :house_rules => tab.click("House rules")
    :question => tab.click("Clear my record")
    :briefing => tab.click("Start the auction")
    else => start_at(tab, "Hot market")
  }

  if screen is :listening | :paused { wait(1100ms) }
  if screen == :paused { tab.click("Pause") }
  if screen == :calling { listen(tab) }
  if screen == :verdict { call_cleanly(tab, 1) }
  if screen == :correction { give_up(tab) }
  if screen == :sold {
    for _ in stepping_calls {
      give_up(tab)
      tab.click("Carry on")
    }
  }
}

// These are read from the screen, which has them as in "[Voices, on]", so a new one is tried too.
fn enabled_controls(tab: BrowserTab) -> List<Text> {
  shown = tab.screen().split('[').list()[1..].map(rest => Text(rest.cut(']').0))
  shown
    .filter(it => not it.ends_with(", disabled"))
    .map(it => Text(it.strip_suffix(", on") else it.cut(':').0))
}

test "no control, key or break changes a record, unless it marks a call or confirms a clearing" {
  set_time_limit(120s)
  (tab, screen) = (open_tab("/"), each(Screen.all))
  go_to(tab, screen)
  controls = enabled_controls(tab)
  expect ["Leave", "Clear my record", "Got it", "Clear it"].any(it => controls.has(it))

  // The keys come last, all in one visit.
  for control in controls.map(it => some(it)) + [none] {
    go_to(tab, screen)
    before = tab.stored(:local, "records")
    if control is some(label) {
      tab.click(label)
    } else {
      for key in ["8", "b", "escape", "escape"] { tab.press(key) }
    }

    // Hiding the tab is a break. It comes before the reload, during which no fake can be called.
    wait(10s)
    tab.hide()
    tab.show()
    tab.reload()
    is_meant_to = control == "I've lost it" or control == "Clear it"
    expect (control, tab.stored(:local, "records") != before) == (control, is_meant_to)
  }
}
