import test_tabs { BrowserTab, css, role, wait }
import ../agent { Agent }
import ../rules/auction { Script }
import ../rules/samples { at, says, stepping_script }
import ../trainee {
  ScriptedAgent, board, call, call_after, call_cleanly, listen, press_keys, rates, shares, shouts,
  take_bids,
}

with test_tabs, Agent = ScriptedAgent { script: stepping_script() }

// The heading of a correction or a review, and the sentence under it.
fn verdict(tab: BrowserTab) -> List<Text> { tab.texts(css("#verdict h3, #verdict h3 + p")) }

test "README.md's worked burst goes as it says" {
  tab = take_bids(pace: "Learner")
  listen(tab)
  expect board(tab)[..3] == ["$840,000", "Anh", "$5,000"]
  expect shouts(tab) == ["Bruce Here!", "Carla Can we go in twos? The step is now $2,000"]
  (keys, said) = each(
    ("845b847", "Clean call. $845,000 with Bruce."),
    ("845b850", "You lost the step after a change of step."),
  )
  press_keys(tab, keys)
  tab.press("enter")
  expect tab.is_visible(said)
}

test "going back to the old step is put down to the change of step, bursts later" {
  tab = take_bids()
  call(tab, "845", "Bruce", "847")
  expect tab.is_visible("Clean call. $845,000 with Bruce.")
  for (price, holder, ask) in [("847", "Dev", "852"), ("851", "Anh", "856")] {
    call(tab, price, holder, ask)
    expect verdict(tab) == [
      "You lost the step after a change of step.",
      "You went back to the old step of $5,000. It's now $2,000.",
    ]
    expect tab.count(css("#verdict .situation-step_change")) == 1
    tab.click("Carry on")
  }

  tab.click("Leave")
  expect rates(tab) == ["Change of step: 67% 2 slips in 3 calls"] and shares(tab) == [6, 2, 2, 2]
}

test "another step, or the old step on a wrong price, is put down to its own burst" {
  tab = take_bids()
  call_cleanly(tab, 1)
  call(tab, "847", "Dev", "850")
  expect verdict(tab) == [
    "You lost the step after a rejected bid.",
    "You asked for $3,000 more, but the step is $2,000.",
  ]
  tab.click("Carry on")
  call(tab, "853", "Anh", "858")
  expect verdict(tab) == ["You lost the price in plain bidding.", "You were $2,000 over."]
  tab.click("Leave")
  expect rates(tab) == [
    "Change of step: 0% 0 slips in 1 call",
    "Rejected bid: 100% 1 slip in 1 call",
    "Plain bidding: 100% 1 slip in 1 call",
  ]
}

test "only the latest change has an old step, in a correction and in its review" {
  (ask, heading, reason, recorded) = each(
    (
      "856",
      "You lost the step after a change of step.",
      "You went back to the old step of $2,000. It's now $1,000.",
      "Change of step: 33% 1 slip in 3 calls",
    ),
    (
      "859",
      "You lost the step in plain bidding.",
      "You asked for $5,000 more, but the step is $1,000.",
      "Plain bidding: 50% 1 slip in 2 calls",
    ),
  )
  tab = take_bids()
  call_cleanly(tab, 4)
  call(tab, "854", "Effie", ask)
  expect verdict(tab) == [heading, reason]
  tab.click("Carry on")
  expect tab.texts(role(:tab)).last() == "5 slip" and verdict(tab) == [heading, reason]
  expect rates(tab).filter(rate => not rate.contains(": 0%")) == [recorded]

  // The chart has the two requests and the rejected bid, and nothing in the last burst.
  expect tab.count(css(".marker")) == 3 and tab.count(css(".marker .situation-step_change")) == 2
}

test "a price that was counted in the old step is put down to the change of step" {
  has_prompts = each(true, false)
  tab = take_bids(wants_no_prompts: not has_prompts)
  call_cleanly(tab, 2)
  call(tab, "857", "Anh", "862")
  if has_prompts { tab.click("Carry on") }
  for burst in 4..=5 { call_after(tab, burst, 0s) }
  wait(2s)
  expect verdict(tab) == [
    "You lost the price after a change of step.",
    "You were $6,000 over, as if the step were still $5,000. It's now $2,000.",
  ]
  expect rates(tab) == [
    "Change of step: 33% 1 slip in 3 calls",
    "Rejected bid: 0% 0 slips in 1 call",
    "Plain bidding: 0% 0 slips in 1 call",
  ]
  expect shares(tab) == [6, 2, 2, 2]
}

test "a lost price is traced to the latest old step, and only if the whole call fits it" {
  (burst, price, holder, ask, occasion, reason) = each(
    (
      2,
      "845",
      "Bruce",
      "850",
      "after a change of step",
      "You were $2,000 under, as if the step were still $5,000. It's now $2,000.",
    ),
    (3, "857", "Anh", "859", "in plain bidding", "You were $6,000 over."),
    (3, "857", "Finn", "862", "in plain bidding", "You were $6,000 over."),
    (
      5,
      "856",
      "Effie",
      "858",
      "after a change of step",
      "You were $2,000 over, as if the step were still $2,000. It's now $1,000.",
    ),
    (5, "862", "Effie", "867", "in plain bidding", "You were $8,000 over."),
  )
  tab = take_bids()
  call_cleanly(tab, burst - 1)
  call(tab, price, holder, ask)
  expect verdict(tab) == ["You lost the price {occasion}.", reason]
}

// In the old step, Anh's nod and Bruce's five come to the same price as her nod does in the new
// one.
const into_tens = Script {
  opening: at(840_000, :carla, 5_000),
  bursts: [[says(:dev, :request_step(10_000))], [says(:anh, :nod), says(:bruce, :raise(5_000))]],
}

test "a bidder who only holds it in the old step is put down to the change of step"
    with Agent = ScriptedAgent { script: into_tens } {
  tab = take_bids()
  call(tab, "840", "Carla", "850")
  call(tab, "850", "Bruce", "855")
  expect verdict(tab) == [
    "You lost the bidder after a change of step.",
    "You called it as if the step were still $5,000. It's now $10,000.",
  ]
  tab.click("Carry on")
  expect rates(tab) == ["Change of step: 50% 1 slip in 2 calls"]
}

test "a missed request for a step is told apart from one that was taken for a bid" {
  (ask, reason) = each(
    ("855", "as if you'd missed Bruce's request for a step. It went from $2,000 to $1,000."),
    ("854", "as if Bruce's request for a step had been a bid."),
  )
  tab = take_bids()
  call_cleanly(tab, 3)
  call(tab, "853", "Carla", ask)
  expect verdict(tab)
    == ["You lost the price after a change of step.", "You were $1,000 over, {reason}"]
}

const into_twos = Script {
  opening: at(807_000, :dev, 5_000),
  bursts: [[says(:effie, :request_step(2_000)), says(:effie, :raise(2_000))]],
}

test "a missed request for a step is told apart from a missed bid"
    with Agent = ScriptedAgent { script: into_twos } {
  (ask, reason) = each(
    ("812", "as if you'd missed Effie's request for a step. It went from $5,000 to $2,000."),
    ("809", "as if you'd missed a bid from Effie."),
  )
  tab = take_bids()
  call(tab, "807", "Dev", ask)
  expect verdict(tab)
    == ["You lost the price after a change of step.", "You were $2,000 under, {reason}"]
}

// Bruce's nod crosses a hundred thousand in the new step, and doesn't in the old one.
const tens_to_a_crossing = Script {
  opening: at(890_000, :anh, 2_000),
  bursts: [[says(:dev, :request_step(10_000))], [says(:bruce, :nod)]],
}

test "a crossing that's counted in the old step is charted as one, and recorded as a change of step"
    with Agent = ScriptedAgent { script: tens_to_a_crossing } {
  tab = take_bids()
  call(tab, "890", "Anh", "900")
  call(tab, "892", "Bruce", "894")
  expect verdict(tab) == [
    "You lost the price after a change of step.",
    "You were $8,000 under, as if the step were still $2,000. It's now $10,000.",
  ]
  tab.click("Carry on")
  expect tab.count(css(".marker")) == 2
  expect tab.count(css(".marker .situation-step_change")) == 1
  expect tab.count(css(".marker .situation-crossing")) == 1
  expect rates(tab) == ["Change of step: 50% 1 slip in 2 calls"]
}

test "a crossing that only partly fits the old step is put down to the crossing"
    with Agent = ScriptedAgent { script: tens_to_a_crossing } {
  tab = take_bids()
  call(tab, "890", "Anh", "900")
  call(tab, "892", "Bruce", "902")
  expect verdict(tab)
    == ["You lost the price after crossing a hundred thousand.", "You were $8,000 under."]
}
