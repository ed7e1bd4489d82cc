import test_tabs { css, open_tab, wait }
import ../agent { Agent }
import ../rules/auction { Script }
import ../rules/samples { at, says, short_script }
import ../trainee { ScriptedAgent, board, call, listen, press_keys, shouts, take_bids }

with test_tabs, Agent = ScriptedAgent { script: short_script() }

test "the opening bid waits on the board until the trainee is ready" {
  tab = open_tab("/")
  tab.click("Start the auction")
  wait(1m)
  expect tab.is_visible("Anh opens at $860,000, in steps of $10,000.")
  expect board(tab) == ["$860,000", "Anh", "$10,000", "$870,000"]
  expect shouts(tab) == []
}

test "shouts come one at a time, and then the trainee calls from memory" {
  tab = take_bids()
  wait(1100ms)
  expect shouts(tab) == ["Bruce Yes!"] and tab.is_disabled("Call it")
  wait(2s)
  expect shouts(tab) == ["Carla Another ten!"] and tab.is_disabled("I've lost it")
  listen(tab)
  expect shouts(tab) == [] and board(tab) == ["?", "?", "?", "?"]
}

// A shout also gets 20 ms for each letter, and the first comes after a second.
test "each pace leaves a shout up for its own time" {
  (pace, time) = each(("Learner", 1280ms), ("Saturday", 1880ms), ("Hot market", 1080ms))
  tab = take_bids(pace: pace)
  wait(1s + time - 50ms)
  expect shouts(tab) == ["Bruce Yes!"]
  wait(100ms)
  expect shouts(tab).last() == "Carla Another ten!"
}

test "a board that stays up says that it's behind, from the first shout" {
  tab = take_bids(pace: "Learner")
  expect tab.texts(css(".board dt")) == ["Standing price", "Held by", "Step", "Asking"]
  wait(1100ms)
  expect shouts(tab) == ["Bruce Yes!"]
  expect tab.texts(css(".board dt")) == ["Price was", "Holder was", "Step was", "Was asking"]
}

test "the true position stays up for over a second after a clean call" {
  tab = take_bids(pace: "Hot market")
  call(tab, "880", "Carla", "890")
  wait(1300ms)
  expect tab.is_visible("Clean call. $880,000 with Carla.")
  wait(1s)
  expect board(tab) == ["$880,000", "Carla", "$10,000", "$890,000"]
}

test "a clean call is confirmed, and the next burst follows by itself" {
  tab = take_bids()
  call(tab, "880", "Carla", "890")
  expect tab.is_visible("Clean call. $880,000 with Carla.")
  expect board(tab) == ["$880,000", "Carla", "$10,000", "$890,000"]
  expect tab.value("I have") == ""
    and tab.value("Looking for") == ""
    and not tab.is_checked("Carla")
  wait(2500ms)
  expect shouts(tab) == ["Dev Can we go in fives?"]
}

test "after a slip the true position stays up, and the next call is marked from it" {
  tab = take_bids()
  (price, holder, ask) =
    each(("870", "Bruce", "880"), ("880", "Bruce", "890"), ("880", "Carla", "885"))
  call(tab, price, holder, ask)
  wait(1m)
  expect board(tab) == ["$880,000", "Carla", "$10,000", "$890,000"]
  tab.press("enter")
  listen(tab)
  expect board(tab) == ["$880,000", "Carla", "$10,000", "$890,000"]
  expect tab.texts(css(".board dt")) == ["Price was", "Holder was", "Step was", "Was asking"]
  call(tab, "885", "Dev", "890")
  expect tab.is_visible("Clean call. $885,000 with Dev.")
}

test "a correction names one loss, the moment before it, and every ruling in the burst" {
  tab = take_bids()
  call(tab, "880", "Carla", "890")
  call(tab, "885", "Dev", "895")
  expect tab.texts(css(".correction h3")) == ["You lost the step after a change of step."]
  expect tab.texts(css("del")) == ["$895,000"]
  expect tab.texts(css(".ruling")) == ["The step is now $5,000", "Accepted at $885,000"]
  tab.click("Carry on")

  call(tab, "894", "Finn", "899")
  expect tab.texts(css(".correction h3")) == ["You lost the price after a rejected bid."]
  expect tab.texts(css("del")) == ["$894,000", "Finn", "$899,000"]
  expect tab.texts(css(".correction p")) == [
    "You were $2,000 over, as if Finn's bid had counted. It was under the step.",
    "You called $894,000 with Finn, looking for $899,000.",
    "It's $892,000 with Effie, looking for $897,000.",
  ]
  expect tab.is_visible("From $885,000 with Dev, in steps of $5,000")
  expect tab.texts(css(".ruling")) == ["Accepted at $892,000", "Rejected: under the step"]
}

test "a correction strikes out just what was wrong" {
  tab = take_bids()
  call(tab, "880", "Bruce", "890")
  expect tab.texts(css(".correction h3")) == ["You lost the bidder in plain bidding."]
  expect tab.texts(css("del")) == ["Bruce"]
}

const bad_bids = Script {
  opening: at(840_000, :anh, 5_000),
  bursts: [
    [
      says(:anh, :raise(10_000)), says(:bruce, :full_price(840_000)),
      says(:carla, :full_price(842_000)),
    ],
  ],
}

test "each rejected bid is shown with its own reason"
    with Agent = ScriptedAgent { script: bad_bids } {
  reasons: List<Text> = [
    "Rejected: against their own bid",
    "Rejected: no higher than the price",
    "Rejected: under the step",
  ]
  tab = take_bids(pace: "Learner")
  listen(tab)
  expect tab.texts(css(".bubble .rejected")) == reasons
  call(tab, "842", "Carla", "847")
  expect tab.texts(css(".replay .rejected .ruling")) == reasons
  expect tab.is_visible(
    "You were $2,000 over, as if Carla's bid had counted. It was under the step."
  )
  expect board(tab) == ["$840,000", "Anh", "$5,000", "$845,000"]
}

test "holding Enter down doesn't skip the correction" {
  tab = take_bids()
  listen(tab)
  press_keys(tab, "870b880")
  tab.key_down("enter")
  tab.key_repeat("enter")
  tab.key_up("enter")
  expect tab.is_visible("You lost the price in plain bidding.")
}

test "a learner keeps the board and the shouts, and is told which aren't accepted" {
  tab = take_bids(pace: "Learner")
  call(tab, "880", "Carla", "890")
  listen(tab)
  expect shouts(tab) == ["Dev Can we go in fives? The step is now $5,000", "Dev Five more!"]
  expect board(tab) == ["$880,000", "Carla", "$10,000", "$890,000"]
  call(tab, "885", "Dev", "890")
  listen(tab)
  expect shouts(tab) == ["Effie Eight ninety-two!", "Finn Two more! Rejected: under the step"]
}

test "the dots count the calls and the slips" {
  tab = take_bids()
  expect tab.attribute(css(".progress"), "aria-label") == "0 of 4 called, 0 slips"
  call(tab, "880", "Carla", "890")
  call(tab, "885", "Anh", "890")
  tab.click("Carry on")
  expect tab.attribute(css(".progress"), "aria-label") == "2 of 4 called, 1 slip"
  expect tab.count(css(".progress .clean:first-child + .slip + .now")) == 1
}

test "a double click doesn't skip the correction" {
  tab = take_bids()
  tab.resize(1280, 800)
  listen(tab)
  tab.type("I have", "870")
  tab.press("b")
  tab.type("Looking for", "880")
  call_button = tab.bounding_box("Call it")
  tab.double_click("Call it")
  expect tab.is_visible("You lost the price in plain bidding.")
  expect tab.bounding_box("Carry on").overlaps(call_button)
  expect tab.attribute(css(".progress"), "aria-label") == "1 of 4 called, 1 slip"
}
