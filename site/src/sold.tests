import test_tabs { css, role, wait }
import ./agent { Agent }
import ./rules/samples { short_script, stepping_script }
import ./trainee { ScriptedAgent, board, call, call_after, call_with_two_slips, shares, take_bids }

with test_tabs, Agent = ScriptedAgent { script: short_script() }

test "the sale gives the buyer and the score, and opens at the first slip" {
  tab = take_bids()
  call_with_two_slips(tab)
  expect tab.is_visible("Sold to Bruce for $902,000.")
    and tab.texts(css(".buyer .name")) == ["Bruce"]
  expect tab.texts(css(".score"))
    == ["You called 2 of 4 bursts cleanly. You lost the bidder once and the step once."]
  expect tab.texts(css(".outlook"))
    == ["The next auction leans on changes of step and rejected bids."]
  expect tab.texts(role(:tab)) == ["1 clean", "2 slip", "3 slip", "4 clean"]
  expect tab.is_visible("You kept the old step of $10,000. It's now $5,000.")
  tab.click(css("[role=tab]:last-child"))
  expect tab.count(css(".band.selected")) == 1
    and tab.count(css(".band:nth-child(4).selected")) == 1
  expect tab.texts(css(".review h3")) == ["A clean call after crossing a hundred thousand."]
  expect tab.texts(css(".ruling")) == ["Accepted at $897,000", "Accepted at $902,000"]
}

// The chart runs from $800,000 to $1,000,000, so each $2,000 is one percent of its height.
test "the chart rises at each accepted bid, and marks the moments and the slips" {
  tab = take_bids()
  call_with_two_slips(tab)
  expect tab.texts(css(".rule")) == ["$800k", "$900k", "$1.0m"]
  expect tab.attribute(css(".rule", text: "$800k"), "style") == "top: 100%;"
  expect tab.attribute(css(".staircase"), "d")
    == "M0 70.0 H6.3 V65.0 H18.8 V60.0 H43.8 V57.5 H56.3 V54.0 H81.3 V51.5 H93.8 V49.0 H100"
  expect tab.attribute(css(".marker:has(.situation-step_change)"), "style")
    == "--burst: 1; --x: 31.25%; top: 60%;"
  expect tab.attribute(css(".marker:has(.situation-rejection)"), "style")
    == "--burst: 2; --x: 68.75%; top: 54%;"
  expect tab.attribute(css(".marker:has(.situation-crossing)"), "style")
    == "--burst: 3; --x: 93.75%; top: 49%;"
  expect tab.count(css(".band.slip")) == 2
    and tab.count(css(".band:first-child + .slip + .slip")) == 1
}

test "the next auction is at another house, and starts afresh" {
  tab = take_bids()
  call_with_two_slips(tab)
  sold_house = tab.texts(css(".address"))
  tab.click("Call the next auction")
  expect tab.texts(css(".address")) != sold_house
  expect board(tab) == ["$860,000", "Anh", "$10,000", "$870,000"]
}

test "the score counts each kind of loss, and the outlook names the moments that they followed" {
  tab = take_bids()
  call(tab, "870", "Carla", "880")
  tab.click("Carry on")
  call(tab, "885", "Dev", "890")
  call(tab, "892", "Effie", "897")
  call(tab, "802", "Bruce", "807")
  tab.click("Carry on")
  expect tab.texts(css(".lead p")) == [
    "You called 2 of 4 bursts cleanly. You lost the price twice.",
    "The next auction leans on crossing a hundred thousand and plain bidding.",
  ]
}

test "a perfect auction is followed by an even mix" {
  tab = take_bids()
  call(tab, "880", "Carla", "890")
  call(tab, "885", "Dev", "890")
  call(tab, "892", "Effie", "897")
  call(tab, "902", "Bruce", "907")
  wait(2s)
  expect tab.texts(css(".lead p"))
    == ["All 4 of your calls were clean.", "The next auction is an even mix."]
  expect tab.texts(css(".share b")) == List.filled(4, "3 of 12 bursts")
}

test "an auction that's clean but slow isn't followed by an even mix"
    with Agent = ScriptedAgent { script: stepping_script() } {
  tab = take_bids(is_timed: true)
  for i, time in [6s, 1s, 6s, 6s, 6s] { call_after(tab, i + 1, time) }
  wait(2s)
  expect tab.texts(css(".lead p")) == [
    "All 5 of your calls were clean. 4 calls were slow.",
    "The next auction leans on changes of step and plain bidding.",
  ]
  expect tab.texts(css(".finding")) == [
    "No slips in your latest calls.",
    "You hesitate most often after a change of step and in plain bidding.",
  ]
  expect shares(tab) == [4, 2, 2, 4]
}

test "the outlook and the record follow a change of pace at once, and the score stays" {
  tab = take_bids()
  call_with_two_slips(tab)
  tab.click("Hot market")
  expect tab.texts(css(".lead p")) == [
    "You called 2 of 4 bursts cleanly. You lost the bidder once and the step once.",
    "The next auction is an even mix.",
  ]
  expect tab.is_visible("Where you slip at the Hot market pace") and tab.count(css(".rate")) == 0
  tab.click("Saturday")
  expect tab.is_visible("The next auction leans on changes of step and rejected bids.")
  expect tab.count(css(".rate")) == 4
}
