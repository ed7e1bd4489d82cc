import test_tabs { BrowserTab, css }
import ../agent { Agent }
import ../rules/samples { stepping_script }
import ../trainee { ScriptedAgent, call, rates, shares, take_bids }

with test_tabs, Agent = ScriptedAgent { script: stepping_script() }

// The heading of a correction or a review, and the sentence under it.
fn verdict(tab: BrowserTab) -> List<Text> { tab.texts(css("#verdict h3, #verdict h3 + p")) }

test "going back to the old step is put down to the change of step, bursts later" {
  tab = take_bids()
  call(tab, "845", "Bruce", "847")
  expect tab.is_visible("Clean call. $845,000 with Bruce.")
  for (price, holder, ask) in [("847", "Dev", "852"), ("851", "Anh", "856")] {
    call(tab, price, holder, ask)
    expect verdict(tab) == [
      "You lost the step after a change of step.",
      "You went back to the old step of $5,000. It's now $2,000.",
    ]
    expect tab.count(css("#verdict .situation-step_change")) == 1
    tab.click("Carry on")
  }

  tab.click("Leave")
  expect rates(tab) == ["Change of step: 67% 2 slips in 3 calls"] and shares(tab) == [6, 2, 2, 2]
}
