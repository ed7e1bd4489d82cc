import test_tabs { BrowserTab, css, wait }
import ./trainee { Break, SampleAgent, board, interrupt, shouts, take_bids }

with test_tabs, Agent = SampleAgent {}

// Each bubble that stays up long enough to be seen, until the call is due.
fn watch(tab: BrowserTab) -> List<Text> {
  var seen = List<Text>()
  while tab.is_disabled("Call it") {
    showing = shouts(tab)
    wait(400ms)
    if shouts(tab) == showing and showing is [bubble] and seen.last() != bubble {
      seen.push(bubble)
    }
  }

  seen
}

// The burst's two shouts come at 1 s and 2.4 s, and its call is due at 3.6 s.
test "wherever breaks fall, the whole burst is heard before its call, which is recorded once" {
  set_time_limit(120s)
  (kind, first_at) = (each(Break.all), each(0ms, 1s, 2390ms, 2400ms, 3590ms, 4s))
  tab = take_bids(pace: "Hot market")
  trainee.call(tab, "870", "Bruce", "880")
  tab.click("Carry on")
  for time in [first_at, 4s - first_at] {
    wait(time)
    interrupt(tab, kind)
    expect shouts(tab) == [] and board(tab) == ["$880,000", "Carla", "$10,000", "$890,000"]
    tab.click("Resume")
  }

  expect watch(tab) == ["Dev Can we go in fives?", "Dev Five more!"]
  trainee.call(tab, "885", "Dev", "890")
  tab.click("Leave")
  expect tab.texts(css(".rate")) == ["0% 0 slips in 1 call", "100% 1 slip in 1 call"]
}
