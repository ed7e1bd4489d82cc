import test_tabs { open_tab, wait }
import ./agent { Agent }
import ./rules/samples { short_script }
import ./trainee { ScriptedAgent, listen, shouts, take_bids }

pub data FakeVoices { exists: Bool = true, never_stops: Bool = false }

pub FakeVoices is Voices {
  fn is_available(self) -> Bool { @exists }
  fn say(self, _words: Text, _pitch: F64, _rate: F64) {}
  fn is_speaking(self) -> Bool { @never_stops }
  fn hush(self) {}
}

with test_tabs, Agent = ScriptedAgent { script: short_script() }

test "the crowd is silent until voices are turned on" with Voices = FakeVoices {} {
  tab = take_bids()
  listen(tab)
  expect Voices.say.calls.is_empty()
  tab.click("Voices")
  tab.click("Pause")
  tab.click("Resume")
  listen(tab)
  expect Voices.say.calls.map(call => call.args.words) == ["Yes!", "Another ten!"]
  expect Voices.say.calls.map(call => call.args.pitch) == [0.5, 1.15]
}

test "the crowd talks faster in a hot market" with Voices = FakeVoices {} {
  (pace, rate) = each(("Learner", 1.1), ("Saturday", 1.1), ("Hot market", 1.4))
  tab = take_bids(pace: pace)
  tab.click("Voices")
  listen(tab)
  expect Voices.say.calls.map(call => call.args.rate) == [rate, rate]
}

test "a slow voice holds its shout up, but not for ever"
    with Voices = FakeVoices { never_stops: true } {
  tab = take_bids()
  tab.click("Voices")
  wait(4s)
  expect shouts(tab) == ["Bruce Yes!"]
  listen(tab)
}

test "voices can be turned off again" with Voices = FakeVoices {} {
  tab = take_bids()
  tab.click("Voices")
  wait(1100ms)
  tab.click("Voices")
  listen(tab)
  expect Voices.say.calls.map(call => call.args.words) == ["Yes!"]
}

test "a voice is cut off by a pause, by leaving and by turning the voices off"
    with Voices = FakeVoices {} {
  tab = take_bids()
  tab.click("Voices")
  wait(1100ms)
  hushes = Voices.hush.calls.size
  tab.click(each("Pause", "Leave", "Voices"))
  expect Voices.hush.calls.size == hushes + 1
}

test "a browser that can't speak isn't offered voices" with Voices = FakeVoices { exists: false } {
  expect not open_tab("/").is_visible("Voices")
}
