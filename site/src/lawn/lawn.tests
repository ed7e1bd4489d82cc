import test_tabs { BrowserTab, css, open_tab, wait }
import ../agent { Agent }
import ../rules/auction { Script }
import ../rules/bidding { Bidder }
import ../rules/samples { at, says, short_script }
import ../trainee { Frame, ScriptedAgent, call, is_in_window, listen, shouts, take_bids }

// Each bidder in turn makes the longest shouts that the crowd has, which are rejected after the
// first.
fn wordy_script() -> Script {
  bursts = Bidder.all.map(bidder => List.filled(2, says(bidder, :full_price(1_177_500))))
  Script { opening: at(1_170_000, :finn, 2_500), bursts }
}

test "the longest shouts fit on a phone's lawn"
    with test_tabs, Agent = ScriptedAgent { script: wordy_script() } {
  set_time_limit(120s)
  tab = take_bids(pace: "Learner", frame: Frame { width: 360, height: 740 }, reduces_motion: true)
  for _ in Bidder.all {
    listen(tab)
    lawn = tab.bounding_box(css(".lawn"))
    bubbles = tab.bounding_boxes(css(".bubble"))
    expect bubbles.size == 2
    for bubble in bubbles {
      expect bubble.x >= lawn.x and bubble.x + bubble.width <= lawn.x + lawn.width
      expect bubble.y >= lawn.y
    }

    expect not tab.overflows_horizontally(css("html"))
    call(tab, "1177.5", "Anh", "1180")
  }
}

test "each bubble is over whoever shouted it" with test_tabs {
  set_time_limit(120s)
  tab = open_tab("/")
  tab.resize(1280, 800)
  tab.set_reduced_motion(true)
  bubbles = tab.bounding_boxes(css(".bubble"))
  for i, name in ["anh", "carla", "effie"] {
    figure = tab.bounding_box(css(".figure.{name}"))
    expect figure.x < bubbles[i].x + bubbles[i].width / 2.0 < figure.x + figure.width
  }
}

// Dev's first bid is accepted, and the other two are rejected, from the very same position.
const repeated_bids = Script {
  opening: at(840_000, :anh, 5_000),
  bursts: [List.filled(3, says(:dev, :full_price(850_000)))],
}

// A bubble only pops up if it's a new element, and a test doesn't see animations. So this holds the
// pointer down on each bubble, which leaves it :active until another takes its place.
test "words that are shouted again come up in a new bubble"
    with test_tabs, Agent = ScriptedAgent { script: repeated_bids } {
  set_time_limit(120s)
  (pace, shout_time) = each(("Saturday", 2040ms), ("Hot market", 1240ms))
  tab = take_bids(pace: pace)
  tab.resize(1280, 800)
  wait(1300ms)
  for _ in 0..2 {
    tab.hover(css(".bubble"))
    tab.pointer_down()

    // Chromium would make the next bubble :active too, if it came up under the pointer.
    tab.point_at(css(".address"), 5.0, 5.0)
    wait(shout_time / 2)
    expect shouts(tab) == ["Dev Eight fifty!"] and tab.count(css(".bubble:active")) == 1
    wait(shout_time / 2)
    expect shouts(tab) == ["Dev Eight fifty!"] and tab.count(css(".bubble:active")) == 0
    tab.pointer_up()
  }
}

test "a shout is in the window of a phone that's on its side"
    with test_tabs, Agent = ScriptedAgent { script: short_script() } {
  set_time_limit(120s)
  tab = take_bids(pace: "Learner", frame: Frame { width: 844, height: 340 })
  wait(1500ms)
  expect shouts(tab) == ["Bruce Yes!"] and tab.bounding_box(css(".bubble")).y >= 0.0
}

// The board is checked only when it's up after a slip, as it then has to be read with the shouts.
fn expect_burst_in_window(tab: BrowserTab, frame: Frame, has_slipped: Bool = false) {
  var looks = 0
  while tab.is_disabled("Call it") {
    if not shouts(tab).is_empty() {
      looks += 1
      expect is_in_window(tab, css(".bubble"), frame)
      if has_slipped { expect is_in_window(tab, css(".board"), frame) }
    }

    wait(700ms)
  }

  expect looks >= 3

  // A learner reads their call from the bubbles, and anyone else needs only the fields.
  expect is_in_window(
    tab,
    css(if shouts(tab).is_empty() { "form input" } else { ".bubble" }),
    frame,
  )
}

// These are a phone on its side, one with its keyboard up, a small phone, and a laptop at 200%.
test "however a burst begins, its shouts are in the window"
    with test_tabs, Agent = ScriptedAgent { script: short_script() } {
  set_time_limit(120s)
  (width, height) = each((844, 340), (390, 370), (375, 553), (640, 400))
  frame = Frame { width, height }
  tab = take_bids(pace: each("Learner", "Hot market"), frame: frame)
  expect_burst_in_window(tab, frame)
  call(tab, "880", "Carla", "890")
  expect_burst_in_window(tab, frame)
  call(tab, "885", "Anh", "890")
  tab.click("Carry on")
  expect_burst_in_window(tab, frame, has_slipped: true)
  tab.press("escape")
  tab.click("Resume")
  expect_burst_in_window(tab, frame, has_slipped: true)
}

test "without prompts, the board is in the window from a slip until the next burst's last shout"
    with test_tabs, Agent = ScriptedAgent { script: short_script() } {
  set_time_limit(120s)
  (width, height) = each((844, 340), (390, 370), (375, 553), (640, 400), (320, 300))
  frame = Frame { width, height }
  tab = take_bids(pace: "Hot market", wants_no_prompts: true, frame: frame)
  call(tab, "880", "Anh", "890")
  expect is_in_window(tab, css(".board"), frame) and is_in_window(tab, css(".prompt"), frame)
  expect_burst_in_window(tab, frame, has_slipped: true)
}

test "a first shout is in the window, though it takes the focus back to the price"
    with test_tabs, Agent = ScriptedAgent { script: short_script() } {
  set_time_limit(120s)
  (tab, frame) = (take_bids(), Frame { width: 844, height: 340 })
  tab.resize(frame.width, frame.height)
  tab.click("Looking for")
  wait(1s)
  expect shouts(tab) == ["Bruce Yes!"] and tab.is_focused("I have")
  expect is_in_window(tab, css(".bubble"), frame)
}
