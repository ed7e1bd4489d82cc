// Page tests of where the time left is, in windows of every shape.
import test_tabs { BrowserTab, css, role, wait }
import ../agent { Agent }
import ../rules/auction { Script }
import ../rules/pace { Pace }
import ../rules/samples { at, says, stepping_script }
import ../trainee { Frame, ScriptedAgent, is_in_window, listen, press_keys, take_bids }

with test_tabs, Agent = ScriptedAgent { script: stepping_script() }

// The time left and this many shouts are in the window, and it covers none of them, nor the board.
fn expect_in_view(frame: Frame, tab: BrowserTab, shouts: Int) {
  clock = tab.bounding_box(role(:timer))
  expect tab.count(css(".bubble")) == shouts
    and is_in_window(tab, css(".bubble, [role=timer]"), frame)
  expect not tab.bounding_boxes(css(".bubble, .board")).any(box => box.overlaps(clock))
}

test "the time left is in a short window as the call falls due, with a learner's shouts" {
  set_time_limit(120s)
  ((width, height), pace) = (each((844, 340), (683, 312), (740, 300)), each(Pace.all))
  frame = Frame { width, height }
  tab = take_bids(pace: pace.label, is_timed: true, frame: frame, reduces_motion: true)
  listen(tab)
  expect_in_view(frame, tab, if pace == :learner { 2 } else { 0 })
}

fn is_by_the_fields(tab: BrowserTab) -> Bool {
  (clock, field) = (tab.bounding_box(role(:timer)), tab.bounding_box(css("#price")))
  0.0 <= field.y - (clock.y + clock.height) < 8.0
}

test "the time left is by the fields in a window that has room for them" {
  set_time_limit(120s)
  frame = Frame { width: each(1280, 390), height: 800 }
  tab = take_bids(
    pace: each("Learner", "Saturday"),
    is_timed: true,
    frame: frame,
    reduces_motion: true,
  )
  listen(tab)
  expect is_by_the_fields(tab) and is_in_window(tab, role(:timer), frame)
}

test "the time left is in a phone's window, just above the price" {
  set_time_limit(120s)
  (width, height) = each((320, 568), (390, 370))
  tab = take_bids(is_timed: true)
  tab.resize(width, height)
  listen(tab)
  (clock, field) = (tab.bounding_box(role(:timer)), tab.bounding_box(css("#price")))
  expect 0.0 <= clock.y and field.y + field.height <= F64(height)
  expect 0.0 <= field.y - (clock.y + clock.height) < 8.0
  expect field.x < clock.x and clock.x + clock.width <= field.x + field.width
}

// A learner's shouts take the least room in the first burst, and the most in the last.
const short_and_tall = Script {
  opening: at(1_170_000, :finn, 2_500),
  bursts: [
    [says(:anh, :nod)],
    [says(:carla, :request_step(1_000)), says(:dev, :raise(500))],
    [says(:dev, :full_price(1_167_500)), says(:carla, :full_price(1_167_500))],
  ],
}

test "whenever a timed call falls due, the time left is in the window, and stays as it's typed"
    with Agent = ScriptedAgent { script: short_and_tall } {
  set_time_limit(120s)
  (width, height) = each(
    (320, 300),
    (320, 568),
    (390, 370),
    (375, 450),
    (640, 400),
    (740, 300),
    (844, 390),
    (1280, 450),
    (1280, 520),
    (1280, 600),
    (1920, 300),
  )
  (frame, pace) = (Frame { width, height }, each(Pace.learner, :hot))
  tab = take_bids(pace: pace.label, is_timed: true, frame: frame, reduces_motion: true)

  // The calls fall due after the briefing, a clean call, a slip and a break.
  for (shouts, keys, ending) in [
    (1, "1172.5a1175", ["enter"].list()),
    (2, "1173d1174", ["enter", "enter"]),
    (2, "1172.5a", ["escape", "escape"]),
    (2, "1172.5a1173.5", ["enter"]),
  ] {
    listen(tab)
    expect_in_view(frame, tab, if pace == :learner { shouts } else { 0 })
    for key in keys.chars {
      press_keys(tab, "{key}")
      expect is_in_window(tab, role(:timer), frame)
    }

    for key in ending { tab.press(key) }
  }

  expect tab.attribute(css(".progress"), "aria-label") == "3 of 3 called, 1 slip"
}

const tall = Script { ..short_and_tall, bursts: [short_and_tall.bursts[2]] }

test "the time left is in the window as the call falls due, wherever the page was scrolled to"
    with Agent = ScriptedAgent { script: tall } {
  set_time_limit(120s)
  (frame, pace) = (Frame { width: each(320, 740), height: 300 }, each(Pace.learner, :hot))
  tab = take_bids(pace: pace.label, is_timed: true, frame: frame, reduces_motion: true)
  wait(4500ms)
  expect tab.is_disabled("Call it")
  tab.scroll_by(css(".bidder:first-child"), 0.0, each(-1_000.0, 1_000.0))
  listen(tab)
  expect_in_view(frame, tab, if pace == :learner { 2 } else { 0 })
}

test "a learner's time left goes back to the fields when they come into the window" {
  set_time_limit(120s)
  frame = Frame { width: 740, height: 300 }
  tab = take_bids(pace: "Learner", is_timed: true, frame: frame, reduces_motion: true)
  listen(tab)
  expect not is_by_the_fields(tab)
  if each(true, false) {
    tab.scroll_by(css(".address"), 0.0, 1_000.0)
  } else {
    tab.resize(740, 800)
  }

  wait(100ms)
  expect is_by_the_fields(tab)
}
