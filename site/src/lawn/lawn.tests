import test_tabs { css, open_tab }
import ../agent { Agent }
import ../rules/auction { Script, Situation }
import ../rules/bidding { Bidder }
import ../rules/pace { Pace }
import ../rules/samples { at, says }
import ../trainee { call, listen, take_bids }

// Each bidder in turn makes the longest shouts that the crowd has, which are rejected after the
// first.
data WordyAgent {}

WordyAgent is Agent {
  fn list_auction(self, _mix: List<Situation>, _pace: Pace) -> Script {
    bursts = Bidder.all.map(bidder => List.filled(2, says(bidder, :full_price(1_177_500))))
    Script { opening: at(1_170_000, :finn, 2_500), bursts }
  }
}

test "the longest shouts fit on a phone's lawn" with test_tabs, Agent = WordyAgent {} {
  set_time_limit(120s)
  tab = take_bids(pace: "Learner")
  tab.resize(360, 740)
  tab.set_reduced_motion(true)  // A bubble is smaller while it pops up.
  for _ in Bidder.all {
    listen(tab)
    lawn = tab.bounding_box(css(".lawn"))
    bubbles = tab.bounding_boxes(css(".bubble"))
    expect bubbles.size == 2
    for bubble in bubbles {
      expect bubble.x >= lawn.x and bubble.x + bubble.width <= lawn.x + lawn.width
      expect bubble.y >= lawn.y
    }

    expect not tab.overflows_horizontally(css("html"))
    call(tab, "1177.5", "Anh", "1180")
  }
}

test "each bubble is over whoever shouted it" with test_tabs {
  set_time_limit(120s)
  tab = open_tab("/")
  tab.resize(1280, 800)
  tab.set_reduced_motion(true)
  bubbles = tab.bounding_boxes(css(".bubble"))
  for i, name in ["anh", "carla", "effie"] {
    figure = tab.bounding_box(css(".figure.{name}"))
    expect figure.x < bubbles[i].x + bubbles[i].width / 2.0 < figure.x + figure.width
  }
}
