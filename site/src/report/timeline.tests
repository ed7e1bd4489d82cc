import test_tabs { css }
import ../agent { Agent }
import ../rules/auction { Script }
import ../rules/samples { at, says }
import ../trainee { ScriptedAgent, listen, take_bids }

// Each pair of bursts has a moment at the end of the first and the start of the second, at the same
// price, which is as close as two icons can come. They're all at the chart's foot, by the tabs.
fn crowded_script() -> Script {
  var script = Script { opening: at(800_000, :anh, 100), bursts: [] }
  for _ in 0..6 {
    script.bursts.push([says(:bruce, :nod), says(:carla, :nod), says(:dev, :nod), says(:dev, :nod)])
    script.bursts.push([says(:dev, :nod), says(:effie, :nod), says(:finn, :nod), says(:anh, :nod)])
  }

  script
}

test "none of the chart's icons overlap on a phone, upright or on its side"
    with test_tabs, Agent = ScriptedAgent { script: crowded_script() } {
  set_time_limit(120s)
  tab = take_bids(pace: "Hot market")
  for _ in 0..12 {
    listen(tab)
    tab.click("I've lost it")
    tab.press("enter")
  }

  for (width, height) in [(320, 568), (390, 800), (667, 375), (844, 340)] {
    tab.resize(width, height)
    boxes = tab.bounding_boxes(css(".marker .situation-icon, .burst svg"))
    expect boxes.size == 24 and boxes.all(box => box.width >= 14.0)
    for i, box in boxes { expect not boxes[..i].any(other => other.overlaps(box)) }
  }
}
