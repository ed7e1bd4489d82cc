// How far the auction has got, with a pip for each burst.
import ../rules/drill { Drill, Mark }

pub view Progress(drill: Drill) {
  live total = drill.auction.bursts.size
  live summary = "{drill.marks.size} of {@total} called, {drill.slips().with_noun("slip", "slips")}"
    + if drill.slow_calls() > 0 { ", {drill.slow_calls()} slow" } else { "" }

  <div class="progress" role="img" aria-label={@summary}>
    for i in 0..@total {
      mark: read Mark? = drill.marks.get(i)
      <i
        class.clean={mark?.is_slip() == false}
        class.slow={mark?.is_slow() == true}
        class.slip={mark?.is_slip() == true}
        class.now={i == drill.marks.size and drill.is_in_burst()}
      ></i>
    }
  </div>
}
