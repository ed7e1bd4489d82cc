// How far the auction has got, with a dot for each burst. Without prompts, a dot doesn't say how
// its call went.
import ../rules/drill { Drill }
import ../rules/mark { Mark }

pub view Progress(drill: Drill) {
  <div class="progress" role="img" aria-label={summary(drill)}>
    for i in 0..drill.auction.bursts.size {
      mark: read Mark? = if drill.has_prompts { drill.marks.get(i) } else { none }
      <i
        class.done={not drill.has_prompts and i < drill.marks.size}
        class.clean={mark?.is_slip() == false}
        class.slow={mark?.is_slow() == true}
        class.slip={mark?.is_slip() == true}
        class.now={i == drill.marks.size and drill.is_in_burst()}
      ></i>
    }
  </div>
}

fn summary(drill: Drill) -> Text {
  called = "{drill.marks.size} of {drill.auction.bursts.size} called"
  if not drill.has_prompts { return called }
  "{called}, {drill.slips().with_noun("slip", "slips")}"
    + if drill.slow_calls() > 0 { ", {drill.slow_calls()} slow" } else { "" }
}
