// The line above the fields, which gives the verdict on a call or says whose turn it is.
import ../labels { heard_twice, time_ran_out, time_words }
import ../rules/amounts { in_figures }
import ../rules/drill { Drill }
import ../rules/mark { Mark }

data Status {
  words: Text,
  time: Text? = none,
  note: Text? = none,
  looks_clean: Bool = false,
  looks_slow: Bool = false,
}

// All that's said after a call. With prompts it was a clean one, since a slip gets a correction in
// place of this line. Without them, nothing here gives away how it went.
fn verdict(mark: Mark, has_prompts: Bool) -> Status {
  note: Text? = if mark.was_heard_twice { heard_twice } else { none }
  if not has_prompts {
    time: Text? = if mark.ran_out_of_time() { time_ran_out } else { none }
    return Status { words: "Called.", time, note }
  }

  truth = mark.burst.end
  Status {
    words: "Clean call. {in_figures(truth.price)} with {truth.holder.label}.",
    time: time_words(mark),
    note,
    looks_clean: true,
    looks_slow: mark.is_slow(),
  }
}

pub view StatusLine(drill: Drill) {
  live status = match drill.just_marked() {
    some(mark) => verdict(mark, drill.has_prompts)
    none if drill.stage is :calling => Status { words: "Your call. Where does it stand?" }
    none => Status { words: "Eyes on the crowd…" }
  }

  <p class="prompt" class.clean={@status.looks_clean} role="status">
    <span>{@status.words}</span>
    if @status.time is some(time) {
      " "<span class="time" class.slow={@status.looks_slow}>{time}</span>
    }
    if @status.note is some(note) { " "<span class="unrecorded">{note}</span> }
  </p>
}
