// The time left for a call. It's by the fields, unless a learner's shouts keep those below the
// window, and then it's on the lawn.
import browser
import ../rules/timing { in_seconds }
import ../session

pub type Place = fields | lawn

var are_fields_below = false

// Anyone else's window goes to the fields as their call falls due.
live is_timing_learner =
  session.current is some(drill) and drill.pace == :learner and drill.clock_start is not none

live shown_at: Place = if @is_timing_learner and @are_fields_below { :lawn } else { :fields }

// Its place by the fields ends where the price's field begins.
task watch_fields {
  run while @is_timing_learner

  loop {
    await next_draw()
    field = document.get_element_by_id("price") else return
    @are_fields_below = field.get_bounding_client_rect().top > F64(Window.size().1)
    await Window.wait_for(["scroll", "resize"])
  }
}

// This goes in each place, and draws the time in just one.
pub view TimeLeft(place: Place) {
  if place == @shown_at and session.tenths_left is some(tenths) {
    <p class="time-left at-{place.name}" role="timer">"{in_seconds(tenths)} left"</p>
  }
}
