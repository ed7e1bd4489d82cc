// How a call stands on the clock. Its time is in whole tenths of a second, so the time that's shown
// is the very one that's judged.
import ./pace { Pace }

pub type Tenths = Int where it >= 0

pub const tenth = 100ms

pub table slow_from(pace: Pace) -> Tenths {
  :learner  => 100
  :saturday => 50
  :hot      => 40
}

pub table limit(pace: Pace) -> Tenths {
  :learner  => 200
  :saturday => 100
  :hot      => 80
}

pub data Timing { pace: Pace, elapsed: Duration } where elapsed >= 0s

// A timer can be late, and the call's time is then the limit all the same.
pub fn Timing.tenths(self) -> Tenths {
  claim if @has_run_out() {
    result == limit(@pace)
  } else {
    result * 100ms <= @elapsed < (result + 1) * 100ms
  }

  min(@elapsed / tenth, limit(@pace))
}

pub fn Timing.tenths_left(self) -> Tenths {
  claim (result == 0) == @has_run_out()

  limit(@pace) - @tenths()
}

// Whether a clean call that took this long is slow.
pub fn Timing.is_long(self) -> Bool {
  claim result
    == (@elapsed >= match @pace {
      :learner => 10s
      :saturday => 5s
      :hot => 4s
    })

  @tenths() >= slow_from(@pace)
}

pub fn Timing.has_run_out(self) -> Bool {
  claim result
    == (@elapsed >= match @pace {
      :learner => 20s
      :saturday => 10s
      :hot => 8s
    })

  @elapsed / tenth >= limit(@pace)
}

pub fn in_seconds(tenths: Tenths) -> Text { "{tenths / 10}.{tenths % 10} s" }
