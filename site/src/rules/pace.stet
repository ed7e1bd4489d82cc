// How hard the crowd goes. At a learner's pace, the bids stay up with their rulings, and so does
// the last true position.
import json { Json }

pub table Pace | label: Str   | fewest_shouts: Int | most_shouts: Int | shout_time: Duration {
  learner      | "Learner"    | 1                  | 2                | 1800ms
  saturday     | "Saturday"   | 2                  | 3                | 1900ms
  hot          | "Hot market" | 3                  | 4                | 1200ms
}

pub Pace is Json
