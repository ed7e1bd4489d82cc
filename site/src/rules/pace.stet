// How hard the crowd goes. At a learner's pace, the bids stay up with their rulings, and so does
// the last true position.
import json { Json }

pub table Pace | label: Str   | fewest_shouts: Int | most_shouts: Int | shout_time: Duration {
  learner      | "Learner"    | 1                  | 2                | 1200ms
  saturday     | "Saturday"   | 2                  | 3                | 1800ms
  hot          | "Hot market" | 3                  | 4                | 1s
}

pub Pace is Json
