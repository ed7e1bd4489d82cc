import ./rules/mix { mix_for }
import ./rules/record { Record }

fn listed_at(pace: Pace) -> Script { RandomAgent {}.list_auction(mix_for(Record {}), pace) }

test "no two auctions running are the same" { expect listed_at(:saturday) != listed_at(:saturday) }

test "a faster pace has more shouts to a burst" {
  (pace, sizes) = each((Pace.learner, [1, 2]), (Pace.saturday, [2, 3]), (Pace.hot, [3, 4]))
  bursts = List.filled_by(5, _ => listed_at(pace)).flat_map(script => script.bursts)
  expect bursts.map(it => it.size).min() == sizes[0] and bursts.map(it => it.size).max() == sizes[1]
}
