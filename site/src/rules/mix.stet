// Decides how many bursts of each situation the next auction has.
import ./auction { Situation }
import ./record { Record }

pub const burst_count = 12

// Every situation keeps coming up, or the record could never show that it had got worse.
const least_of_each = 2

// The situation of each burst, in no particular order.
pub fn mix_for(record: Record) -> List<Situation> {
  claim result.size == 12
  claim every situation: Situation { result.count(it => it == situation) >= 2 }

  // Slipping more often in a situation never earns less practice in it.
  claim every worse: Situation {
    every better: Situation {
      if record.tally(worse).percent() > record.tally(better).percent() {
        result.count(it => it == worse) >= result.count(it => it == better)
      }
    }
  }

  rates: [Percent; 4] = [
    record.tally(:step_change).percent(),
    record.tally(:rejection).percent(),
    record.tally(:crossing).percent(),
    record.tally(:plain).percent(),
  ]
  shares = share_out(rates)
  mix = List.filled(shares[0], Situation.step_change)
    + List.filled(shares[1], Situation.rejection)
    + List.filled(shares[2], Situation.crossing)
    + List.filled(shares[3], Situation.plain)

  // The rates and the shares are both in the order in which the situations are declared.
  prove every situation: Situation { rates[Int(situation)] == record.tally(situation).percent() }
  prove every situation: Situation { shares[Int(situation)] == mix.count(it => it == situation) }
  mix
}

type Percent = Int where 0 <= it <= 100

// Deals the spare bursts one at a time, each to the situation that has the highest rate of slips
// for the spares that it would then hold. Adding one to each rate gives an even mix to a trainee
// who has no slips.
fn share_out(rates: [Percent; 4]) -> [Int; 4] {
  claim result[0] + result[1] + result[2] + result[3] == 12
  claim every i in 0..4 { result[i] >= 2 }

  claim every i in 0..4 {
    every j in 0..4 {
      if rates[i] > rates[j] { result[i] >= result[j] }
    }
  }

  var spares = [0; 4]
  for _ in 0..burst_count - 4 * least_of_each {
    var neediest = 0
    for i in 1..4 {
      if (rates[i] + 1) * (spares[neediest] + 1) > (rates[neediest] + 1) * (spares[i] + 1) {
        neediest = i
      }
    }

    spares[neediest] += 1
  }

  for edit share in spares { share += least_of_each }
  spares
}
