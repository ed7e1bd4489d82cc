// Decides how many bursts of each situation the next auction has.
import ./auction { Situation }
import ./record { Record }

pub const burst_count = 12

// Every situation keeps coming up, or the record could never show that it had got worse.
const least_of_each = 2

// The claims go by these two, which the code doesn't share.
spec fn trouble(record: Record, situation: Situation) -> Int { record.tally(situation).trouble() }
spec fn bursts(mix: [Situation], situation: Situation) -> Int { mix.count(it => it == situation) }

// The situation of each burst, in no particular order.
pub fn mix_for(record: Record) -> List<Situation> {
  claim result.size == 12
  claim every situation: Situation { result.count(it => it == situation) >= 2 }

  // Having more trouble in a situation never earns less practice in it.
  claim every worse: Situation {
    every better: Situation {
      if record.tally(worse).trouble() > record.tally(better).trouble() {
        result.count(it => it == worse) >= result.count(it => it == better)
      }
    }
  }

  // The four spare bursts go in proportion to the troubles, each plus one. No situation holds a
  // spare that another has a better right to, which settles the mix, apart from ties.
  claim every holder: Situation {
    every other: Situation {
      (trouble(record, other) + 1) * (bursts(result, holder) - 2)
        <= (trouble(record, holder) + 1) * (bursts(result, other) - 1)
    }
  }

  troubles: [Percent; 4] = [
    record.tally(:step_change).trouble(),
    record.tally(:rejection).trouble(),
    record.tally(:crossing).trouble(),
    record.tally(:plain).trouble(),
  ]
  shares = share_out(troubles)
  mix = List.filled(shares[0], Situation.step_change)
    + List.filled(shares[1], Situation.rejection)
    + List.filled(shares[2], Situation.crossing)
    + List.filled(shares[3], Situation.plain)

  // The troubles and the shares are both in the order in which the situations are declared.
  prove every situation: Situation {
    troubles[Int(situation)] == record.tally(situation).trouble()
  }

  prove every situation: Situation { shares[Int(situation)] == mix.count(it => it == situation) }
  mix
}

pub fn bursts_of(mix: [Situation], situation: Situation) -> Int { mix.count(it => it == situation) }

// The situations that get more than an even share. The mix is even just when there are none.
pub fn favored_in(mix: [Situation]) -> List<Situation> {
  claim every situation: Situation { result.has(situation) == (bursts(mix, situation) > 3) }
  claim if mix.size == 12 {
    result.is_empty() == every situation: Situation { bursts(mix, situation) == 3 }
  }

  proof counts_add_up(mix)
  Situation.all.filter(situation => bursts_of(mix, situation) > burst_count / Situation.all.size)
}

// A weak spot isn't passed over. The worst gets more bursts than any other where the trainee has
// well under half the trouble. If it's the only one, it gets half the auction.
pub proof fn worst_spot_is_drilled(record: Record, worst: Situation, other: Situation) {
  require every situation: Situation { trouble(record, situation) <= trouble(record, worst) }

  spec mix = mix_for(record)
  claim if trouble(record, worst) > 2 * trouble(record, other) + 1 {
    bursts(mix, worst) > bursts(mix, other)
  }

  claim if trouble(record, worst) >= 5
      and every it: Situation { it == worst or trouble(record, it) == 0 } {
    bursts(mix, worst) == 6
  }

  counts_add_up(mix)
  prove every it: Situation {
    keeps_up(trouble(record, worst), bursts(mix, worst), trouble(record, it), bursts(mix, it))
  } by {
    proportion_keeps_up(
      trouble(record, worst),
      bursts(mix, worst),
      trouble(record, it),
      bursts(mix, it),
    )
  }
}

// Nor is one made up.
pub proof fn even_record_gets_even_mix(record: Record, situation: Situation) {
  require every other: Situation { trouble(record, other) == trouble(record, situation) }

  claim bursts(mix_for(record), situation) == 3

  spec mix = mix_for(record)
  counts_add_up(mix)
  prove every a: Situation {
    every b: Situation { bursts(mix, b) <= bursts(mix, a) + 1 }
  } by {
    proportion_keeps_up(trouble(record, a), bursts(mix, a), trouble(record, b), bursts(mix, b))
  }
}

// What sharing in proportion means for the bursts of a higher trouble and a lower one. It's here
// with no products in it, which is the form that the proofs above need.
spec fn keeps_up(high: Int, high_bursts: Int, low: Int, low_bursts: Int) -> Bool {
  low_bursts <= high_bursts + 1
    and (high <= 2 * low + 1 or high_bursts == 2 or low_bursts < high_bursts)
    and (high < 5 or low > 0 or high_bursts > 6 or low_bursts == 2)
}

proof fn proportion_keeps_up(high: Int, high_bursts: Int, low: Int, low_bursts: Int) {
  require 0 <= low <= high and high_bursts >= 2 and low_bursts >= 2
  require (high + 1) * (low_bursts - 2) <= (low + 1) * (high_bursts - 1)

  claim keeps_up(high, high_bursts, low, low_bursts)
}

proof fn counts_add_up(mix: [Situation]) {
  claim bursts(mix, :step_change)
      + bursts(mix, :rejection)
      + bursts(mix, :crossing)
      + bursts(mix, :plain)
    == mix.size
}

type Percent = Int where 0 <= it <= 100

// Deals the spare bursts one at a time, each to the situation that has the most trouble for the
// spares that it would then hold. Adding one to each gives an even mix to a trainee who has none.
fn share_out(troubles: [Percent; 4]) -> [Int; 4] {
  claim result[0] + result[1] + result[2] + result[3] == 12
  claim every i in 0..4 { result[i] >= 2 }

  claim every i in 0..4 {
    every j in 0..4 {
      if troubles[i] > troubles[j] { result[i] >= result[j] }
    }
  }

  claim every i in 0..4 {
    every j in 0..4 {
      (troubles[j] + 1) * (result[i] - 2) <= (troubles[i] + 1) * (result[j] - 1)
    }
  }

  var spares = [0; 4]
  for dealt in 0..burst_count - 4 * least_of_each {
    invariant spares[0] + spares[1] + spares[2] + spares[3] == dealt
    invariant every i in 0..4 {
      every j in 0..4 {
        (troubles[j] + 1) * spares[i] <= (troubles[i] + 1) * (spares[j] + 1)
      }
    }

    var neediest = 0
    for i in 1..4 {
      invariant every j in 0..i {
        (troubles[j] + 1) * (spares[neediest] + 1) <= (troubles[neediest] + 1) * (spares[j] + 1)
      }

      if (troubles[i] + 1) * (spares[neediest] + 1) > (troubles[neediest] + 1) * (spares[i] + 1) {
        neediest = i
      }
    }

    spares[neediest] += 1
  }

  for edit share in spares { share += least_of_each }
  spares
}
