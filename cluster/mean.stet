// How the means toward a third group are combined when two groups merge.

part of pairmap

// The stored pairs between two groups. Some may be missing, so member counts can't say how many
// there are. The count is a float since it's only used as a weight.
data Tally { count: F64, sum: F64 }

// It leaves out two groups with just one stored pair between them, as they all are at first.
type Tallies<K: Key + Ordered + Copy + Owned> { by_pair: Map<(K, K), Tally> }

fn Tallies.remove(edit self, a: K, b: K, mean: F64) -> Tally {
  @by_pair.swap_remove(in_order(a, b)) else Tally { count: 1.0, sum: mean }
}

fn Tallies.add(edit self, a: K, b: K, tally: Tally) {
  if tally.count > 1.0 { @by_pair[in_order(a, b)] = tally }
}

fn in_order<K: Ordered + Copy>(a: K, b: K) -> (K, K) {
  if a < b { (a, b) } else { (b, a) }
}

// A failure leaves the merge half done, so this is only for a run's own copy of the map.
fn merge_means<K: Key + Ordered + Copy + Owned>(
  edit map: PairMap<K, F64>,
  kept: K,
  retired: K,
  edit tallies: Tallies<K>,
) fails Refusal {
  claim if succeeds and kept != retired { map.is_merge_of(old map, kept, retired, :mean) }

  partners = map.take_partners(kept, retired)
  spec without = map
  for third, moving in partners {
    invariant map.is_partly_merged(without, kept, partners, _rest, :mean)

    prove identical(map.get(kept, third), without.get(kept, third))
    proof stored_value_has_no_nan(map, kept, third)
    var mean = moving, tally = tallies.remove(retired, third, moving)
    if map.get(kept, third) is some(current) {
      (mean, tally) = pooled(current, tallies.remove(kept, third, current), mean, tally)
    }

    map.set(kept, third, mean)
    prove Linkage.mean.combines(without.get(kept, third), moving, map.get(kept, third))
    tallies.add(kept, third, tally)
  }
}

// Returns the mean and the tally of two sets of values together. The mean of both infinities is
// NaN.
fn pooled(a: F64, a_tally: Tally, b: F64, b_tally: Tally) -> (F64, Tally) {
  claim if a == a and b == b and result.0 == result.0 { a <= result.0 <= b or b <= result.0 <= a }

  tally = Tally { count: a_tally.count + b_tally.count, sum: a_tally.sum + b_tally.sum }

  // Dividing the sum keeps equal means of whole numbers tied. Weights are for a sum that overflows.
  mean = if tally.sum.is_finite() {
    tally.sum / tally.count
  } else {
    a * (a_tally.count / tally.count) + b * (b_tally.count / tally.count)
  }

  // Rounding could take it outside the values: (0.1 + 0.1 + 0.1) / 3 is above 0.1.
  (mean.clamp(min(a, b), max(a, b)), tally)
}
