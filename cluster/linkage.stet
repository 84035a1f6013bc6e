// The calls that cluster a map, one for each way to give the value between two groups.
//
// Each key of the map, and each of `further_keys`, starts as a group of one. A run keeps merging
// the lowest pair, and the group with more members keeps its key, or else the smaller key is kept.
// It stops when the lowest pair is above `limit`, when there are no more than `group_count` groups,
// or when no pair is left. The map then holds the values between the final groups.
//
// The ready linkages don't use `merge`, which visits the partners of both keys. They only move the
// retired key's pairs, and since that group at least doubles, no pair moves many times.

part of pairmap

// Clusters the keys. The value between two groups is the lowest that's stored between their
// members.
pub fn PairMap.cluster_by_nearest(
  edit self,
  limit: V? = none,
  group_count: Int? = none,
  further_keys: [K] = [],
) -> ignorable Clustering<K, V> fails Refusal {
  claim fails == is_nan_limit(limit)
  claim if is_nan_limit(limit) { fails :unordered_value }
  claim if fails { identical(self, old self) }
  claim if succeeds {
    result.is_run(old self, self, limit, group_count, further_keys)
  }

  claim if succeeds { @links_groups(old self, result.history, :nearest) }

  @cluster_by_extreme(:lowest, limit, group_count, further_keys)
}

// Clusters the keys. The value between two groups is the highest that's stored between their
// members.
pub fn PairMap.cluster_by_farthest(
  edit self,
  limit: V? = none,
  group_count: Int? = none,
  further_keys: [K] = [],
) -> ignorable Clustering<K, V> fails Refusal {
  claim fails == is_nan_limit(limit)
  claim if is_nan_limit(limit) { fails :unordered_value }
  claim if fails { identical(self, old self) }
  claim if succeeds {
    result.is_run(old self, self, limit, group_count, further_keys)
  }

  claim if succeeds { @links_groups(old self, result.history, :farthest) }

  @cluster_by_extreme(:highest, limit, group_count, further_keys)
}

// Clusters the keys. The value between two groups is the mean of those that are stored between
// their members, and a mean over both infinities is refused. This isn't a method, since a method
// can't be for just one type of value.
pub fn cluster_by_mean<K: Key + Ordered + Copy + Owned>(
  edit map: PairMap<K, F64>,
  limit: F64? = none,
  group_count: Int? = none,
  further_keys: [K] = [],
) -> ignorable Clustering<K, F64> fails Refusal {
  claim if is_nan_limit(limit) { fails :unordered_value }
  claim if fails { identical(map, old map) }
  claim if succeeds {
    result.is_run(old map, map, limit, group_count, further_keys)
  }

  claim if succeeds { map.links_groups(old map, result.history, :mean) }

  var run = Run.new(map, limit, group_count, further_keys), tallies = Tallies<K> { by_pair: Map() }
  proof linked_at_first(map, run.history, :mean)
  while run.next_merge() is some(merge) {
    // The run still describes the map and the options that it began with.
    invariant run.began_with(map, limit, group_count, further_keys) and run.is_sound()

    // The values are right before every merge, and not just at the end.
    invariant run.map.links_groups(map, run.history, :mean)
    decreases run.keys.size - run.history.size

    spec before = run.map
    merge_means(edit run.map, merge.kept, merge.retired, edit tallies)
    proof after_linkage_merge(map, run, merge, before, :mean)
    run.record(merge)
  }

  run.finish(edit map)
}

// What a linkage's rule is told beyond what a merge's is. The member counts are from before the
// merge.
pub data Merging<V> { between: V, kept_count: Size, retired_count: Size, third_count: Size }

// Clusters the keys, and calls the rule for each merge as `merge` would. If the rule fails or
// returns a NaN, the run fails and changes nothing.
pub fn PairMap.cluster_by_rule<K: Key + Ordered + Copy + Owned, V: Ordered + Copy + Owned, E>(
  edit self,
  rule: fn(K, Sides<V>, Merging<V>) -> V? fails E,
  limit: V? = none,
  group_count: Int? = none,
  further_keys: [K] = [],
) -> ignorable Clustering<K, V> fails Refusal | E {
  claim if is_nan_limit(limit) { fails :unordered_value }
  claim if fails { identical(self, old self) }
  claim if succeeds {
    result.is_run(old self, self, limit, group_count, further_keys)
  }

  var run = Run.new(self, limit, group_count, further_keys)
  while run.next_merge() is some(merge) {
    invariant run.began_with(self, limit, group_count, further_keys) and run.is_sound()
    decreases run.keys.size - run.history.size

    spec before = run.map
    run.map.merge(merge.kept, merge.retired, (third, sides) => {
      rule(third, sides, Merging {
        between: merge.value,
        kept_count: run.member_counts.of(merge.kept),
        retired_count: run.member_counts.of(merge.retired),
        third_count: run.member_counts.of(third),
      })
    })

    proof only_groups_stay_paired(run, merge, before)
    prove run.is_due(merge)
    run.record(merge)
  }

  run.finish(edit self)
}
