// How a run by nearest or farthest works. A merge keeps the lower or the higher of its two groups'
// values toward a third.

part of pairmap

type Extreme = lowest | highest

fn Extreme.prefers<V: Ordered>(self, value: V, other: V) -> Bool {
  match self {
    :lowest => value < other
    :highest => other < value
  }
}

fn PairMap.cluster_by_extreme(
  edit self,
  extreme: Extreme,
  limit: V?,
  group_count: Int?,
  further_keys: [K],
) -> Clustering<K, V> fails Refusal {
  claim never panics except [one_more]
  claim fails == is_nan_limit(limit)
  claim if is_nan_limit(limit) { fails :unordered_value }
  claim if fails { identical(self, old self) }
  claim if succeeds {
    result.is_run(old self, self, limit, group_count, further_keys)
  }

  claim if succeeds { @links_groups(old self, result.history, extreme.linkage()) }

  var run = Run.new(self, limit, group_count, further_keys)
  proof linked_at_first(self, run.history, extreme.linkage())
  while run.next_merge() is some(merge) {
    invariant run.began_with(self, limit, group_count, further_keys) and run.is_sound()

    // The values are right before every merge, and not just at the end.
    invariant run.map.links_groups(self, run.history, extreme.linkage())
    decreases run.keys.size - run.history.size

    spec before = run.map
    run.map.merge_extremes(merge.kept, merge.retired, extreme)
    proof after_linkage_merge(self, run, merge, before, extreme.linkage())
    run.record(merge)
  }

  run.finish(edit self)
}

fn PairMap.merge_extremes(edit self, kept: K, retired: K, extreme: Extreme) {
  claim never panics except [one_more]
  claim if kept != retired { @is_merge_of(old self, kept, retired, extreme.linkage()) }

  partners = @take_partners(kept, retired)
  spec without = self
  for third, value in partners {
    invariant @is_partly_merged(without, kept, partners, _rest, extreme.linkage())

    prove identical(@get(kept, third), without.get(kept, third))
    proof stored_value_has_no_nan(self, kept, third)
    proof extreme_combines(extreme, @get(kept, third), value)
    if @get(kept, third) is some(current) and not extreme.prefers(value, current) { continue }
    @store(kept, third, value)
    prove extreme.linkage().combines(without.get(kept, third), value, @get(kept, third))
  }
}
