// What stays true from one merge of a clustering run to the next.

part of pairmap

// The run has these options, and its keys are those of this map and the further keys.
spec fn Run.began_with(
  self,
  map: PairMap<K, V>,
  limit: V?,
  group_count: Int?,
  further_keys: [K],
) -> Bool {
  identical(@limit, limit)
    and not is_nan_limit(limit)
    and @group_count == group_count
    and are_keys_of(@keys, map, further_keys)
}

// What holds between merges: the run agrees with its history, and only groups are paired.
spec fn Run.is_sound(self) -> Bool {
  @follows_history() and not is_nan_limit(@limit) and @map.pairs_only_groups(@keys, @history)
}

// The entry that a merge of two different groups should get in the history.
spec fn Run.as_recorded(self, merge: NextMerge<K, V>) -> Merge<K, V> {
  member_count = @member_counts.of(merge.kept) + @member_counts.of(merge.retired)
  Merge { kept: merge.kept, retired: merge.retired, value: merge.value, member_count }
}

// The linkage has made this merge in the map, and it only remains to record it.
spec fn Run.is_due(self, merge: NextMerge<K, V>) -> Bool {
  @follows_history()
    and not is_nan_limit(@limit)
    and @may_follow(@history, @as_recorded(merge))
    and @map.pairs_only_groups_except(merge.retired, @keys, @history)
}

// Every key that has a pair is a group that the merges leave.
spec fn PairMap.pairs_only_groups(self, keys: [K], merges: [Merge<K, V>]) -> Bool {
  every a: K, b: K {
    if @has(a, b) { is_group(keys, merges, a) }
  }
}

// Every key that has a pair is a group that the earlier merges left, and isn't the retired one.
spec fn PairMap.pairs_only_groups_except(
  self,
  retired: K,
  keys: [K],
  earlier: [Merge<K, V>],
) -> Bool {
  every a: K, b: K {
    if @has(a, b) { a != retired and is_group(keys, earlier, a) }
  }
}

// The counts are those of the groups that the history makes, and each merge was in order.
spec fn Run.follows_history(self) -> Bool {
  @keys.all_distinct(key => key)
    and groups_left(@keys, @history) == @keys.size - @history.size
    and (every key in @keys {
      if group_after(@history, key) == key {
        @member_counts.of(key) == members_after(@keys, @history, key)
      }
    })
    and every at, merge in @history { @may_follow(@history[..at], merge) }
}

spec fn Run.may_follow(self, earlier: [Merge<K, V>], merge: Merge<K, V>) -> Bool {
  joins_two_groups(@keys, earlier, merge)
    and is_wanted(merge.value, groups_left(@keys, earlier), @limit, @group_count)
}

// Each key that the merges retire is one of these keys.
spec fn has_every_retired_key<K: Key, V>(keys: [K], merges: [Merge<K, V>]) -> Bool {
  every merge in merges { keys.has(merge.retired) }
}

spec fn group_after_one<K: Key, V>(merge: Merge<K, V>, key: K) -> K {
  if key == merge.retired { merge.kept } else { key }
}

proof fn one_more_merge<K: Key, V>(earlier: [Merge<K, V>], merge: Merge<K, V>, key: K) {
  decreases earlier.size
  claim group_after(earlier + [merge], key) == group_after_one(merge, group_after(earlier, key))

  if earlier.size > 0 {
    one_more_merge(earlier[1..], merge, group_after_one(earlier[0], key))
  }
}

proof fn starts_alone<K: Key, V>(keys: [K], group: K) {
  require keys.all_distinct(key => key)
  decreases keys.size
  claim members_after(keys, List<Merge<K, V>>(), group) == if keys.has(group) { 1 } else { 0 }

  if keys.size > 0 { starts_alone<K, V>(keys[..keys.size - 1], group) }
}

proof fn groups_are_apart<K: Key, V>(keys: [K], merges: [Merge<K, V>], a: K, b: K) {
  claim a == b or members_after(keys, merges, a) + members_after(keys, merges, b) <= keys.size
}

proof fn members_add_up<K: Key, V>(
  keys: [K],
  earlier: [Merge<K, V>],
  merge: Merge<K, V>,
  group: K,
) {
  require merge.kept != merge.retired and group != merge.retired
  decreases keys.size
  claim members_after(keys, earlier + [merge], group)
    == members_after(keys, earlier, group)
      + if group == merge.kept { members_after(keys, earlier, merge.retired) } else { 0 }

  if keys.last() is some(key) {
    one_more_merge(earlier, merge, key)
    members_add_up(keys[..keys.size - 1], earlier, merge, group)
  }
}

proof fn one_group_fewer<K: Key + Ordered, V>(
  keys: [K],
  earlier: [Merge<K, V>],
  merge: Merge<K, V>,
) {
  claim if keys.all_distinct(key => key) and joins_two_groups(keys, earlier, merge) {
    groups_left(keys, earlier + [merge]) == groups_left(keys, earlier) - 1
  }

  if keys.all_distinct(key => key)
      and joins_two_groups(keys, earlier, merge)
      and keys.find(merge.retired) is some(at) {
    prove every key in keys {
      group_after(earlier + [merge], key) == group_after_one(merge, group_after(earlier, key))
    } by {
      one_more_merge(earlier, merge, key)
    }

    count_differs_at(
      keys,
      at,
      key => group_after(earlier + [merge], key) == key,
      key => group_after(earlier, key) == key,
    )
  }
}
