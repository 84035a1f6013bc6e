// The terms in which the claims of every linkage say what a run does, and what its groups are.

part of pairmap

// What holds of a run that took the map from `before` to `after`, whatever its linkage.
spec fn Clustering.is_run(
  self,
  before: PairMap<K, V>,
  after: PairMap<K, V>,
  limit: V?,
  group_count: Int?,
  further_keys: [K],
) -> Bool {
  are_keys_of(@keys, before, further_keys)
    and @knows_final_groups()
    and (every at, merge in @history {
      joins_two_groups(@keys, @history[..at], merge)
        and is_wanted(merge.value, groups_left(@keys, @history[..at]), limit, group_count)
    })
    and should_stop(after, groups_left(@keys, @history), limit, group_count)
    and every a: K, b: K {
      if after.has(a, b) { @group_of(a) == a }
    }
}

// The keys of a run, each once and in order.
spec fn are_keys_of<K: Key + Ordered + Copy + Owned, V: Ordered + Copy + Owned>(
  keys: [K],
  map: PairMap<K, V>,
  further_keys: [K],
) -> Bool {
  keys.strictly_sorted((a, b) => a < b)
    and every key: K { keys.has(key) == (map.has_key(key) or further_keys.has(key)) }
}

// `group_of` gives the group that the history leaves a key in, if it was in the run.
spec fn Clustering.knows_final_groups(self) -> Bool {
  every key: K {
    if @keys.has(key) {
      @group_of(key) == group_after(@history, key)
    } else {
      @group_of(key) is none
    }
  }
}

// The merge joins two groups that the earlier ones left, and keeps the right key.
spec fn joins_two_groups<K: Key + Ordered, V>(
  keys: [K],
  earlier: [Merge<K, V>],
  merge: Merge<K, V>,
) -> Bool {
  kept = members_after(keys, earlier, merge.kept)
  retired = members_after(keys, earlier, merge.retired)
  is_group(keys, earlier, merge.kept)
    and is_group(keys, earlier, merge.retired)
    and merge.kept != merge.retired
    and merge.member_count == kept + retired
    and (kept > retired or (kept == retired and merge.kept < merge.retired))
}

// A merge at this value, when there are this many groups, isn't past the stop.
spec fn is_wanted<V: Ordered>(value: V, groups: Int, limit: V?, group_count: Int?) -> Bool {
  (if limit is some(highest) { value <= highest })
    and (if group_count is some(wanted) { groups > wanted })
}

// A run has to stop once it has this map and this many groups.
spec fn should_stop<K: Key + Ordered + Copy + Owned, V: Ordered + Copy + Owned>(
  map: PairMap<K, V>,
  groups: Int,
  limit: V?,
  group_count: Int?,
) -> Bool {
  lowest = map.lowest_pair() else return true
  (limit is some(highest) and highest < lowest.value)
    or (group_count is some(wanted) and groups <= wanted)
}

// The limit is or holds a NaN.
spec fn is_nan_limit<V: Equal>(limit: V?) -> Bool { limit is some(value) and value != value }

// The key of the group that these merges leave a key in.
spec fn group_after<K: Key, V>(merges: [Merge<K, V>], key: K) -> K {
  merge = merges.first() else return key
  group_after(merges[1..], if key == merge.retired { merge.kept } else { key })
}

// After these merges, a group goes by this key, which is one of its members.
spec fn is_group<K: Key, V>(keys: [K], merges: [Merge<K, V>], key: K) -> Bool {
  keys.has(key) and group_after(merges, key) == key
}

// How many members a group has after these merges.
spec fn members_after<K: Key, V>(keys: [K], merges: [Merge<K, V>], group: K) -> Int {
  keys.count(key => group_after(merges, key) == group)
}

// How many groups there are after these merges.
spec fn groups_left<K: Key, V>(keys: [K], merges: [Merge<K, V>]) -> Int {
  keys.count(key => group_after(merges, key) == key)
}
