// What every linkage shares: which groups merge next, and when the run stops.

part of pairmap

// A run works on its own copy of the map, so one that fails partway has nothing to undo.
type Run<K: Key + Ordered + Copy + Owned, V: Ordered + Copy + Owned> {
  limit: V?,
  group_count: Int?,
  keys: List<K>,
  map: PairMap<K, V>,           // The values between the groups.
  member_counts: Map<K, Size>,  // It has every group, even one with no pair.
  history: List<Merge<K, V>>,
}

fn Run.new(map: PairMap<K, V>, limit: V?, group_count: Int?, further_keys: [K]) -> Run<K, V>
    fails Refusal {
  if limit is some(value) and not is_ordered(value) { fail :unordered_value }

  var keys = map.keys()
  keys.extend(further_keys)
  keys.sort()
  keys.dedup()
  member_counts = Map.of(keys, key => (key, Size(1)))
  Run { limit, group_count, keys, map, member_counts, history: [] }
}

// Returns none when it's time to stop.
fn Run.next_merge(self) -> Merge<K, V>? {
  Pair { first, second, value } = try @map.lowest_pair()
  if @limit is some(limit) and value > limit { return none }
  if @group_count is some(wanted) and @member_counts.size <= wanted { return none }

  member_count = @member_counts[first] + @member_counts[second]
  if @member_counts[second] > @member_counts[first] {
    Merge { kept: second, retired: first, value, member_count }
  } else {
    Merge { kept: first, retired: second, value, member_count }
  }
}

// Call this once the linkage has merged the two keys in the map.
fn Run.record(edit self, take merge: Merge<K, V>) {
  @member_counts.swap_remove(merge.retired)
  @member_counts[merge.kept] = merge.member_count
  @history.push(merge)
}

// Leaves the caller's map holding the values between the final groups.
fn Run.finish(take self, edit map: PairMap<K, V>) -> Clustering<K, V> {
  map = @map
  Clustering.new(@keys, @history)
}
