// What every linkage shares: which groups merge next, and when the run stops.

part of pairmap

// A run works on its own copy of the map, so one that fails partway has nothing to undo.
type Run<K: Key + Ordered + Copy + Owned, V: Ordered + Copy + Owned> {
  limit: V?,
  group_count: Int?,
  keys: List<K>,
  map: PairMap<K, V>,  // The values between the groups.
  member_counts: MemberCounts<K>,
  history: List<Merge<K, V>>,
}
  // So `record` can't overflow a count, whatever the linkage does to the map.
  claim @member_counts.by_group.values().sum() <= 2 * @history.size

// A merge that's been chosen. It has no member count until `Run.record` joins the two groups.
data NextMerge<K, V> { kept: K, retired: K, value: V }

// How many members each group has. A group is only listed once it has merged.
type MemberCounts<K: Key + Copy + Owned> { by_group: Map<K, Size> }

const unlisted_member_count = 1

fn MemberCounts.new() -> MemberCounts<K> { MemberCounts { by_group: Map() } }

fn MemberCounts.of(self, group: K) -> Size { @by_group.get(group) else unlisted_member_count }

// Gives the kept group the retired group's members, and returns how many it then has.
fn MemberCounts.join(edit self, kept: K, retired: K) -> Size {
  joining = @by_group.swap_remove(retired) else unlisted_member_count
  edit count = @by_group.get_or_insert(kept, unlisted_member_count)
  count += joining
  count
}

fn Run.new(map: PairMap<K, V>, limit: V?, group_count: Int?, further_keys: [K]) -> Run<K, V>
    fails Refusal {
  claim fails == is_nan_limit(limit) and (fails :unordered_value) == is_nan_limit(limit)
  claim if succeeds {
    result.began_with(map, limit, group_count, further_keys) and result.is_sound()
  }

  claim if succeeds { identical(result.map, map) and result.history.size == 0 }

  if limit is some(value) and has_nan(value) { fail :unordered_value }

  var keys = map.keys()
  keys.extend(further_keys)

  // A sort only promises its order if `<` is consistent on these keys.
  proof key_order_is_total<K>()
  prove is_strict_weak_order(keys, (a, b) => a < b)
  keys.sort()
  keys.dedup()
  prove keys.strictly_sorted((a, b) => a < b)
  prove keys.all_distinct(key => key)
  prove every key in keys { members_after(keys, List<Merge<K, V>>(), key) == 1 } by {
    starts_alone<K, V>(keys, key)
  }

  prove groups_left(keys, List<Merge<K, V>>()) == keys.size
  Run { limit, group_count, keys, map, member_counts: MemberCounts.new(), history: [] }
}

// Returns none when it's time to stop.
fn Run.next_merge(self) -> NextMerge<K, V>? {
  claim (result is none) == should_stop(@map, @keys.size - @history.size, @limit, @group_count)
  claim if result is some(merge) {
    @map.lowest_pair() is some(lowest)
      and identical(merge.value, lowest.value)
      and ((merge.kept, merge.retired) == (lowest.first, lowest.second)
        or (merge.retired, merge.kept) == (lowest.first, lowest.second))
  }

  claim if @is_sound() and result is some(merge) {
    @may_follow(@history, @as_recorded(merge))
      and 0 <= @as_recorded(merge).member_count <= @keys.size
  }

  Pair { first, second, value } = try @map.lowest_pair()
  if @limit is some(limit) and value > limit { return none }
  if @group_count is some(wanted) and @keys.size - @history.size <= wanted { return none }

  // Sized keys need these two steps, to apply what's known of every pair to this one.
  prove @map.has(first, second) and @map.has(second, first)
  prove if @is_sound() {
    is_group(@keys, @history, first) and is_group(@keys, @history, second)
  }

  proof groups_are_apart(@keys, @history, first, second)
  if @member_counts.of(second) > @member_counts.of(first) {
    NextMerge { kept: second, retired: first, value }
  } else {
    NextMerge { kept: first, retired: second, value }
  }
}

// Call this once the linkage has merged the two keys in the map.
fn Run.record(edit self, take merge: NextMerge<K, V>) {
  spec recorded = (old self).as_recorded(old merge)

  // A user's `claim never panics` rests on this. A count that was passed in would need a `require`,
  // which their release would have to prove through their own rule, and often can't.
  claim never panics
  claim @history.size == old @history.size + 1
  claim if recorded.kept != recorded.retired { identical(@history, old @history + [recorded]) }
  claim if (old self).is_due(old merge) { @is_sound() }

  prove every key: K {
    group_after(@history + [recorded], key) == group_after_one(recorded, group_after(@history, key))
  } by {
    one_more_merge(@history, recorded, key)
  }

  prove every group: K {
    if merge.kept != merge.retired and group != merge.retired {
      members_after(@keys, @history + [recorded], group)
        == members_after(@keys, @history, group)
          + if group == merge.kept { members_after(@keys, @history, merge.retired) } else { 0 }
    }
  } by {
    // The kept group gains the retired one's members, and no other group changes.
    members_add_up(@keys, @history, recorded, group)
  }

  proof one_group_fewer(@keys, @history, recorded)
  NextMerge { kept, retired, value } = take merge
  member_count = @member_counts.join(kept, retired)
  @history.push(Merge { kept, retired, value, member_count })
}

// Leaves the caller's map holding the values between the final groups.
fn Run.finish(take self, edit map: PairMap<K, V>) -> Clustering<K, V> {
  claim identical(map, (old self).map)
  claim identical(result.keys, (old self).keys) and identical(result.history, (old self).history)
  claim if (old self).follows_history() { result.knows_final_groups() }

  map = @map
  Clustering.new(@keys, @history)
}
