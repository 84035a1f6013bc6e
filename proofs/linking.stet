// Why a ready linkage, which only ever looks at two values, is right for all the stored pairs.

part of pairmap

spec fn Extreme.linkage(self) -> Linkage {
  if self is :lowest { :nearest } else { :farthest }
}

// What a merge may make of its two groups' values toward a third.
spec fn Linkage.combines<V: Ordered>(self, kept: V?, retired: V?, merged: V?) -> Bool {
  a = kept else return identical(merged, retired)
  b = retired else return identical(merged, kept)
  merged is some(value)
    and (a <= value or b <= value)
    and (value <= a or value <= b)
    and @admits(value, a)
    and @admits(value, b)
}

// This map is what the linkage may make of `before` by merging the two keys.
spec fn PairMap.is_merge_of(
  self,
  before: PairMap<K, V>,
  kept: K,
  retired: K,
  linkage: Linkage,
) -> Bool {
  (every a: K, b: K {
    if a == retired or b == retired {
      @get(a, b) is none
    } else {
      a == kept or b == kept or identical(@get(a, b), before.get(a, b))
    }
  })
    and every third: K {
      third == kept
        or third == retired
        or linkage.combines(before.get(kept, third), before.get(retired, third), @get(kept, third))
    }
}

// A merge is partway. It took the retired key's `partners` out, which left the map as `without`,
// and has since combined the kept key's values with all of those that aren't still `waiting`.
spec fn PairMap.is_partly_merged(
  self,
  without: PairMap<K, V>,
  kept: K,
  partners: Map<K, V>,
  waiting: SpecMap<K, V>,
  linkage: Linkage,
) -> Bool {
  (every a: K, b: K {
    a == kept or b == kept or identical(@get(a, b), without.get(a, b))
  })
    and every other: K {
      if partners.has(other) and not waiting.has(other) {
        linkage.combines(without.get(kept, other), partners.get(other), @get(kept, other))
      } else {
        identical(@get(kept, other), without.get(kept, other))
      }
    }
}

proof fn value_order_is_transitive<V: Ordered>() {
  claim every a: V, b: V, c: V {
    if a <= b and b <= c { a <= c }
  }
}

proof fn stored_value_has_no_nan<K: Key + Ordered + Copy + Owned, V: Ordered + Copy + Owned>(
  map: PairMap<K, V>,
  a: K,
  b: K,
) {
  claim if map.get(a, b) is some(value) { value == value }
}

proof fn extreme_combines<V: Ordered>(extreme: Extreme, kept: V?, retired: V) {
  require retired == retired, if kept is some(value) { value == value }
  claim extreme.linkage().combines(
    kept,
    retired,
    if kept is some(current) and not extreme.prefers(retired, current) { kept } else { retired },
  )
}

proof fn linked_at_first<K: Key + Ordered + Copy + Owned, V: Ordered + Copy + Owned>(
  map: PairMap<K, V>,
  merges: [Merge<K, V>],
  linkage: Linkage,
) {
  require merges.size == 0
  claim map.links_groups(map, merges, linkage)

  prove every x: K, y: K { linkage.allows(map.get(x, y), map, merges, x, y) } by {
    prove identical(map.across(merges, x, y, x, y), map.get(x, y))
    prove if map.get(x, y) is some(value) { value == value }
  }
}

// Once a ready linkage has made a merge in the run's map, which was `before`, the merge is ready to
// record, and the map's values are right for the groups that it leaves.
proof fn after_linkage_merge<K: Key + Ordered + Copy + Owned, V: Ordered + Copy + Owned>(
  stored: PairMap<K, V>,
  run: Run<K, V>,
  merge: NextMerge<K, V>,
  before: PairMap<K, V>,
  linkage: Linkage,
) {
  spec recorded = run.as_recorded(merge)

  require run.follows_history(), not is_nan_limit(run.limit), run.may_follow(run.history, recorded)
  require before.pairs_only_groups(run.keys, run.history)
  require before.links_groups(stored, run.history, linkage)
  require run.map.is_merge_of(before, merge.kept, merge.retired, linkage)

  claim run.is_due(merge)
  claim run.map.links_groups(stored, run.history + [recorded], linkage)

  // The only new pairs are those that the kept key took over, as after a call of `merge`.
  linkage_only_moves_pairs(recorded, before, run.map, linkage)

  // So only groups are still paired, as under every linkage.
  only_groups_stay_paired(run, merge, before)
  stays_linked(stored, run.history, recorded, before, run.map, linkage)
}

proof fn linkage_only_moves_pairs<K: Key + Ordered + Copy + Owned, V: Ordered + Copy + Owned>(
  merge: Merge<K, V>,
  before: PairMap<K, V>,
  after: PairMap<K, V>,
  linkage: Linkage,
) {
  require after.is_merge_of(before, merge.kept, merge.retired, linkage)
  claim after.only_moves_pairs(before, merge.kept, merge.retired)

  // `is_merge_of` only names the kept key first, so a pair that has it second is turned round.
  prove every a: K, b: K {
    if after.has(a, b) and a != merge.kept { before.has(a, b) or before.has(a, merge.retired) }
  } by {
    // Both orders of a pair have the same value.
    prove identical(after.get(a, b), after.get(b, a))
    prove identical(before.get(a, b), before.get(b, a))
    prove identical(before.get(a, merge.retired), before.get(merge.retired, a))
  }
}

proof fn only_groups_stay_paired<K: Key + Ordered + Copy + Owned, V: Ordered + Copy + Owned>(
  run: Run<K, V>,
  merge: NextMerge<K, V>,
  before: PairMap<K, V>,
) {
  require run.map.only_moves_pairs(before, merge.kept, merge.retired)
  require is_group(run.keys, run.history, merge.kept)
  require before.pairs_only_groups(run.keys, run.history)
  claim run.map.pairs_only_groups_except(merge.retired, run.keys, run.history)
}

proof fn stays_linked<K: Key + Ordered + Copy + Owned, V: Ordered + Copy + Owned>(
  stored: PairMap<K, V>,
  earlier: [Merge<K, V>],
  merge: Merge<K, V>,
  before: PairMap<K, V>,
  after: PairMap<K, V>,
  linkage: Linkage,
) {
  require merge.kept != merge.retired
  require before.links_groups(stored, earlier, linkage)
  require after.is_merge_of(before, merge.kept, merge.retired, linkage)
  claim after.links_groups(stored, earlier + [merge], linkage)

  spec merges = earlier + [merge]
  spec kept = merge.kept
  spec retired = merge.retired
  prove every key: K {
    group_after(merges, key) == group_after_one(merge, group_after(earlier, key))
  } by {
    one_more_merge(earlier, merge, key)
  }

  prove every third: K {
    if third != kept and third != retired {
      linkage.allows(after.get(kept, third), stored, merges, kept, third)
        and linkage.allows(after.get(kept, third), stored, merges, third, kept)
    }
  } by {
    // Both groups had the right value toward the third, and the merge combined those two.
    prove linkage.allows(before.get(kept, third), stored, earlier, kept, third)
    prove linkage.allows(before.get(retired, third), stored, earlier, retired, third)
    prove linkage.combines(
      before.get(kept, third),
      before.get(retired, third),
      after.get(kept, third),
    )
    links_to_third(stored, earlier, merges, merge, before, after, third, linkage)
    links_both_ways(stored, merges, kept, third, after.get(kept, third), linkage)
  }

  prove every x: K, y: K {
    if x != y and x != kept and y != kept { linkage.allows(after.get(x, y), stored, merges, x, y) }
  } by {
    // Two other groups keep the right value that they had, unless one is the retired group.
    prove linkage.allows(before.get(x, y), stored, earlier, x, y)
    links_stand(stored, earlier, merges, merge, x, y, before.get(x, y), linkage)
    prove identical(
      after.get(x, y),
      if x == retired or y == retired { none } else { before.get(x, y) },
    )
  }

  // So the kept group is right toward every other, including the retired one, which has no pairs.
  prove every other: K {
    if other != kept {
      linkage.allows(after.get(kept, other), stored, merges, kept, other)
        and linkage.allows(after.get(other, kept), stored, merges, other, kept)
    }
  } by {
    prove identical(after.get(kept, other), after.get(other, kept))
    links_stand(stored, earlier, merges, merge, kept, retired, none, linkage)
    links_stand(stored, earlier, merges, merge, retired, kept, none, linkage)
  }
}

// The retired group has no pairs, and those between two other groups are as they were.
proof fn links_stand<K: Key + Ordered + Copy + Owned, V: Ordered + Copy + Owned>(
  stored: PairMap<K, V>,
  earlier: [Merge<K, V>],
  merges: [Merge<K, V>],
  merge: Merge<K, V>,
  x: K,
  y: K,
  link: V?,
  linkage: Linkage,
) {
  require merge.kept != merge.retired
  require every key: K {
    group_after(merges, key) == group_after_one(merge, group_after(earlier, key))
  }

  claim if x == merge.retired or y == merge.retired {
    linkage.allows(none, stored, merges, x, y)
  } else if x != merge.kept and y != merge.kept and linkage.allows(link, stored, earlier, x, y) {
    linkage.allows(link, stored, merges, x, y)
  }

  if x != merge.retired and y != merge.retired and x != merge.kept and y != merge.kept {
    prove every a: K, b: K {
      identical(stored.across(merges, x, y, a, b), stored.across(earlier, x, y, a, b))
    }
  }
}

// This is `links_pool` for the values that two maps hold. If `stays_linked` took that step itself,
// its search would be too long for some keys that are lists, which would block a user's release.
proof fn links_to_third<K: Key + Ordered + Copy + Owned, V: Ordered + Copy + Owned>(
  stored: PairMap<K, V>,
  earlier: [Merge<K, V>],
  merges: [Merge<K, V>],
  merge: Merge<K, V>,
  before: PairMap<K, V>,
  after: PairMap<K, V>,
  third: K,
  linkage: Linkage,
) {
  require third != merge.kept, third != merge.retired
  require every key: K {
    group_after(merges, key) == group_after_one(merge, group_after(earlier, key))
  }

  require linkage.allows(before.get(merge.kept, third), stored, earlier, merge.kept, third)
  require linkage.allows(before.get(merge.retired, third), stored, earlier, merge.retired, third)
  require linkage.combines(
    before.get(merge.kept, third),
    before.get(merge.retired, third),
    after.get(merge.kept, third),
  )
  claim linkage.allows(after.get(merge.kept, third), stored, merges, merge.kept, third)

  links_pool(
    stored,
    earlier,
    merges,
    merge,
    third,
    before.get(merge.kept, third),
    before.get(merge.retired, third),
    after.get(merge.kept, third),
    linkage,
  )
}

// The pairs toward a third group are those that the kept group had, and those that the retired had.
proof fn links_pool<K: Key + Ordered + Copy + Owned, V: Ordered + Copy + Owned>(
  stored: PairMap<K, V>,
  earlier: [Merge<K, V>],
  merges: [Merge<K, V>],
  merge: Merge<K, V>,
  third: K,
  kept: V?,
  retired: V?,
  merged: V?,
  linkage: Linkage,
) {
  require third != merge.kept, third != merge.retired
  require every key: K {
    group_after(merges, key) == group_after_one(merge, group_after(earlier, key))
  }

  require linkage.allows(kept, stored, earlier, merge.kept, third)
  require linkage.allows(retired, stored, earlier, merge.retired, third)
  require linkage.combines(kept, retired, merged)
  claim linkage.allows(merged, stored, merges, merge.kept, third)

  value_order_is_transitive<V>()
  prove every a: K, b: K {
    identical(
      stored.across(merges, merge.kept, third, a, b),
      stored.across(earlier, merge.kept, third, a, b)
        else stored.across(earlier, merge.retired, third, a, b),
    )
  }

  // The three parts of `allows` are much quicker to prove one at a time.
  prove every a: K, b: K {
    if stored.across(merges, merge.kept, third, a, b) is some(value) {
      merged is some(linked) and linkage.admits(linked, value)
    }
  }

  if merged is some(linked) {
    prove any a: K, b: K {
      stored.across(merges, merge.kept, third, a, b) is some(value) and value <= linked
    }

    prove any a: K, b: K {
      stored.across(merges, merge.kept, third, a, b) is some(value) and linked <= value
    }
  }
}

proof fn links_both_ways<K: Key + Ordered + Copy + Owned, V: Ordered + Copy + Owned>(
  stored: PairMap<K, V>,
  merges: [Merge<K, V>],
  x: K,
  y: K,
  link: V?,
  linkage: Linkage,
) {
  require linkage.allows(link, stored, merges, x, y)
  claim linkage.allows(link, stored, merges, y, x)

  prove every a: K, b: K {
    identical(stored.across(merges, y, x, a, b), stored.across(merges, x, y, b, a))
  }
}
