// What a clustering run gives back.

part of pairmap

// One merge of a run: the value that was between the two groups, and the new group's size.
pub data Merge<K, V> { kept: K, retired: K, value: V, member_count: Int }

// A group goes by the key of one of its members. They're listed in key order.
pub data Group<K> { key: K, members: List<K> }

pub type Clustering<K: Key + Ordered + Copy + Owned, V: Ordered + Copy + Owned> {
  pub readonly history: List<Merge<K, V>>,
  keys: List<K>,  // Every key of the run, in key order.
  ended_in: Map<K, K>,
}

fn Clustering.new(take keys: List<K>, take history: List<Merge<K, V>>) -> Clustering<K, V> {
  claim identical(result.keys, old keys) and identical(result.history, old history)
  claim if has_every_retired_key(old keys, old history) { result.knows_final_groups() }

  var ended_in = destinations(history)
  for at, key in keys {
    invariant every other: K {
      ended_in.has(other) == (keys[..at].has(other) or history.any(merge => merge.retired == other))
    }

    invariant every other: K {
      (ended_in.get(other) else other) == group_after(history, other)
    }

    if not ended_in.has(key) { ended_in[key] = key }
  }

  Clustering { history, keys, ended_in }
}

// Returns the key of the group that a key ended in, or none if it wasn't in the run.
pub fn Clustering.group_of(self, key: K) -> read K? {
  from self

  @ended_in.get(key)
}

// Lists the final groups, in order of their keys.
pub fn Clustering.groups(self) -> List<Group<K>> { @groups_after(@history.size) }

// Lists the groups as they stood after that many merges, in order of their keys. A number past the
// end gives the final groups, and a negative one gives those that the run began with.
pub fn Clustering.groups_after(self, merge_count: Int) -> List<Group<K>> {
  spec merges = @history[..max(0, min(merge_count, @history.size))]

  claim every key in @keys {
    any group in result {
      group.key == group_after(merges, key) and group.members.has(key)
    }
  }

  claim every group in result {
    group.members.size > 0
      and group.members == @keys.filter(key => group_after(merges, key) == group.key)
  }

  claim result.strictly_sorted((a, b) => a.key < b.key)

  moved = destinations(@history[..merge_count.clamp(0, @history.size)])
  by_group = @keys.group_by(key => moved.get(key) else key)
  prove every group, members in by_group {
    members == @keys.filter(key => group_after(merges, key) == group)
  } by {
    filter_same(
      @keys,
      key => (moved.get(key) else key) == group,
      key => group_after(merges, key) == group,
    )
  }

  var groups = by_group.map((key, members) => Group { key, members })
  proof key_order_is_total<K>()
  prove is_strict_weak_order(groups, (a, b) => a.key < b.key)
  groups.sort_with((a, b) => a.key < b.key)
  prove groups.all_distinct(group => group.key)
  groups
}

// Maps each key that the merges retire to the key of the group that they leave it in.
fn destinations<K: Key + Copy + Owned, V>(merges: [Merge<K, V>]) -> Map<K, K> {
  claim every key: K { (result.get(key) else key) == group_after(merges, key) }
  claim every key: K { result.has(key) == merges.any(merge => merge.retired == key) }

  // Going backward, the kept key's own destination is already known.
  var moved = Map<K, K>()
  for merge in reverse merges { moved[merge.retired] = moved.get(merge.kept) else merge.kept }

  moved
}
