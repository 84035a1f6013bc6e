// What a clustering run gives back.

part of pairmap

// One merge of a run: the value that was between the two groups, and the new group's size.
pub data Merge<K, V> { kept: K, retired: K, value: V, member_count: Size }

pub type Clustering<K: Key + Ordered + Copy + Owned, V: Ordered + Copy + Owned> {
  pub readonly history: List<Merge<K, V>>,
}
