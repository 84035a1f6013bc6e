// The terms in which the ready linkages' claims say what the value between two groups is.

part of pairmap

spec type Linkage = nearest | farthest | mean

// This map has the right value between every two groups that the merges leave.
spec fn PairMap.links_groups(
  self,
  stored: PairMap<K, V>,
  merges: [Merge<K, V>],
  linkage: Linkage,
) -> Bool {
  every x: K, y: K { x == y or linkage.allows(@get(x, y), stored, merges, x, y) }
}

// Groups x and y have a value just if some pair is stored between their members. It
// lies among those pairs' values. None of them is below the nearest, or above the farthest.
spec fn Linkage.allows<K: Key + Ordered + Copy + Owned, V: Ordered + Copy + Owned>(
  self,
  link: V?,
  stored: PairMap<K, V>,
  merges: [Merge<K, V>],
  x: K,
  y: K,
) -> Bool {
  opaque
  (every a: K, b: K {
    if stored.across(merges, x, y, a, b) is some(value) {
      link is some(linked) and @admits(linked, value)
    }
  })
    and if link is some(linked) {
      (any a: K, b: K {
        stored.across(merges, x, y, a, b) is some(value) and value <= linked
      })
        and any a: K, b: K {
          stored.across(merges, x, y, a, b) is some(value) and linked <= value
        }
    }
}

// Two groups may have the value `linked` when `value` is stored between two of their members.
spec fn Linkage.admits<V: Ordered>(self, linked: V, value: V) -> Bool {
  match self {
    :nearest => linked <= value
    :farthest => value <= linked
    :mean => true
  }
}

// The value between a and b, if the merges leave a in group x and b in group y.
spec fn PairMap.across(self, merges: [Merge<K, V>], x: K, y: K, a: K, b: K) -> V? {
  if group_after(merges, a) == x and group_after(merges, b) == y { @get(a, b) } else { none }
}
