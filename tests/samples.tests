// Small maps, and short ways to write down what's in a map or a history.

import pairmap { Clustering, PairMap }

pub fn map_of<V: Ordered + Copy + Owned>(take pairs: List<(Text, Text, V)>) -> PairMap<Text, V> {
  var map = PairMap<Text, V>.new()
  for (a, b, value) in pairs {
    map.set(a, b, value) catch _ { panic("the sample is valid") }
  }

  map
}

pub fn triangle() -> PairMap<Text, F64> {
  map_of([("a", "b", 1.0), ("a", "c", 2.0), ("b", "c", 3.0)])
}

pub fn cities() -> PairMap<Text, F64> {
  map_of([
    ("Berlin", "Lisbon", 2310.0),
    ("Berlin", "London", 930.0),
    ("Berlin", "Madrid", 1870.0),
    ("Berlin", "Paris", 880.0),
    ("Lisbon", "London", 1590.0),
    ("Lisbon", "Madrid", 500.0),
    ("Lisbon", "Paris", 1450.0),
    ("London", "Madrid", 1260.0),
    ("London", "Paris", 340.0),
    ("Madrid", "Paris", 1050.0),
  ])
}

pub fn listed<V: Ordered + Copy + Owned + Shown>(map: PairMap<Text, V>) -> List<Text> {
  map.pairs().map(pair => "{pair.first}-{pair.second} {pair.value}")
}

pub fn merges<V: Ordered + Copy + Owned + Shown>(clustering: Clustering<Text, V>) -> List<Text> {
  clustering.history.map(it => "{it.kept} {it.retired} {it.value} {it.member_count}")
}
