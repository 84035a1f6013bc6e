import pairmap { Clustering, Group, PairMap }

fn map_of<V: Ordered + Copy + Owned>(take pairs: List<(Text, Text, V)>) -> PairMap<Text, V> {
  var map = PairMap<Text, V>.new()
  for (a, b, value) in pairs {
    map.set(a, b, value) catch _ { panic("the sample is valid") }
  }

  map
}

fn cities() -> PairMap<Text, F64> {
  map_of([
    ("Berlin", "Lisbon", 2310.0),
    ("Berlin", "London", 930.0),
    ("Berlin", "Madrid", 1870.0),
    ("Berlin", "Paris", 880.0),
    ("Lisbon", "London", 1590.0),
    ("Lisbon", "Madrid", 500.0),
    ("Lisbon", "Paris", 1450.0),
    ("London", "Madrid", 1260.0),
    ("London", "Paris", 340.0),
    ("Madrid", "Paris", 1050.0),
  ])
}

fn listed<V: Ordered + Copy + Owned + Shown>(map: PairMap<Text, V>) -> List<Text> {
  map.pairs().map(pair => "{pair.first}-{pair.second} {pair.value}")
}

fn merges<V: Ordered + Copy + Owned + Shown>(clustering: Clustering<Text, V>) -> List<Text> {
  clustering.history.map(it => "{it.kept} {it.retired} {it.value} {it.member_count}")
}

fn named(groups: [Group<Text>]) -> List<Text> {
  groups.map(group => "{group.key}: {group.members.join(" ")}")
}

test "a pair exactly at the limit is merged, and the map keeps the values between the groups" {
  var map = cities()
  clustering = map.cluster_by_farthest(limit: 930.0, further_keys: ["Oslo", "Paris", "Oslo"])
  expect merges(clustering) == ["London Paris 340 2", "Lisbon Madrid 500 2", "London Berlin 930 3"]
  expect listed(map) == ["Lisbon-London 2310"]
  expect named(clustering.groups())
    == ["Lisbon: Lisbon Madrid", "London: Berlin London Paris", "Oslo: Oslo"]
  expect clustering.group_of("Berlin") == "London" and clustering.group_of("Oslo") == "Oslo"
}

test "a further key counts once toward the number of groups" {
  var map = cities()
  clustering =
    map.cluster_by_farthest(limit: 930.0, group_count: 4, further_keys: ["Oslo", "Paris", "Oslo"])
  expect merges(clustering) == ["London Paris 340 2", "Lisbon Madrid 500 2"]
  expect listed(map) == ["Berlin-London 930", "Lisbon-London 1590", "Berlin-Lisbon 2310"]
}

test "ties go by the keys that the groups have now" {
  var map = map_of([("d", "e", 1), ("c", "e", 7), ("b", "d", 7), ("a", "b", 7), ("a", "e", 9)])
  expect merges(map.cluster_by_nearest()) == ["d e 1 2", "a b 7 2", "a d 7 4", "a c 7 5"]
  expect map.is_empty()
}

test "a key follows its group through every later merge" {
  var map = map_of([("d", "e", 1), ("c", "e", 7), ("b", "d", 7), ("a", "b", 7), ("a", "e", 9)])
  clustering = map.cluster_by_nearest()
  expect clustering.group_of("e") == "a" and clustering.group_of("f") is none
  expect named(clustering.groups_after(1)) == ["a: a", "b: b", "c: c", "d: d e"]
  expect named(clustering.groups_after(3)) == ["a: a b d e", "c: c"]
  expect named(clustering.groups_after(each(4, 5, Int.max_value()))) == ["a: a b c d e"]
  expect clustering.groups_after(each(0, -1, Int.min_value())).size == 5
}

test "a second run starts from groups of one" {
  var map = cities()
  expect map.cluster_by_nearest(limit: 340.0).history.size == 1
  expect merges(map.cluster_by_nearest(limit: 880.0))
    == ["Lisbon Madrid 500 2", "Berlin London 880 2"]
}

test "asking for fewer groups than one stops at the last pair" {
  var map = cities()
  expect map.cluster_by_nearest(group_count: each(0, -1, Int.min_value())).history.size == 4
}

test "a NaN limit is refused, even on an empty map" {
  var map = PairMap<Text, F64>.new()
  expect map.cluster_by_nearest(limit: F64.nan()) fails :unordered_value
  expect map.cluster_by_farthest(limit: F64.nan()) fails :unordered_value
}
