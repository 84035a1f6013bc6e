import pairmap { Clustering, Group, Merge, Merging, PairMap, Refusal, Sides, cluster_by_mean }
import ./samples { cities, listed, map_of, merges, triangle }

fn named(groups: [Group<Text>]) -> List<Text> {
  groups.map(group => "{group.key}: {group.members.join(" ")}")
}

test "a pair exactly at the limit is merged, and the map keeps the values between the groups" {
  var map = cities()
  clustering = map.cluster_by_farthest(limit: 930.0, further_keys: ["Oslo", "Paris", "Oslo"])
  expect merges(clustering) == ["London Paris 340 2", "Lisbon Madrid 500 2", "London Berlin 930 3"]
  expect listed(map) == ["Lisbon-London 2310"]
  expect named(clustering.groups())
    == ["Lisbon: Lisbon Madrid", "London: Berlin London Paris", "Oslo: Oslo"]
  expect clustering.group_of("Berlin") == "London" and clustering.group_of("Oslo") == "Oslo"
}

test "a further key counts once toward the number of groups" {
  var map = cities()
  clustering =
    map.cluster_by_farthest(limit: 930.0, group_count: 4, further_keys: ["Oslo", "Paris", "Oslo"])
  expect merges(clustering) == ["London Paris 340 2", "Lisbon Madrid 500 2"]
  expect listed(map) == ["Berlin-London 930", "Lisbon-London 1590", "Berlin-Lisbon 2310"]
}

test "ties go by the keys that the groups have now" {
  var map = map_of([("d", "e", 1), ("c", "e", 7), ("b", "d", 7), ("a", "b", 7), ("a", "e", 9)])
  expect merges(map.cluster_by_nearest()) == ["d e 1 2", "a b 7 2", "a d 7 4", "a c 7 5"]
  expect map.is_empty()
}

test "where the two zeros tie for nearest or farthest, the kept group's stands" {
  (kept, retired) = each((0.0, -0.0), (-0.0, 0.0))
  var nearest = map_of([("a", "b", -1.0), ("a", "c", kept), ("b", "c", retired)])
  var farthest = copy nearest
  nearest.cluster_by_nearest(group_count: 2)
  farthest.cluster_by_farthest(group_count: 2)
  expect nearest.get("a", "c")?.bits() == kept.bits()
  expect farthest.get("a", "c")?.bits() == kept.bits()
}

test "a group can have more members than the largest key of its type" {
  var map = PairMap<u8, F64>.new()
  for key in 0..255 { map.set(255, u8(key), 1.0) }
  expect map.size == 255 and map.key_count() == 256

  clustering = map.cluster_by_nearest()
  history = clustering.history
  expect history.size == 255
  expect history[0] == Merge<u8, F64> { kept: 0, retired: 255, value: 1.0, member_count: 2 }
  expect history[254] == Merge<u8, F64> { kept: 0, retired: 254, value: 1.0, member_count: 256 }
  expect clustering.group_of(255) == 0 and map.is_empty()
}

test "a key follows its group through every later merge" {
  var map = map_of([("d", "e", 1), ("c", "e", 7), ("b", "d", 7), ("a", "b", 7), ("a", "e", 9)])
  clustering = map.cluster_by_nearest()
  expect clustering.group_of("e") == "a" and clustering.group_of("f") is none
  expect named(clustering.groups_after(1)) == ["a: a", "b: b", "c: c", "d: d e"]
  expect named(clustering.groups_after(3)) == ["a: a b d e", "c: c"]
  expect named(clustering.groups_after(each(4, 5, Int.max_value()))) == ["a: a b c d e"]
  expect clustering.groups_after(each(0, -1, Int.min_value())).size == 5
}

test "a second run starts from groups of one" {
  var map = cities()
  expect map.cluster_by_nearest(limit: 340.0).history.size == 1
  expect merges(map.cluster_by_nearest(limit: 880.0))
    == ["Lisbon Madrid 500 2", "Berlin London 880 2"]
}

test "asking for fewer groups than one stops at the last pair" {
  var map = cities()
  expect map.cluster_by_nearest(group_count: each(0, -1, Int.min_value())).history.size == 4
}

test "a NaN limit is refused, even on an empty map" {
  var map = PairMap<Text, F64>.new()
  expect map.cluster_by_nearest(limit: F64.nan()) fails :unordered_value
  expect map.cluster_by_farthest(limit: F64.nan()) fails :unordered_value
  expect cluster_by_mean(edit map, limit: F64.nan()) fails :unordered_value
  expect map.cluster_by_rule((_, _, _) => 0.0, limit: F64.nan()) fails :unordered_value
}

test "by mean, the cities end as one group" {
  var map = cities()
  clustering = cluster_by_mean(edit map)
  expect merges(clustering) == [
    "London Paris 340 2",
    "Lisbon Madrid 500 2",
    "London Berlin 905 3",
    "London Lisbon {9530.0 / 6.0} 5",
  ]
  expect map.is_empty()
  expect named(clustering.groups()) == ["London: Berlin Lisbon London Madrid Paris"]
  expect clustering.group_of("Madrid") == "London" and clustering.group_of("Rome") is none
  expect named(clustering.groups_after(2))
    == ["Berlin: Berlin", "Lisbon: Lisbon Madrid", "London: London Paris"]
  expect clustering.groups_after(0).size == 5 and clustering.groups_after(99) == clustering.groups()
}

test "a mean leaves out missing pairs, and groups with none between them stay apart" {
  var map =
    map_of([("a", "b", 1.0), ("b", "c", 2.0), ("a", "d", 10.0), ("c", "d", 40.0), ("x", "y", 5.0)])
  clustering = cluster_by_mean(edit map, group_count: 1)
  expect merges(clustering) == ["a b 1 2", "a c 2 3", "x y 5 2", "a d 25 4"]
  expect named(clustering.groups()) == ["a: a b c d", "x: x y"]
}

test "an empty map gives no merges and no groups" {
  var map = PairMap<Text, F64>.new()
  clustering = cluster_by_mean(edit map, group_count: 1)
  expect clustering.history.is_empty() and clustering.groups().is_empty()
}

test "a mean over both infinities is refused, and the merges before it are undone" {
  low = -F64.infinity()
  before = map_of([("a", "b", low), ("c", "d", low), ("c", "e", low), ("d", "e", F64.infinity())])
  var map = copy before
  expect cluster_by_mean(edit map) fails :unordered_value
  expect listed(map) == listed(before)
  expect cluster_by_mean(edit map, group_count: 4).history.size == 1
}

test "a mean doesn't overflow" {
  var map = map_of([("a", "b", 0.0), ("a", "c", 1e308), ("b", "c", 1e308)])
  expect merges(cluster_by_mean(edit map)) == ["a b 0 2", "a c {1e308} 3"]
}

test "a mean is still weighted by its pairs once their sum has overflowed" {
  var map = map_of([
    ("a", "b", -1.7e308),
    ("a", "c", -1.7e308),
    ("a", "d", 1.5e308),
    ("b", "d", 1.5e308),
    ("c", "d", -1.5e308),
  ])
  expect cluster_by_mean(edit map).history[2].value.is_near(0.5e308, 1e294)
}

test "rounding doesn't take a mean outside its values" {
  var map =
    map_of([("a", "b", 0.0), ("b", "c", 0.0), ("a", "d", 0.1), ("b", "d", 0.1), ("c", "d", 0.1)])
  expect merges(cluster_by_mean(edit map, limit: 0.1)) == ["a b 0 2", "a c 0 3", "a d 0.1 4"]
}

test "a run by mean compares its limit with the rounded mean" {
  var map = map_of([("a", "b", 0.0), ("a", "c", 0.1), ("b", "c", 0.2)])
  expect merges(cluster_by_mean(edit map, limit: 0.15)) == ["a b 0 2"]
  expect listed(map) == ["a-c 0.15000000000000002"]
}

// The squares of the distances between 0, 3, 9 and 24.
fn squares() -> PairMap<Text, F64> {
  map_of([
    ("a", "b", 9.0),
    ("a", "c", 81.0),
    ("a", "d", 576.0),
    ("b", "c", 36.0),
    ("b", "d", 441.0),
    ("c", "d", 225.0),
  ])
}

fn ward(sides: Sides<F64>, merging: Merging<F64>) -> F64 {
  :both(kept, retired) = sides else panic("every pair has a value")
  (k, r, t) = (F64(merging.kept_count), F64(merging.retired_count), F64(merging.third_count))
  ((k + t) * kept + (r + t) * retired - t * merging.between) / (k + r + t)
}

test "a rule is told the value between the two groups, and the three member counts" {
  var map = squares(), calls = List<(Text, Sides<F64>, Merging<F64>)>()
  clustering = map.cluster_by_rule((third, sides, merging) => {
    calls.push((third, sides, merging))
    ward(sides, merging)
  })

  first = Merging { between: 9.0, kept_count: 1, retired_count: 1, third_count: 1 }
  expect calls == [
    ("c", :both(81.0, 36.0), first),
    ("d", :both(576.0, 441.0), first),
    ("d", :both(675.0, 225.0), Merging { ..first, between: 75.0, kept_count: 2 }),
  ]
  expect merges(clustering) == ["a b 9 2", "a c 75 3", "a d 600 4"]
}

test "a rule may make each merge lower than the one before" {
  var map = map_of([("a", "b", 4.0), ("a", "c", 5.0), ("b", "c", 6.0), ("c", "d", 7.0)])
  clustering = map.cluster_by_rule((_, _, merging) => merging.between - 1.0, limit: 4.0)
  expect merges(clustering) == ["a b 4 2", "a c 3 3", "a d 2 4"] and map.is_empty()
}

data GaveUp {}

test "a NaN limit is refused before the rule is called" {
  var map = triangle(), calls = 0
  expect map.cluster_by_rule((_, _, _) => {
    calls += 1
    fail GaveUp {}
  }, limit: F64.nan()) fails Refusal.unordered_value

  expect calls == 0 and listed(map) == listed(triangle())
}

test "a run passes on a refusal from its rule's own use of another map" {
  var map = triangle(), other = PairMap<Text, F64>.new()
  expect map.cluster_by_rule((third, _, _) => other.set(third, third, 0.0)) fails :same_key
  expect listed(map) == listed(triangle())
}

test "a rule's failure is passed on, and the merges before it are undone" {
  var map = squares(), calls = 0
  expect map.cluster_by_rule((_, sides, merging) => {
    calls += 1
    if calls == 3 { fail GaveUp {} }
    ward(sides, merging)
  }) fails GaveUp {}

  expect listed(map) == listed(squares())
}

test "a NaN from a rule is refused, and the merges before it are undone" {
  var map = squares()
  expect map.cluster_by_rule((_, sides, merging) => {
    if merging.kept_count == 2 { F64.nan() } else { ward(sides, merging) }
  }) fails :unordered_value

  expect listed(map) == listed(squares())
}

test "a group that a rule leaves with no pair still counts" {
  var map = squares()
  clustering = map.cluster_by_rule((_, _, _) => none)
  expect named(clustering.groups()) == ["a: a b", "c: c d"] and map.is_empty()
}
