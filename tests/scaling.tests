import pairmap { Pair, PairMap, Partner, scale }
import ./samples { cities, listed, map_of, merges }

const infinity = F64.infinity()

test "scaling turns kilometers into meters" {
  var map = cities()
  scale(edit map, 1000.0)
  expect map.key_count() == 5 and map.size == 10
  expect map.get("Paris", "London") == 340_000.0 and map.get("Berlin", "Lisbon") == 2_310_000.0
  expect map.lowest_pair() == Pair<Text, F64> { first: "London", second: "Paris", value: 340_000.0 }
  expect map.best_partner("Berlin") == Partner<Text, F64> { key: "Paris", value: 880_000.0 }
}

test "a value that's stored after scaling is kept as it's given" {
  var map = map_of([
    ("a", "b", 8.0),
    ("a", "c", 2.0),
    ("b", "c", -4.0),
    ("c", "d", 0.0),
    ("a", "d", infinity),
  ])
  scale(edit map, 0.5)
  expect listed(map) == ["b-c -2", "c-d 0", "a-c 1", "a-b 4", "a-d {infinity}"]
  expect not map.has("b", "d")

  map.set("b", "d", 3.0)
  expect map.get("b", "d") == 3.0

  scale(edit map, 0.5)
  expect listed(map) == ["b-c -1", "c-d 0", "a-c 0.5", "b-d 1.5", "a-b 2", "a-d {infinity}"]
}

test "a merge sees the scaled values" {
  var map = map_of([("a", "b", 3.0), ("b", "c", 5.0), ("a", "c", 9.0)])
  scale(edit map, 2.0)
  between = map.merge("a", "b", (_, sides) => match sides {
    :both(kept, retired) => kept + retired
    :only_kept(value) | :only_retired(value) => value
  })

  expect between == 6.0 and listed(map) == ["a-c 28"]
}

test "a run sees the scaled values, and its history isn't scaled afterward" {
  var map = cities()
  scale(edit map, 0.5)
  clustering = map.cluster_by_farthest(limit: 465.0)
  history: List<Text> = ["London Paris 170 2", "Lisbon Madrid 250 2", "London Berlin 465 3"]
  expect merges(clustering) == history and listed(map) == ["Lisbon-London 1155"]

  scale(edit map, 2.0)
  expect merges(clustering) == history and listed(map) == ["Lisbon-London 2310"]
}

test "a NaN factor is refused, even on an empty map" {
  var map = cities(), empty = PairMap<Text, F64>.new()
  expect scale(edit map, 0.0 / 0.0) fails :unordered_value
  expect scale(edit empty, 0.0 / 0.0) fails :unordered_value
  expect map.pairs() == cities().pairs() and empty.is_empty()
}

test "scaling an empty map, or scaling by 1, changes nothing" {
  var map = cities(), empty = PairMap<Text, F64>.new()
  scale(edit empty, each(2.0, 0.0, -1.0, infinity))
  scale(edit map, 1.0)
  expect empty.is_empty() and map.pairs() == cities().pairs()
}

test "zero times an infinity is refused, and no value is scaled" {
  (zero, endless) = (each(0.0, -0.0), each(infinity, -infinity))
  (value, factor) = each((zero, endless), (endless, zero))
  var map = cities()
  map.set("Oslo", "Rome", value)
  before = listed(map)
  expect scale(edit map, factor) fails :unordered_value
  expect listed(map) == before
}

test "a negative factor makes the highest values the lowest" {
  var map = cities()
  scale(edit map, -1.0)
  expect map.lowest_pair() == Pair<Text, F64> { first: "Berlin", second: "Lisbon", value: -2310.0 }
  expect map.best_partner("Paris") == Partner<Text, F64> { key: "Lisbon", value: -1450.0 }
}

test "values that scaling makes equal are ranked by their keys" {
  (low, high, factor) = each(
    (1.5 + 2.0 * F64.epsilon(), 1.5 + 3.0 * F64.epsilon(), 0.75),  // They round to one product.
    (1e-200, 2e-200, 1e-200),                                      // They underflow.
    (1e200, 2e200, 1e200),                                         // They overflow.
    (-1.0, 1.0, 0.0),
    (1.0, 2.0, infinity),
  )
  var map = map_of([("a", "c", low), ("a", "b", high)])
  expect map.best_partner("a")?.key == "c"

  scale(edit map, factor)
  expect map.best_partner("a")?.key == "b" and map.lowest_pair()?.second == "b"
}
