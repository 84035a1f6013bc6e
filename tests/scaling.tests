import pairmap { Pair, PairMap, Partner, scale }
import random
import ./samples { cities, listed, map_of, merges, triangle }
import ./worlds { KeyCode, key_count }

const infinity = F64.infinity()

test "scaling turns kilometers into meters" {
  var map = cities()
  scale(edit map, 1000.0)
  expect map.key_count() == 5 and map.size == 10
  expect map.get("Paris", "London") == 340_000.0 and map.get("Berlin", "Lisbon") == 2_310_000.0
  expect map.lowest_pair() == Pair<Text, F64> { first: "London", second: "Paris", value: 340_000.0 }
  expect map.best_partner("Berlin") == Partner<Text, F64> { key: "Paris", value: 880_000.0 }
}

test "a value that's stored after scaling is kept as it's given" {
  var map = map_of([
    ("a", "b", 8.0),
    ("a", "c", 2.0),
    ("b", "c", -4.0),
    ("c", "d", 0.0),
    ("a", "d", infinity),
  ])
  scale(edit map, 0.5)
  expect listed(map) == ["b-c -2", "c-d 0", "a-c 1", "a-b 4", "a-d {infinity}"]
  expect not map.has("b", "d")

  map.set("b", "d", 3.0)
  expect map.get("b", "d") == 3.0

  scale(edit map, 0.5)
  expect listed(map) == ["b-c -1", "c-d 0", "a-c 0.5", "b-d 1.5", "a-b 2", "a-d {infinity}"]
}

test "a merge sees the scaled values" {
  var map = map_of([("a", "b", 3.0), ("b", "c", 5.0), ("a", "c", 9.0)])
  scale(edit map, 2.0)
  between = map.merge("a", "b", (_, sides) => match sides {
    :both(kept, retired) => kept + retired
    :only_kept(value) | :only_retired(value) => value
  })

  expect between == 6.0 and listed(map) == ["a-c 28"]
}

test "a run sees the scaled values, and its history isn't scaled afterward" {
  var map = cities()
  scale(edit map, 0.5)
  clustering = map.cluster_by_farthest(limit: 465.0)
  history: List<Text> = ["London Paris 170 2", "Lisbon Madrid 250 2", "London Berlin 465 3"]
  expect merges(clustering) == history and listed(map) == ["Lisbon-London 1155"]

  scale(edit map, 2.0)
  expect merges(clustering) == history and listed(map) == ["Lisbon-London 2310"]
}

test "a NaN factor is refused, even on an empty map" {
  var map = cities(), empty = PairMap<Text, F64>.new()
  expect scale(edit map, F64.nan()) fails :unordered_value
  expect scale(edit empty, F64.nan()) fails :unordered_value
  expect map.pairs() == cities().pairs() and empty.is_empty()
}

test "scaling an empty map, or scaling by 1, changes nothing" {
  var map = cities(), empty = PairMap<Text, F64>.new()
  scale(edit empty, each(2.0, 0.0, -1.0, infinity))
  scale(edit map, 1.0)
  expect empty.is_empty() and map.pairs() == cities().pairs()
}

test "zero times an infinity is refused, and no value is scaled" {
  (zero, endless) = (each(0.0, -0.0), each(infinity, -infinity))
  (value, factor) = each((zero, endless), (endless, zero))
  var map = cities()
  map.set("Oslo", "Rome", value)
  before = listed(map)
  expect scale(edit map, factor) fails :unordered_value
  expect listed(map) == before
}

test "a negative factor makes the highest values the lowest" {
  var map = cities()
  scale(edit map, -1.0)
  expect map.lowest_pair() == Pair<Text, F64> { first: "Berlin", second: "Lisbon", value: -2310.0 }
  expect map.best_partner("Paris") == Partner<Text, F64> { key: "Lisbon", value: -1450.0 }
}

test "scaling a copy and removing one of its keys leave the first map alone" {
  map = triangle()
  var copied = copy map
  scale(edit copied, -1.0)
  copied.remove_key("a")
  expect listed(copied) == ["b-c -3"]
  expect listed(map) == ["a-b 1", "a-c 2", "b-c 3"] and map.best_partner("c")?.key == "a"
}

test "values that scaling makes equal are ranked by their keys" {
  (low, high, factor) = each(
    (1.5 + 2.0 * F64.epsilon(), 1.5 + 3.0 * F64.epsilon(), 0.75),  // They round to one product.
    (1e-200, 2e-200, 1e-200),                                      // They underflow.
    (1e200, 2e200, 1e200),                                         // They overflow.
    (-1.0, 1.0, 0.0),
    (1.0, 2.0, infinity),
  )
  var map = map_of([("a", "c", low), ("a", "b", high)])
  expect map.best_partner("a")?.key == "c"

  scale(edit map, factor)
  expect map.best_partner("a")?.key == "b" and map.lowest_pair()?.second == "b"
}

// Generated floats seldom tie or meet a zero with an infinity, so most numbers come from this list.
const edges: List<F64> = [
  0.0,
  5e-324,
  1e-200,
  0.75,
  1.0,
  1.5 + 2.0 * F64.epsilon(),
  1.5 + 3.0 * F64.epsilon(),
  3.0,
  1e200,
  F64.max_value(),
  infinity,
]

type EdgeCode = Int where 0 <= it < edges.size
type Number = edge(EdgeCode) | negated_edge(EdgeCode) | other(F64)
type Step = set(KeyCode, KeyCode, Number) | remove_key(KeyCode) | scale(Number)

fn Number.value(self) -> F64 {
  match self {
    :edge(at) => edges[at]
    :negated_edge(at) => -edges[at]
    :other(value) => value
  }
}

// The loop that `scale` replaces.
fn scaled_by_loop(map: PairMap<Int, F64>, factor: F64) -> PairMap<Int, F64> {
  var scaled = PairMap<Int, F64>.new()
  for pair in map.pairs() { scaled.set(pair.first, pair.second, pair.value * factor) }

  scaled
}

// Values are compared by their bits, since `==` can't tell 0.0 from -0.0.
fn expect_same(map: PairMap<Int, F64>, model: PairMap<Int, F64>) {
  expect map.size == model.size and map.keys() == model.keys()
  expect map.lowest_pair() == model.lowest_pair()
  for a in 0..key_count {
    expect map.best_partner(a) == model.best_partner(a)
    for b in 0..key_count { expect map.get(a, b)?.bits() == model.get(a, b)?.bits() }
  }
}

fn take_step(edit map: PairMap<Int, F64>, edit model: PairMap<Int, F64>, step: Step) {
  match step {
    :set(a, b, number) => if a != b and not number.value().is_nan() {
      expect map.set(a, b, number.value()) == model.set(a, b, number.value())
    }
    :remove_key(key) => expect map.remove_key(key) == model.remove_key(key)
    :scale(number) => {
      factor = number.value()
      if factor.is_nan() or model.pairs().any(pair => (pair.value * factor).is_nan()) {
        expect scale(edit map, factor) fails :unordered_value
      } else {
        scale(edit map, factor)
        model = scaled_by_loop(model, factor)
      }
    }
  }

  expect_same(map, model)
}

test "scaling agrees with storing each product" (steps: List<Step>, seed: u16) {
  // Generated lists are short, so they seldom fill a row by themselves.
  var rng = random.new(seed)
  filling: List<Step> = List.filled_by(rng.below(80), _ => {
    at = rng.below(edges.size)
    number: Number = if rng.below(2) == 0 { :edge(at) } else { :negated_edge(at) }
    :set(rng.below(key_count), rng.below(key_count), number)
  })

  var map = PairMap<Int, F64>.new(), model = PairMap<Int, F64>.new()
  for step in filling + steps { take_step(edit map, edit model, step) }

  // Taking the lowest pair each time brings any stale ranking to light.
  while model.lowest_pair() is some(pair) {
    expect map.remove(pair.first, pair.second) == model.remove(pair.first, pair.second)
    expect_same(map, model)
  }
}
