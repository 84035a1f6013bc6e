import pairmap { Pair, PairMap, Partner, Refusal }
import ./samples { listed }
import ./worlds { Route }

test "both orders of a pair reach one entry" {
  var miles = PairMap<Text, Int>.new()
  expect miles.is_empty()
  expect miles.set("Bath", "York", 230) is none
  expect miles.get("York", "Bath") == 230 and miles.has("York", "Bath")

  expect miles.set("York", "Bath", 225) == 230
  expect miles.get("Bath", "York") == 225 and miles.size == 1

  expect miles.remove("York", "Bath") == 225
  expect miles.remove("Bath", "York") is none
  expect not miles.has("Bath", "York") and miles.is_empty()
}

test "a key is there for as long as it has a pair" {
  var map = PairMap<Int, Int>.new()
  map.set(1, 2, 0)
  map.set(1, 3, 0)
  map.remove(1, 2)
  expect map.has_key(1) and map.has_key(3) and not map.has_key(2)
}

test "a key can't be paired with itself" {
  var map = PairMap<Int, Int>.new()
  expect map.set(1, 1, 0) fails :same_key
  expect map.is_empty() and not map.has_key(1)
  expect map.get(1, 1) is none and map.remove(1, 1) is none
}

test "a NaN is refused, even inside a value" {
  var map = PairMap<Int, F64>.new()
  map.set(1, 2, F64.infinity())
  expect map.set(1, 2, F64.nan()) fails :unordered_value
  expect map.get(1, 2) == F64.infinity()

  var routes = PairMap<Int, Route>.new()
  expect routes.set(1, 2, Route { hours: F64.nan(), changes: 1 }) fails :unordered_value

  var lists = PairMap<Int, List<F64>>.new()
  expect lists.set(1, 2, [1.0, F64.nan()]) fails :unordered_value
}

test "a refusal says why" {
  expect "{Refusal.same_key}" == "a key can't be paired or merged with itself"
  expect "{Refusal.unordered_value}" == "a value can't be or hold a NaN"
}

test "the best partner follows each change" {
  var map = PairMap<Text, Int>.new()
  expect map.best_partner("a") is none

  map.set("a", "b", 5)
  map.set("c", "a", 3)
  map.set("a", "d", 4)
  expect map.best_partner("a") == Partner<Text, Int> { key: "c", value: 3 }

  map.set("a", "c", 9)
  expect map.best_partner("a") == Partner<Text, Int> { key: "d", value: 4 }
  expect map.best_partner("c") == Partner<Text, Int> { key: "a", value: 9 }

  map.remove("d", "a")
  expect map.best_partner("a") == Partner<Text, Int> { key: "b", value: 5 }
  expect map.best_partner("d") is none
}

test "ties go by key order, whichever pair was stored first" {
  tied = [(4, 1), (3, 2), (1, 5), (4, 2)]
  start = each(0..4)
  var map = PairMap<Int, Int>.new()
  expect map.lowest_pair() is none

  for (a, b) in tied[start..] + tied[..start] { map.set(a, b, 7) }
  expect map.best_partner(2) == Partner { key: 3, value: 7 }
  expect map.lowest_pair() == Pair { first: 1, second: 4, value: 7 }
}

test "the two zeros tie, and infinities and extreme keys rank like any others" {
  var map = PairMap<Int, F64>.new()
  map.set(0, Int.max_value(), -0.0)
  map.set(0, Int.min_value(), 0.0)
  map.set(0, 1, F64.infinity())
  expect map.best_partner(0)?.key == Int.min_value()
  expect map.best_partner(1) == Partner { key: 0, value: F64.infinity() }

  map.set(2, 1, -F64.infinity())
  expect map.lowest_pair() == Pair { first: 1, second: 2, value: -F64.infinity() }
}

test "partners and pairs are listed from the lowest up, and keys in their own order" {
  var map = PairMap<Text, Int>.new()
  expect map.keys().is_empty() and map.pairs().is_empty() and map.partners("b").is_empty()

  map.set("d", "b", 1)
  map.set("b", "a", 2)
  map.set("c", "b", 1)
  expect map.keys() == ["a", "b", "c", "d"] and map.key_count() == 4
  expect map.partners("b").map(partner => "{partner.key}{partner.value}") == ["c1", "d1", "a2"]
  expect map.partner_count("b") == 3 and map.partner_count("z") == 0
  expect listed(map) == ["b-c 1", "b-d 1", "a-b 2"]
}

test "removing a key removes all its pairs, and its partners fall back on their next best" {
  var map = PairMap<Text, Int>.new()
  map.set("hub", "a", 1)
  map.set("b", "hub", 2)
  map.set("hub", "leaf", 3)
  map.set("a", "b", 9)

  expect map.remove_key("hub") == 3 and map.remove_key("hub") == 0
  expect map.keys() == ["a", "b"] and map.size == 1
  expect map.best_partner("a")?.key == "b" and map.lowest_pair()?.value == 9
}
