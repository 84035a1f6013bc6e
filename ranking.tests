import random

test "the least entry has the lowest value, and then the smallest key" {
  var ranking = Ranking<Text, Int>.new()
  expect ranking.least_key() is none and ranking.least_value() is none

  _ = ranking.set("c", 1)
  _ = ranking.set("a", 2)
  _ = ranking.set("b", 1)
  expect ranking.least_key() == "b" and ranking.least_value() == 1

  expect ranking.set("b", 3) == 1
  expect ranking.least_key() == "c"

  expect ranking.remove("c") == 1 and ranking.remove("c") is none
  expect ranking.least_key() == "a" and ranking.least_value() == 2
}

fn expect_agreement(ranking: Ranking<Int, Int>, model: Map<Int, Int>) {
  least = model.map((key, value) => (value, key)).min()
  expect ranking.entries == model
  expect ranking.least_value() == least.map(entry => entry.0)
  expect ranking.least_key() == least.map(entry => entry.1)
}

// With up to 100 keys the tree has seven levels, and with 30 values there are many ties.
test "it agrees with a search of a plain Map as it grows and empties" (seed: u16) {
  var rng = random.new(seed), ranking = Ranking<Int, Int>.new(), model = Map<Int, Int>()
  for _ in 0..300 {
    key = rng.below(100)
    if rng.below(4) == 0 {
      expect ranking.remove(key) == model.swap_remove(key)
    } else {
      value = rng.below(30)
      expect ranking.set(key, value) == model.put(key, value)
    }

    expect_agreement(ranking, model)
  }

  // Taking the least each time brings any stale result up to the root.
  while ranking.least_key() is some(least) {
    key = copy least
    expect ranking.remove(key) == model.swap_remove(key)
    expect_agreement(ranking, model)
  }
}

test "it ranks its entries afresh when all their values are replaced" (seed: u16) {
  var rng = random.new(seed), ranking = Ranking<Int, Int>.new(), model = Map<Int, Int>()
  for _ in 0..rng.below(150) {
    (key, value) = (rng.below(100), rng.below(30))
    expect ranking.set(key, value) == model.put(key, value)
  }

  ranking.replace_values(ranking.entries.map((key, value) => (key - 7 * value).floor_mod(20)))
  model = Map.of_pairs(model.map((key, value) => (key, (key - 7 * value).floor_mod(20))))
  expect_agreement(ranking, model)

  while ranking.least_key() is some(least) {
    key = copy least
    expect ranking.remove(key) == model.swap_remove(key)
    expect_agreement(ranking, model)
  }
}
