import pairmap { PairMap, Sides }
import ./samples { listed, map_of }

// The keys to merge are a and b. Both know x, only a knows y, and only b knows w.
fn sample() -> PairMap<Text, F64> {
  map_of([
    ("a", "b", 1.0),
    ("y", "a", 4.0),
    ("a", "x", 2.0),
    ("x", "b", 3.0),
    ("b", "w", 6.0),
    ("x", "z", 7.0),
  ])
}

fn total(_third: Text, sides: Sides<F64>) -> F64? {
  match sides {
    :both(kept, retired) => kept + retired
    :only_kept(value) | :only_retired(value) => value
  }
}

test "a merge combines values, retires a key and hands back the value between the two" {
  var map = sample()
  expect map.merge("a", "b", total) == 1.0
  expect listed(map) == ["a-y 4", "a-x 5", "a-w 6", "x-z 7"] and not map.has_key("b")
  expect map.best_partner("w")?.key == "a" and map.lowest_pair()?.second == "y"
}

test "the rule is told which side has no value, once for each third key, in key order" {
  var map = sample(), calls = List<(Text, Sides<F64>)>()
  map.merge("a", "b", (third, sides) => {
    calls.push((third, sides))
    0.0
  })

  expect calls == [("w", :only_retired(6.0)), ("x", :both(2.0, 3.0)), ("y", :only_kept(4.0))]
}

test "a rule that returns none leaves that third key unpaired" {
  var map = sample()
  map.merge("a", "b", (_, sides) => if sides is :both(a, b) { max(a, b) } else { none })
  expect listed(map) == ["a-x 3", "x-z 7"] and map.keys() == ["a", "x", "z"]
}

test "the two keys needn't be paired" {
  var map = sample()
  expect map.merge("z", "a", total) is none
  expect listed(map) == ["b-z 1", "b-x 3", "y-z 4", "b-w 6", "x-z 9"]
}

test "merging into a new key renames one, and a new key's merge only asks about the kept side" {
  var map = sample()
  expect map.merge("c", "b", total) is none
  expect listed(map) == ["a-c 1", "a-x 2", "c-x 3", "a-y 4", "c-w 6", "x-z 7"]

  expect map.merge("x", "new", (_, sides) => if sides is :only_kept(value) { -value } else { none })
    is none
  expect listed(map) == ["x-z -7", "c-x -3", "a-x -2", "a-c 1", "a-y 4", "c-w 6"]
}

test "merging the last pair empties the map" {
  var map = PairMap<Text, F64>.new()
  map.set("a", "b", 1.0)
  expect map.merge("b", "a", total) == 1.0
  expect map.is_empty() and map.key_count() == 0 and map.lowest_pair() is none
  expect map.merge("b", "a", total) is none
}

data NoPrice { key: Text }

test "a merge that fails changes nothing, however far it had got" {
  var map = sample()
  bad = each("w", "x", "y")
  expect map.merge("a", "a", total) fails :same_key
  expect map.merge("a", "b", (third, _) => if third == bad {
    F64.nan()
  } else {
    0.0
  }) fails :unordered_value

  expect map.merge("a", "b", (third, _) => if third == bad {
    fail NoPrice { key: third }
  } else {
    0.0
  }) fails NoPrice { key: bad }

  // The rule's own failure wins over a NaN that it gave earlier.
  expect map.merge("a", "b", (third, _) => if third == "y" {
    fail NoPrice { key: third }
  } else {
    F64.nan()
  }) fails NoPrice { key: "y" }

  expect listed(map) == listed(sample())
}

test "a refusal from the rule's own use of another map is passed on like any failure" {
  var map = sample(), other = PairMap<Text, F64>.new()
  expect map.merge("a", "b", (third, _) => other.set("x", third, 0.0)) fails :same_key
  expect listed(map) == listed(sample())
}
