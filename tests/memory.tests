import pairmap { PairMap }
import random
import tasks

// Compares each new point with all the earlier ones, and then keeps just its three nearest.
fn nearest_neighbors(count: Size) -> PairMap<Int, F64> {
  var rng = random.new(1), map = PairMap<Int, F64>.new()
  points = List.filled_by(count, _ => rng.float())
  for a in 3..count {
    for b in 0..a { map.set(a, b, (points[a] - points[b]).abs()) }
    for far in map.partners(a)[3..] { map.remove(a, far.key) }
  }

  map
}

// Half a million pairs pass through the map, but it never holds as many as 4,000.
test "keeping each key's nearest few takes memory for those, and not for all that were tried" {
  size =
    tasks.isolated(limits: tasks.Limits { memory: 4 << 20 }, () => nearest_neighbors(1000).size)
  expect size == 3 * 997
}
