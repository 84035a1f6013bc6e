import pairmap { PairMap }
import random
import sim
import tasks

// Compares each new point with all the earlier ones, and then keeps just its three nearest.
fn nearest_neighbors(count: Size) -> PairMap<Int, F64> {
  var rng = random.new(1), map = PairMap<Int, F64>.new()
  points = List.filled_by(count, _ => rng.float())
  for a in 3..count {
    for b in 0..a { map.set(a, b, (points[a] - points[b]).abs()) }
    for far in map.partners(a)[3..] { map.remove(a, far.key) }
  }

  map
}

// Half a million pairs pass through the map, but it never holds as many as 4,000.
test "keeping each key's nearest few takes memory for those, and not for all that were tried" {
  size =
    tasks.isolated(limits: tasks.Limits { memory: 4 << 20 }, () => nearest_neighbors(1000).size)
  expect size == 3 * 997
}

const key_count = 500

type Hub = Int where 0 <= it < 4
type Few = Int where 0 <= it < 8

// Each step adds hundreds of pairs, or removes hundreds by one of the calls that can. Those that
// remove spare the first few keys.
type Step =
  | pair_with_all(Hub)
  | remove_pairs(Hub, spared: Few)
  | remove_keys(spared: Few)
  | merge_keys(spared: Few)
  | merge_and_drop_pairs(Hub, Hub, spared: Few)

type Steps = List<Step> where it.size <= 16

fn take_step(edit map: PairMap<Int, Int>, step: Step) {
  match step {
    :pair_with_all(hub) => for key in 0..key_count {
      if key != hub { map.set(hub, key, key) }
    }
    :remove_pairs(hub, spared) => for key in spared..key_count { map.remove(hub, key) }
    :remove_keys(spared) => for key in spared..key_count { map.remove_key(key) }
    :merge_keys(spared) => for key in spared + 1..key_count { map.merge(spared, key, (_, _) => 0) }
    :merge_and_drop_pairs(kept, retired, spared) => if kept != retired {
      map.merge(kept, retired, (third, _) => if third < spared { 0 } else { none })
    }
  }
}

// A copy gets hash tables as large as the original's, so it shows the room that's left in those.
fn bytes_in_copy(map: PairMap<Int, Int>) -> Int {
  var copies = List<PairMap<Int, Int>>()
  bytes = sim.bytes_allocated(() => copies.push(copy map))
  expect copies[0].size == map.size
  bytes
}

test "a map takes about as much memory as a new one with the same pairs" (steps: Steps) {
  var map = PairMap<Int, Int>.new()
  for step in steps {
    take_step(edit map, step)

    var fresh = PairMap<Int, Int>.new()
    for pair in map.pairs() { fresh.set(pair.first, pair.second, pair.value) }
    expect bytes_in_copy(map) <= 4 * bytes_in_copy(fresh)
  }
}
