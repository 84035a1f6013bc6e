// Runs large maps, checks their answers and prints how long each job took.

import pairmap { Clustering, Merge, Pair, PairMap, Partner, cluster_by_mean, scale }
import random

// Merging the lowest pair under the minimum rule finds a minimum spanning tree. For points on a
// line, that's the gaps between neighbors.
fn cluster_points(count: Size) {
  var rng = random.new(1), map = PairMap<Int, F64>.new()
  points = List.filled_by(count, _ => rng.float())
  timed("store all the pairs of {count} keys", () => {
    for a in 0..count {
      for b in 0..a { map.set(a, b, (points[a] - points[b]).abs()) }
    }
  })

  var merged_at = List<F64>()
  timed("merge them into one", () => {
    while map.lowest_pair() is some(pair) {
      between = map.merge(pair.first, pair.second, (_, sides) => {
        if sides is :both(a, b) { min(a, b) } else { panic("every pair has a value") }
      })

      merged_at.push(between else panic("the lowest pair has a value"))
    }
  })

  in_order = points.sorted()
  gaps = List.filled_by(count - 1, i => in_order[i + 1] - in_order[i])
  if merged_at != gaps.sorted() { panic("the merges weren't at the gaps between neighbors") }
}

// This would take quadratic time if losing a best partner meant searching for the next.
fn drain_hub(count: Size) {
  var rng = random.new(2), map = PairMap<Int, Int>.new()
  var by_rank = List.filled_by(count, i => i + 1)
  rng.shuffle(edit by_rank)
  timed("give one key {count} partners", () => {
    for rank, partner in by_rank { map.set(0, partner, count - rank) }
  })

  timed("remove its best partner until none is left", () => {
    for partner in reverse by_rank {
      if map.best_partner(0)?.key != partner { panic("the best partner should be {partner}") }
      map.remove_key(partner)
    }
  })

  if map.key_count() != 0 { panic("a key outlived its pairs") }
}

type Linkage = nearest | farthest | mean

fn cluster(shape: Str, map: PairMap<Int, F64>, linkage: Linkage) -> Clustering<Int, F64> {
  var left = copy map
  start = Clock.monotonic()
  clustering = match linkage {
    :nearest => left.cluster_by_nearest()
    :farthest => left.cluster_by_farthest()
    :mean => cluster_by_mean(edit left)
  }

  took = Clock.monotonic() - start
  Console.print("cluster {shape} by {linkage.name}: {took.ms()} ms")
  if took > 10s { panic("that should take well under ten seconds") }

  [group] = clustering.groups() else panic("every key should end in one group")
  if group.members != map.keys() or not left.is_empty() { panic("a key or a pair was left out") }
  clustering
}

// This would take quadratic time if each merge visited the kept key's partners.
fn cluster_hub(count: Size) {
  var map = PairMap<Int, F64>.new()
  for key in 0..count { map.set(count, key, F64(count - key)) }

  expected = List.filled_by(count, done => Merge {
    kept: count - 1,
    retired: if done == 0 { count } else { count - 1 - done },
    value: F64(done + 1),
    member_count: done + 2,
  })

  for linkage in Linkage.all {
    clustering = cluster("a hub with {count} partners", map, linkage)
    if clustering.history != expected { panic("the hub should take in its partners in turn") }
  }
}

// With one value everywhere, every merge is settled by a tie.
fn cluster_grid(side: Size, value_count: Size) {
  var rng = random.new(3), map = PairMap<Int, F64>.new()
  for key in 0..side * side {
    if key % side > 0 { map.set(key, key - 1, F64(rng.below(value_count))) }
    if key >= side { map.set(key, key - side, F64(rng.below(value_count))) }
  }

  for linkage in Linkage.all {
    _ = cluster(
      "a {side} by {side} grid of {value_count.with_noun("value", "values")}",
      map,
      linkage,
    )
  }
}

fn scale_all_pairs() {
  var map = PairMap<Int, F64>.new()
  for a in 0..2000 {
    for b in a + 1..2000 { map.set(a, b, F64(2000 * a + b)) }
  }

  var looped = copy map
  by_loop = timed("double all the pairs of 2000 keys in a loop", () => {
    for pair in looped.pairs() { looped.set(pair.first, pair.second, pair.value * 2.0) }
  })

  by_call = timed("scale them by 2", () => scale(edit map, 2.0))
  if by_call > by_loop / 2 { panic("scaling should take under half of the loop's time") }

  if map.size != 1_999_000
      or map.lowest_pair() != Pair { first: 0, second: 1, value: 2.0 }
      or map.best_partner(1999) != Partner { key: 0, value: 3998.0 }
      or map.get(1998, 1999) != 7_995_998.0
      or map.pairs() != looped.pairs() {
    panic("every value should be doubled")
  }
}

// Here there are as many keys as pairs, and the factor reverses their order.
fn scale_hub(count: Size) {
  var map = PairMap<Int, F64>.new()
  for key in 1..=count { map.set(0, key, F64(key)) }

  took = timed("scale a hub with {count} partners by -1", () => scale(edit map, -1.0))
  if took > 10s { panic("that should take well under ten seconds") }
  if map.lowest_pair() != Pair<Int, F64> { first: 0, second: count, value: -F64(count) } {
    panic("the highest pair should now be the lowest")
  }
}

fn timed<E>(job: Str, run: fn() fails E) -> ignorable Duration fails E {
  start = Clock.monotonic()
  run()
  took = Clock.monotonic() - start
  Console.print("{job}: {took.ms()} ms")
  took
}

fn main() {
  cluster_points(2000)
  drain_hub(1_000_000)
  cluster_hub(200_000)
  cluster_grid(300, value_count: 1)
  cluster_grid(300, value_count: 1_000_000)
  scale_all_pairs()
  scale_hub(1_000_000)
}
