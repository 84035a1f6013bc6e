// Runs large maps, checks their answers and prints how long each job took.

import pairmap { PairMap }
import random

// Merging the lowest pair under the minimum rule finds a minimum spanning tree. For points on a
// line, that's the gaps between neighbors.
fn cluster_points(count: Size) {
  var rng = random.new(1), map = PairMap<Int, F64>.new()
  points = List.filled_by(count, _ => rng.float())
  timed("store all the pairs of {count} keys", () => {
    for a in 0..count {
      for b in 0..a { map.set(a, b, (points[a] - points[b]).abs()) }
    }
  })

  var merged_at = List<F64>()
  timed("merge them into one", () => {
    while map.lowest_pair() is some(pair) {
      between = map.merge(pair.first, pair.second, (_, sides) => {
        if sides is :both(a, b) { min(a, b) } else { panic("every pair has a value") }
      })

      merged_at.push(between else panic("the lowest pair has a value"))
    }
  })

  in_order = points.sorted()
  gaps = List.filled_by(count - 1, i => in_order[i + 1] - in_order[i])
  if merged_at != gaps.sorted() { panic("the merges weren't at the gaps between neighbors") }
}

// This would take quadratic time if losing a best partner meant searching for the next.
fn drain_hub(count: Size) {
  var rng = random.new(2), map = PairMap<Int, Int>.new()
  var by_rank = List.filled_by(count, i => i + 1)
  rng.shuffle(edit by_rank)
  timed("give one key {count} partners", () => {
    for rank, partner in by_rank { map.set(0, partner, count - rank) }
  })

  timed("remove its best partner until none is left", () => {
    for partner in reverse by_rank {
      if map.best_partner(0)?.key != partner { panic("the best partner should be {partner}") }
      map.remove_key(partner)
    }
  })

  if map.key_count() != 0 { panic("a key outlived its pairs") }
}

fn timed<E>(job: Str, run: fn() fails E) fails E {
  start = Clock.monotonic()
  run()
  Console.print("{job}: {(Clock.monotonic() - start).ms()} ms")
}

fn main() {
  cluster_points(2000)
  drain_hub(1_000_000)
}
