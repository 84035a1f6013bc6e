#!/bin/sh
# Releases claims that rest on the promises of each call, for whole-number keys of every size.
# A user's release has to find those proofs without proofs/found/. Run it from the package's folder.
. test/support/release.sh

for key in u8 u16 u32 u64 i8 i16 i32 i128 Int Size; do
  echo "== $key keys"
  cat > src/main.stet <<END
import local/pairmap { Clustering, PairMap, cluster_by_mean, scale }

type K = $key

fn fresh(key: K) -> PairMap<K, Int> {
  claim result.is_empty() and not result.has_key(key)

  PairMap.new()
}

fn link(edit map: PairMap<K, Int>, a: K, b: K, value: Int) {
  claim succeeds == (a != b)
  claim if succeeds { map.get(b, a) == value and map.has_key(a) and not map.is_empty() }
  claim if succeeds { map.keys().has(a) and map.key_count() > 0 }
  claim if succeeds { map.best_partner(a) is some(best) and best.value <= value }
  claim if succeeds { map.lowest_pair() is some(lowest) and lowest.value <= value }
  claim if succeeds { map.partners(a).any(partner => partner.key == b) }
  claim map.pairs().size == map.size

  map.set(a, b, value)
}

fn unlink(edit map: PairMap<K, Int>, a: K, b: K) {
  claim not map.has(b, a)

  map.remove(a, b)
}

fn forget(edit map: PairMap<K, Int>, key: K) {
  claim not map.keys().has(key) and map.best_partner(key) is none
  claim map.size == old map.size - (old map).partner_count(key)

  map.remove_key(key)
}

fn retire(edit map: PairMap<K, Int>, kept: K, retired: K) {
  claim succeeds == (kept != retired)
  claim if succeeds { not map.has_key(retired) } else { identical(map, old map) }

  map.merge(kept, retired, (_, _) => 1)
}

fn by_nearest(edit map: PairMap<K, Int>, limit: Int, key: K) -> Clustering<K, Int> {
  claim succeeds and every merge in result.history { merge.value <= limit }
  claim if succeeds and (old map).has_key(key) { result.group_of(key) is not none }
  claim if map.lowest_pair() is some(lowest) { lowest.value > limit }

  map.cluster_by_nearest(limit)
}

fn by_farthest(edit map: PairMap<K, Int>, key: K) -> Clustering<K, Int> {
  claim succeeds and result.groups_after(1).any(group => group.members.has(key))

  map.cluster_by_farthest(further_keys: [key])
}

fn by_rule(edit map: PairMap<K, Int>, key: K) -> Clustering<K, Int> {
  claim if succeeds { map.lowest_pair() is none } else { identical(map, old map) }
  claim if succeeds and (old map).has_key(key) { result.group_of(key) is not none }

  map.cluster_by_rule((_, _, merging) => merging.between)
}

fn by_mean(edit map: PairMap<K, F64>, key: K) -> Clustering<K, F64> {
  claim if succeeds { result.group_of(key) is not none } else { identical(map, old map) }

  cluster_by_mean(edit map, further_keys: [key])
}

fn double(edit map: PairMap<K, F64>, a: K, b: K) {
  claim map.has_key(a) == (old map).has_key(a)
  claim if succeeds and (old map).get(a, b) is some(value) {
    identical(map.get(a, b), some(value * 2.0))
  }

  scale(edit map, 2.0)
}

fn main() {
  var map = fresh(1), floats = PairMap<K, F64>.new()
  link(edit map, 1, 2, 3)
  unlink(edit map, 1, 3)
  forget(edit map, 3)
  retire(edit map, 4, 2)
  _ = (by_nearest(edit map, 0, 1), by_mean(edit floats, 1))
  double(edit floats, 1, 2)
  Console.print("{by_farthest(edit map, 5).groups().size} groups")
  Console.print("{by_rule(edit map, 1).history.size} merges")
}
END

  expect_release_prints <<'END'
2 groups
0 merges
END
done
