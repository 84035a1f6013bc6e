#!/bin/sh
# Releases a claim that rests on a ready linkage's promises, for keys and values that are lists.
# Their proofs take a long search, so moving a lemma has been enough to block this release.
# Run it from the package's folder.
. test/support/release.sh

cat > src/main.stet <<'END'
import local/pairmap { Clustering, PairMap }

type K = List<u8>
type V = List<F64>

fn by_nearest(edit map: PairMap<K, V>, limit: V) -> Clustering<K, V> {
  claim if succeeds {
    every merge in result.history { merge.value <= limit and merge.kept != merge.retired }
  }

  map.cluster_by_nearest(limit)
}

fn main() {
  var map = PairMap<K, V>.new()
  map.set([1], [2], [1.0])
  map.set([2], [3], [5.0])
  Console.print("{by_nearest(edit map, [2.0]).groups().size} groups")
}
END

echo '2 groups' | expect_release_prints
