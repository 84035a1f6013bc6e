#!/bin/sh
# A false claim about a map with sized keys still blocks a release, once the search has given up.
# Run it from the package's folder.
. test/support/importer.sh

cat > src/main.stet <<'END'
import local/pairmap { PairMap }

fn retire(edit map: PairMap<u32, Int>, kept: u32, retired: u32) {
  claim if succeeds { not map.has_key(kept) }

  map.merge(kept, retired, (_, _) => 1)
}

fn main() {
  var map = PairMap<u32, Int>.new()
  map.set(1, 2, 5)
  map.set(2, 3, 7)
  retire(edit map, 1, 2)
}
END

expect_release_refuses 4
