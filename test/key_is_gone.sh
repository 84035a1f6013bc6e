#!/bin/sh
# Releases programs whose keys are sized integers, and which claim that a key has left the map.
#
# It takes the types of key to try, which slow/sized_keys.sh varies.
. test/support/importer.sh

merge_a_key() {
  cat > src/main.stet <<END
import local/pairmap { PairMap }

fn retire(edit map: PairMap<$1, Int>, kept: $1, retired: $1) {
  claim if succeeds { not map.has_key(retired) }

  map.merge(kept, retired, (_, _) => 1)
}

fn main() {
  var map = PairMap<$1, Int>.new()
  map.set(1, 2, 5)
  map.set(2, 3, 7)
  retire(edit map, 1, 2)
  for pair in map.pairs() { Console.print("{pair.first}-{pair.second} {pair.value}") }
}
END

  echo '1-3 1' | expect_release_prints
}

remove_a_key() {
  cat > src/main.stet <<END
import local/pairmap { PairMap }

fn forget(edit map: PairMap<$1, Int>, key: $1) {
  claim not map.has_key(key)

  map.remove_key(key)
}

fn main() {
  var map = PairMap<$1, Int>.new()
  map.set(1, 2, 5)
  map.set(2, 3, 7)
  forget(edit map, 1)
  for pair in map.pairs() { Console.print("{pair.first}-{pair.second} {pair.value}") }
}
END

  echo '2-3 7' | expect_release_prints
}

for key in ${*:-u32 i8}; do
  merge_a_key "$key"
  remove_a_key "$key"
done
