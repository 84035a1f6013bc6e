#!/bin/sh
# Releases programs that cluster by their own rule, and claim never to panic as README.md says to.
. test/support/release.sh

# Takes the types of the keys and the values, and then a pair for the map to hold.
cluster_one_pair() {
  cat > src/main.stet <<END
import local/pairmap { PairMap }

fn group(edit map: PairMap<$1>) {
  claim never panics except [pairmap.one_more]

  map.cluster_by_rule((_, _, merging) => merging.between)
}

fn main() {
  var map = PairMap<$1>.new()
  map.set($2)
  group(edit map)
  Console.print("{map.size} pairs")
}
END

  echo '0 pairs' | expect_release_prints
}

cluster_one_pair 'Text, F64' '"a", "b", 1.0'
cluster_one_pair 'Int, Int' '1, 2, 1'

# This rule reads its sides, and the run has options and sized keys.
write_rule_program 'min(kept, retired)'
expect_release_prints <<'END'
1 [1, 2, 3]
4 [4]
9 [9]
3 groups
1-4 6
END

# A rule that fails doesn't count as one that panics.
cat > src/main.stet <<'END'
import local/pairmap { PairMap }

data NoAnswer {}

fn group(edit map: PairMap<Text, F64>) {
  claim never panics except [pairmap.one_more]

  map.cluster_by_rule((_, _, _) => fail NoAnswer {})
}

fn main() {
  var map = PairMap<Text, F64>.new()
  map.set("a", "b", 1.0)
  map.set("a", "c", 2.0)
  group(edit map) catch NoAnswer(_) { Console.print("the rule failed") }
  for pair in map.pairs() { Console.print("{pair.first} {pair.second} {pair.value}") }
}
END

expect_release_prints <<'END'
the rule failed
a b 1
a c 2
END
