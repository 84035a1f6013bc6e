#!/bin/sh
# README.md's claim never to panic is released if the rule can't panic, and isn't if it can.
. test/support/importer.sh

# Takes what the rule gives when it has both sides.
write_program() {
  cat > src/main.stet <<END
import local/pairmap { PairMap }

fn count_groups(edit map: PairMap<u32, Int>) -> Int {
  claim never panics except [pairmap.one_more]

  clustering = map.cluster_by_rule(
    (_, sides, _) => match sides {
      :both(kept, retired) => $1
      :only_kept(value) | :only_retired(value) => value
    },
    limit: 5,
    further_keys: [9],
  )
  groups = clustering.groups()
  for group in groups { Console.print("{group.key} {group.members}") }
  groups.size
}

fn main() {
  var map = PairMap<u32, Int>.new()
  map.set(1, 2, 1)
  map.set(2, 3, 4)
  map.set(1, 3, 9)
  map.set(3, 4, 6)
  Console.print("{count_groups(edit map)} groups")
  for pair in map.pairs() { Console.print("{pair.first}-{pair.second} {pair.value}") }
}
END
}

write_program 'min(kept, retired)'
expect_release_prints <<'END'
1 [1, 2, 3]
4 [4]
9 [9]
3 groups
1-4 6
END

write_program 'kept / retired'
expect_release_refuses 4
