# The programs that more than one script releases. release.sh sources this.
# Each has its claim on line 4, which is the line to give expect_release_refuses.

# Changes a map that holds 1-2 5 and 2-3 7, and prints the pairs that are left. It takes the type of
# the keys, the change and a claim about it. Those can name the keys a and b, which are 1 and 2.
write_change_program() {
  cat > src/main.stet <<END
import local/pairmap { PairMap }

fn change(edit map: PairMap<$1, Int>, a: $1, b: $1) {
  claim $3

  $2
}

fn main() {
  var map = PairMap<$1, Int>.new()
  map.set(1, 2, 5)
  map.set(2, 3, 7)
  change(edit map, 1, 2)
  for pair in map.pairs() { Console.print("{pair.first}-{pair.second} {pair.value}") }
}
END
}

# Clusters a map with u32 keys by its own rule, under README.md's claim never to panic. It takes
# what the rule gives when it has both sides, which are named kept and retired.
write_rule_program() {
  cat > src/main.stet <<END
import local/pairmap { PairMap }

fn count_groups(edit map: PairMap<u32, Int>) -> Int {
  claim never panics except [pairmap.one_more]

  clustering = map.cluster_by_rule(
    (_, sides, _) => match sides {
      :both(kept, retired) => $1
      :only_kept(value) | :only_retired(value) => value
    },
    limit: 5,
    further_keys: [9],
  )
  groups = clustering.groups()
  for group in groups { Console.print("{group.key} {group.members}") }
  groups.size
}

fn main() {
  var map = PairMap<u32, Int>.new()
  map.set(1, 2, 1)
  map.set(2, 3, 4)
  map.set(1, 3, 9)
  map.set(3, 4, 6)
  Console.print("{count_groups(edit map)} groups")
  for pair in map.pairs() { Console.print("{pair.first}-{pair.second} {pair.value}") }
}
END
}
