#!/bin/sh
# Releases a program that puts README.md's claim never to panic on every call of the package.
#
# proved.stet can't stand in for this. A release searches for the proof again with the user's own
# types and rules, and a rule may have side effects, which the package's claims don't allow.
#
# It takes the types of the keys and the values, which slow/never_panics_for_each_type.sh varies.
. test/support/release.sh

cat > src/main.stet <<END
import local/pairmap { Clustering, Merging, PairMap, Sides, cluster_by_mean, scale }

type K = ${1:-Text}
type V = ${2:-F64}
data NoAnswer {}

// A record that K or V can be.
pub data Stop { line: u8, name: Text }
Stop is Ordered

fn look(map: PairMap<K, V>, a: K, b: K) {
  claim never panics except [pairmap.one_more]

  _ = (map.is_empty(), map.get(a, b), map.has(a, b), map.has_key(a), map.size)
  _ = (map.key_count(), map.keys(), map.partner_count(a), map.partners(a), map.pairs())
  _ = (map.best_partner(a), map.lowest_pair())
}

fn change(edit map: PairMap<K, V>, a: K, b: K, value: V) {
  claim never panics except [pairmap.one_more]

  map.remove(a, b)
  map.remove_key(a)
  map.set(a, b, value)
  map.merge(a, b, (_, _) => value)
  map = PairMap.new()
}

fn by_extremes(edit map: PairMap<K, V>, limit: V?, count: Int?, keys: [K]) -> Clustering<K, V> {
  claim never panics except [pairmap.one_more]

  map.cluster_by_nearest(limit, count, keys)
  map.cluster_by_farthest(limit, count, keys)
}

fn read(clustering: Clustering<K, V>, key: K, cut: Int) {
  claim never panics except [pairmap.one_more]

  _ = (clustering.history, clustering.groups(), clustering.groups_after(cut))
  _ = clustering.group_of(key)
}

fn with_floats(edit map: PairMap<K, F64>, factor: F64, limit: F64?, count: Int?, keys: [K]) {
  claim never panics except [pairmap.one_more]

  scale(edit map, factor)
  cluster_by_mean(edit map, limit, count, keys)
}

fn larger_side(_third: K, sides: Sides<V>, merging: Merging<V>) -> V? {
  :both(kept, retired) = sides else return none
  if merging.kept_count > merging.retired_count { kept } else { retired }
}

fn by_pure_rule(edit map: PairMap<K, V>, limit: V?, count: Int?, keys: [K]) {
  claim never panics except [pairmap.one_more]

  map.cluster_by_rule(larger_side, limit, count, keys)
}

// These rules print, fail, loop and change what they capture, which includes a second map.
fn by_rules_with_effects(edit map: PairMap<K, V>, edit other: PairMap<K, V>, a: K, b: K) {
  claim never panics except [pairmap.one_more]

  var asked = List<K>()
  map.merge(a, b, (third, _) => {
    Console.print("asked")
    asked.push(third)
    if other.remove(a, third) is some(value) { value } else { fail NoAnswer {} }
  })

  map.cluster_by_rule((third, _, merging) => {
    Console.print("asked about {merging.kept_count + merging.retired_count} members")
    for key in asked { other.set(key, third, merging.between) }
    if merging.third_count > 5 { fail NoAnswer {} }
    other.best_partner(third)?.value
  })
}

fn main() {
  // The claims are about every map, so it's enough that these calls are built.
  var map = PairMap<K, V>.new(), other = PairMap<K, V>.new(), floats = PairMap<K, F64>.new()
  if map.lowest_pair() is some(pair) {
    look(map, pair.first, pair.second)
    change(edit map, pair.first, pair.second, pair.value)
    read(by_extremes(edit map, none, none, []), pair.first, 0)
    with_floats(edit floats, 2.0, none, none, [])
    by_pure_rule(edit map, none, none, [])
    by_rules_with_effects(edit map, edit other, pair.first, pair.second)
  }

  Console.print("released")
}
END

echo released | expect_release_prints
