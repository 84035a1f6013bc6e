// Compares clustering with a plain version, which searches every two groups for each merge, and
// works out a ready linkage afresh from the pairs that were stored.

import pairmap { Clustering, Group, Merge, Merging, Pair, PairMap, Refusal, Sides, cluster_by_mean }
import random
import ./worlds { KeyCode, ValueCode, World, key_count }

type GroupCount = Int where -1 <= it <= key_count
type PairCount = Int where 0 <= it <= 100

// The pairs come from a seed, since generated lists are too short to fill a map.
data Job {
  seed: u16,
  pair_count: PairCount,
  further_keys: List<KeyCode>,
  limit: ValueCode?,
  group_count: GroupCount?,
}

fn Job.map<K: Key + Ordered + Copy + Owned, V: Ordered + Copy + Owned>(
  self,
  keys: [K],
  values: [V],
) -> PairMap<K, V> {
  var rng = random.new(@seed), map = PairMap<K, V>.new()
  for _ in 0..@pair_count {
    (a, b) = (rng.below(key_count), rng.below(key_count))
    if a != b {
      map.set(keys[a], keys[b], values[rng.below(values.size)]) catch _ {
        panic("no value is a NaN")
      }
    }
  }

  map
}

// What a run should give: its history, every cut, and the pairs that it leaves.
data Outcome<K, V> {
  history: List<Merge<K, V>>,
  cuts: List<List<Group<K>>>,
  left: List<Pair<K, V>>,
}

// The linkage is given the members of the new group and of a third, and then what a rule is given.
fn model_run<K: Key + Ordered + Copy + Owned, V: Ordered + Copy + Owned, E>(
  job: Job,
  keys: [K],
  values: [V],
  linkage: fn(List<K>, Group<K>, Sides<V>, Merging<V>) -> V? fails E,
) -> Outcome<K, V> fails E {
  var pairs = job.map(keys, values).pairs(), groups = List<Group<K>>()
  for code, key in keys {
    if job.further_keys.any(further => further == code) or pairs.any(pair => mentions(pair, key)) {
      groups.push(Group { key, members: [key] })
    }
  }

  var history = List<Merge<K, V>>(), cuts = [groups].list()
  loop {
    pairs.sort_by(pair => (pair.value, pair.first, pair.second))
    lowest = pairs.first() else break
    if job.limit is some(code) and lowest.value > values[code] { break }
    if job.group_count is some(count) and groups.size <= count { break }

    merging = groups.filter(group => mentions(lowest, group.key))
    [kept, retired] =
      merging.sorted_by(group => -group.members.size) else panic("a pair has two groups")
    members = (kept.members + retired.members).sorted()
    history.push(Merge {
      kept: kept.key,
      retired: retired.key,
      value: lowest.value,
      member_count: members.size,
    })

    groups.retain(group => not mentions(lowest, group.key))
    var next =
      pairs.filter(pair => not mentions(pair, kept.key) and not mentions(pair, retired.key))
    for third in groups {
      sides: Sides<V> = match (
        between(pairs, [kept.key], [third.key]).first(),
        between(pairs, [retired.key], [third.key]).first(),
      ) {
        (none, none) => continue
        (some(a), none) => :only_kept(a)
        (none, some(b)) => :only_retired(b)
        (some(a), some(b)) => :both(a, b)
      }

      told = Merging {
        between: lowest.value,
        kept_count: kept.members.size,
        retired_count: retired.members.size,
        third_count: third.members.size,
      }

      value = linkage(members, third, sides, told) else continue
      (first, second) = if kept.key < third.key {
        (kept.key, third.key)
      } else {
        (third.key, kept.key)
      }

      next.push(Pair { first, second, value })
    }

    groups.push(Group { key: kept.key, members })
    groups.sort_with((a, b) => a.key < b.key)
    cuts.push(groups)
    pairs = next
  }

  Outcome { history, cuts, left: pairs }
}

fn mentions<K: Equal, V>(pair: Pair<K, V>, key: K) -> Bool {
  pair.first == key or pair.second == key
}

fn between<K: Equal, V: Copy>(pairs: [Pair<K, V>], these: [K], those: [K]) -> List<V> {
  pairs.filter_map(pair => {
    crosses = these.any(key => mentions(pair, key)) and those.any(key => mentions(pair, key))
    if crosses { pair.value } else { none }
  })
}

fn expect_outcome<K: Key + Ordered + Copy + Owned, V: Ordered + Copy + Owned>(
  clustering: Clustering<K, V>,
  map: PairMap<K, V>,
  keys: [K],
  expected: Outcome<K, V>,
) {
  expect clustering.history == expected.history and map.pairs() == expected.left
  for count, cut in expected.cuts { expect clustering.groups_after(count) == cut }

  groups = expected.cuts[expected.history.size]
  expect clustering.groups() == groups and clustering.groups_after(expected.cuts.size) == groups
  for key in keys {
    expect clustering.group_of(key) == groups.first_where(group => group.members.has(key))?.key
  }
}

fn expect_extremes_agree<K: Key + Ordered + Copy + Owned, V: Ordered + Copy + Owned>(
  world: World<K, V>,
  job: Job,
) {
  World { keys, values, .. } = world
  limit = job.limit.map(code => values[code])
  further_keys = job.further_keys.map(code => keys[code])
  var map = job.map(keys, values)
  stored = map.pairs()

  nearest = map.cluster_by_nearest(limit, job.group_count, further_keys)
  lowest = model_run(
    job,
    keys,
    values,
    (members, third, _, _) => between(stored, members, third.members).min(),
  )
  expect_outcome(nearest, map, keys, lowest)

  map = job.map(keys, values)
  farthest = map.cluster_by_farthest(limit, job.group_count, further_keys)
  highest = model_run(
    job,
    keys,
    values,
    (members, third, _, _) => between(stored, members, third.members).max(),
  )
  expect_outcome(farthest, map, keys, highest)
}

test "nearest and farthest agree with the plain version, for every kind of key and value" (
  job: Job,
) {
  expect_extremes_agree(worlds.whole_numbers(), job)
  expect_extremes_agree(worlds.names_and_floats(), job)
  expect_extremes_agree(worlds.tuples_and_floats(), job)
  expect_extremes_agree(worlds.lists_and_lists(), job)
  expect_extremes_agree(worlds.records_and_records(), job)
}

fn plain_mean(values: [F64]) -> F64 {
  if values.has(F64.infinity()) and values.has(-F64.infinity()) { fail Refusal.unordered_value }
  values.sum() / F64(values.size)
}

// The sums of these are exact, so the two have to round alike, and settle the same ties.
test "means of whole numbers and infinities agree with the plain version" (job: Job) {
  (low, high) = each((-3.0, 9.0), (-3.0, F64.infinity()), (-F64.infinity(), F64.infinity()))
  keys = worlds.names_and_floats().keys
  values = [low, -1.0, 0.0, 1.0, 2.0, 3.0, high]
  limit = job.limit.map(code => values[code])
  further_keys = job.further_keys.map(code => keys[code])
  var map = job.map(keys, values)
  stored = map.pairs()

  expected = model_run(
    job,
    keys,
    values,
    (members, third, _, _) => plain_mean(between(stored, members, third.members)),
  ) catch _ {
    expect cluster_by_mean(edit map, limit, job.group_count, further_keys) fails :unordered_value
    expect map.pairs() == stored
    return
  }

  clustering = cluster_by_mean(edit map, limit, job.group_count, further_keys)
  expect_outcome(clustering, map, keys, expected)
}

const huge = F64.max_value()
const awkward: List<F64> = [-huge, -1e308, -0.1, -0.0, 5e-324, 0.1, 0.3, 1e308, huge]

test "a mean of awkward floats is right to within rounding, and lies among its values" (
  job: Job,
  start: KeyCode,
) {
  keys = worlds.whole_numbers().keys
  var map = job.map(keys, awkward[start % awkward.size..].first_items(each(1, 2, awkward.size)))
  stored = map.pairs()
  groups = cluster_by_mean(edit map, group_count: job.group_count).groups()
  for at, a in groups {
    for b in groups[..at] {
      values = between(stored, a.members, b.members)
      expect map.has(a.key, b.key) == not values.is_empty()
      mean = map.get(a.key, b.key) else continue
      expect values.any(value => value <= mean) and values.any(value => value >= mean)

      // The values are scaled down so that their sum can't overflow.
      plain = plain_mean(values.map(value => value / 128.0))
      expect values.any(value => (mean / 128.0 - plain).abs() <= value.abs() * 1e-16 + 1e-320)
    }
  }
}

data Question { third: Int, sides: Sides<Int>, merging: Merging<Int> }
data RuleFailed {}
type CallCount = Int where 0 <= it < 60

// Its answer depends on all that it's told, it drops some pairs, and it fails after enough calls.
fn lopsided_rule(question: Question, edit asked: List<Question>, patience: CallCount) -> Int? {
  asked.push(question)
  if asked.size > patience { fail RuleFailed {} }

  Merging { between, kept_count, retired_count, third_count } = question.merging
  mixed = match question.sides {
    :both(kept, retired) => 2 * kept - retired
    :only_kept(value) => value + 1
    :only_retired(value) => value - 1
  }

  value =
    (mixed + question.third + between + kept_count + 3 * retired_count - third_count).floor_mod(8)
  if value == 7 { none } else { value - 3 }
}

test "a rule is asked the same questions as in the plain version" (job: Job, patience: CallCount) {
  World { keys, values, .. } = worlds.whole_numbers()
  var map = job.map(keys, values), asked = List<Question>(), due = List<Question>()
  stored = map.pairs()

  expected: Outcome<Int, Int>? = model_run(job, keys, values, (_, third, sides, merging) => {
    lopsided_rule(Question { third: third.key, sides, merging }, edit due, patience)
  }) catch RuleFailed {} {
    none
  }

  clustering: Clustering<Int, Int>? = map.cluster_by_rule(
    (third, sides, merging) => lopsided_rule(
      Question { third, sides, merging },
      edit asked,
      patience,
    ),
    job.limit.map(code => values[code]),
    job.group_count,
    job.further_keys.map(code => keys[code]),
  ) catch RuleFailed {} {
    none
  }

  expect asked == due
  if clustering is some(found) and expected is some(outcome) {
    expect_outcome(found, map, keys, outcome)
  } else {
    expect clustering is none and expected is none and map.pairs() == stored
  }
}
