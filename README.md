# pairmap
This Stet package stores values that belong to two things at once, in no particular order, such as distances, compatibility ratings or shared expenses. Its map always knows each key's lowest-valued partner, and the lowest pair overall. You can merge two keys under a rule that you supply, or cluster the whole map in one call.

## Getting started
Add the package to a Stet project with `stet add PATH_TO_THIS_FOLDER local/pairmap`. Then put this program in src/main.stet, and run it with `stet run`. It stores what four people have spent together, finds one's best partner, and merges two of them.

```stet
import local/pairmap { PairMap }

fn main() {
  var spent = PairMap<Text, Int>.new()
  spent.set("Ann", "Bob", 30)
  spent.set("Cy", "Ann", 12)
  spent.set("Bob", "Cy", 5)
  spent.set("Bob", "Di", 8)

  if spent.best_partner("Cy") is some(best) {
    Console.print("Cy spent least with {best.key}: {best.value}")
  }

  // Ann takes over Bob's accounts.
  between = spent.merge("Ann", "Bob", (_third, sides) => match sides {
    :both(ann, bob) => ann + bob
    :only_kept(amount) | :only_retired(amount) => amount
  })

  if between is some(amount) { Console.print("Ann and Bob had {amount} between them") }
  for partner in spent.partners("Ann") { Console.print("Ann and {partner.key}: {partner.value}") }
}
```

It prints this:

```text
Cy spent least with Bob: 5
Ann and Bob had 30 between them
Ann and Di: 8
Ann and Cy: 17
```

demo/main.stet is a longer program, which clusters cities by distance. Build it with `stet build demo/main.stet -o tmp/demo`.

## Calls
Keys and values can be of any types that have `<`: numbers, text, tuples, lists, or records that say `is Ordered`. Only values may be floats. To rank the highest first, store negated values.

| Call | What it does | Time |
|-|-|-|
| `set(a, b, value)` | Stores a pair's value, and returns the one that it replaces, if any. | log |
| `get(a, b)`, `has(a, b)` | Looks up a pair, in either order. | constant |
| `remove(a, b)` | Removes a pair, and returns its value, if any. | log |
| `remove_key(key)` | Removes all of a key's pairs, and returns how many there were. | log for each pair |
| `merge(kept, retired, rule)` | Merges two keys, and returns the value between them, if any. | log for each of their pairs |
| `scale(edit map, factor)` | Multiplies every value by the factor. It's only for F64 values, which is why it isn't a method. | constant for each pair |
| `best_partner(key)` | Returns the lowest `Partner { key, value }`, if any. A tie goes to the smaller key. | constant |
| `lowest_pair()` | Returns the lowest `Pair { first, second, value }`, if any, with `first < second`. A tie goes to the smaller `first`, and then the smaller `second`. | constant |
| `partners(key)`, `pairs()` | Lists those from the lowest up, with ties in the same order. | a sort |
| `keys()` | Lists the keys, in key order. | a sort |
| `size`, `is_empty()`, `key_count()`, `partner_count(key)`, `has_key(key)` | `size` counts each pair once. A key is there for as long as it has a pair. | constant |

"Log" is logarithmic in the number of keys, even when a key loses its best partner. Times are amortized, and include hash lookups. With Int keys and F64 values, storing all two million pairs of 2,000 keys took about a second and under 300 MB, and merging them down to one key took about three seconds.

Memory is in proportion to the pairs that the map holds now, however many it has held before.

### Merging
The rule is called as `rule(third, sides)`, once for each other key that's a partner of either, in key order. `sides` is `:both(kept, retired)`, `:only_kept(value)` or `:only_retired(value)`. The rule returns the kept key's new value toward `third`, or `none` to leave them unpaired. It may also fail, and `merge` passes that failure on.

The two keys needn't be paired with each other, or be in the map at all. So to rename a key, merge it into a new one.

### Scaling
Import `scale` beside `PairMap`, and `scale(edit km, 1000.0)` turns kilometers into meters. Each value becomes its product with the factor, rounded as that one multiplication is. Values that you store later, and clustering results that you already have, aren't affected.

The factor may be negative, zero or infinite. Best partners and the lowest pair follow the new values, and values that have become equal tie like any others. Scaling all two million pairs of 2,000 keys took about 30 ms, where listing them and storing each again took about 500 ms.

### Clustering
This program groups cities until no two groups are within a mean distance of 1,000 km.

```stet
import local/pairmap { PairMap, cluster_by_mean }

fn main() {
  var km = PairMap<Text, F64>.new()
  km.set("London", "Paris", 340.0)
  km.set("Berlin", "London", 930.0)
  km.set("Berlin", "Paris", 880.0)
  km.set("Lisbon", "Paris", 1450.0)

  clustering = cluster_by_mean(edit km, limit: 1000.0, further_keys: ["Oslo"])
  for group in clustering.groups() { Console.print("{group.key}: {group.members.join(" ")}") }
}
```

It prints each group's key, and then its members:

```text
Lisbon: Lisbon
London: Berlin London Paris
Oslo: Oslo
```

Each key starts as a group of one. A run keeps merging the lowest pair. The group with more members keeps its key, and between equals the smaller key is kept. A group counts even when it has no pair left. The map ends up holding the values between the final groups and remembers nothing else, so a second run starts from groups of one.

| Call | The value between two groups |
|-|-|
| `map.cluster_by_nearest()` | The lowest that was stored between their members when the run began. |
| `map.cluster_by_farthest()` | The highest of those. |
| `cluster_by_mean(edit map)` | The mean of those. It may be off by rounding, but never lies outside them. It's only for F64 values, which is why it isn't a method. |
| `map.cluster_by_rule(rule)` | What `rule(third, sides, merging)` gives. It's called as a merge's rule is, and may give `none` or fail. `merging` has the value `between` the two merging groups, and the `kept_count`, `retired_count` and `third_count` of members before that merge. |

The first three leave out missing pairs, and groups with no stored pair between them are unpaired. All four take these options, and stop when no pair is left.

| Option | What it does |
|-|-|
| `limit` | Stops when the lowest pair is above it. A pair exactly at the limit is merged. |
| `group_count` | Stops when there are no more groups than this. |
| `further_keys` | Adds keys that may have no pair. Naming one twice, or one that's in the map, is harmless. |

| The `Clustering` that's returned | What it gives | Time |
|-|-|-|
| `history` | Each `Merge { kept, retired, value, member_count }`, in order. The count is the new group's. | constant |
| `groups()` | Each final `Group { key, members }`. Groups and members are in key order. | a sort |
| `groups_after(count)` | The groups as they stood after that many merges. A number past the end gives the final groups. | a sort |
| `group_of(key)` | The key of the group that a key ended in, or none if it wasn't in the run. | constant |

With the first three, a merge only moves the pairs of the retired group, which at least doubles, so time grows roughly in step with the number of pairs. A 300 by 300 grid of neighbors and a hub with 200,000 partners each took under half a second, and all two million pairs of 2,000 keys took up to three seconds. A run works on a copy of the map, and needs the memory for that.

Your own rule is asked about the partners of both groups at every merge, so its time can be quadratic on any map where one group gathers many partners. A hub is one, and so is a grid of neighbors. With drawn values and a rule that takes the lower side, a 141 by 141 grid took 0.4 seconds and a 282 by 282 one took 8, where `cluster_by_nearest` gave the same history in 0.4.

### Refusals
`set` and `merge` fail with `Refusal.same_key` if their two keys are equal, and with `Refusal.unordered_value` if a value is or holds a NaN, which has no place in an order. Infinities are fine, and 0.0 ties with -0.0. A call that fails changes nothing.

`scale` fails with `Refusal.unordered_value` for a NaN factor, even on an empty map, and if any product would be a NaN, as zero times an infinity is. No value is then scaled.

A clustering run fails with `Refusal.unordered_value` for a NaN limit, a NaN from its rule or a mean over both infinities, and passes on its rule's failure. However far it got, the map is then as it was.

If your rule fails with a `Refusal`, as it may if it changes a second map, `merge` or the run passes that on, and it looks like one of their own. To tell them apart, catch it in the rule.

## What's proved and what's only tested
The proofs cover every call, for these types of keys and values, which proved.stet lists. `scale` and `cluster_by_mean` are proved for each of these keys, with F64 values.

| Keys | Values |
|-|-|
| Whole numbers of every size: u8, u16, u32, u64, i8, i16, i32, Int and i128 | F64 |
| Int | Int |
| Text | F64 |
| `(Int, Text)` | Int |
| `List<Int>` | `List<F64>` |
| A record of an Int and a Text | A record of an F64 and an Int |

Other types run the same code, but the list below isn't proved for them. The proofs are for rules that have no side effects, and that return or fail. A panic in your own rule is still a panic.

**These are proved.**
- Both orders of a pair have the same value. `set` and `remove` change that pair and no other.
- `best_partner` and `lowest_pair` return the true minimum, with ties settled by key order, and return none only if there's no pair to choose.
- `remove_key` removes all of a key's pairs and no others, and returns how many there were.
- A merge leaves no pair that mentions the retired key, returns the value between the two, gives the kept key the rule's answer toward each third key, and leaves the other pairs alone.
- `set` succeeds exactly when its keys differ and its value has no NaN. `merge` succeeds exactly when its keys differ and the rule neither fails nor gives a NaN for any third key. A call that fails changes nothing.
- `set` and `merge` themselves refuse with `same_key` exactly when the keys are equal. Otherwise they refuse with `unordered_value` exactly when there's a NaN, unless the rule fails.
- `keys`, `partners` and `pairs` list everything that they should, once each and in the order given above, and nothing else. `key_count`, `partner_count` and `size` are the lengths of those lists, and `is_empty`, `has_key` and `has` agree with `get`.
- After `scale`, each pair's value is its old value times the factor, and no pair is added or lost. It's refused exactly when the factor or some product is a NaN, and then changes nothing.
- A clustering run covers the map's keys and `further_keys`. For any count, `groups_after` puts each key in exactly one group, the one that those merges leave it in, and lists groups and members in key order. `group_of` gives each key's final group.
- Each merge in a run's history joins two groups that existed at that point, keeps the right key and has the right member count.
- The step that picks a run's next merge gives the lowest pair and its value.
- No merge in the history has a value above `limit`, or comes after the run is down to `group_count` groups. A run only stops at one of those two, or when no pair is left.
- By nearest, farthest or mean, two groups are paired exactly when some pair was stored between their members. Their value is the lowest of those pairs by nearest, the highest by farthest, and within their range by mean. That holds before each merge, and in the map that's left.
- A run that fails changes nothing, and a NaN limit is always refused. By nearest or farthest, nothing else is refused.
- Every call ends, and none panics, short of storing more than 2^56 pairs.

`get` has no proof of its own. The others say what it returns for a new map and after each change.

**These are only tested,** by examples, and by comparing the package with plain, slow versions of it on generated maps.
- A merge calls its rule once for each third key, in key order, and passes on the rule's own failure. The rule can tell a side of 0.0 from one of -0.0.
- A run merges the pair that it picked, and records that pair's value. The proof about `limit` goes by the recorded values.
- A run by mean gives the mean itself, and is refused only for a NaN limit or both infinities.
- A run tells your rule the right values and counts, gives the map the rule's answers, and fails just when the limit is a NaN, or the rule fails or gives one. Each of its merges is a call of `merge`.
- `groups` gives the groups after the last merge.
- Each refusal has the right message.
- Removed pairs give their memory back, and large maps are scaled and clustered quickly. Nothing is proved about time or memory, and a call can run out of memory.

## What your release can rely on
Your release doesn't take the package's word. If your program has any claim, the release proves that the map's internal indexes and counts stay consistent for your keys and values. It also proves those of the package's claims that yours rest on, for your types and rules, but not the rest of the proved list above. The first release took from ten seconds to a minute or two.

| Your claim | What you can rely on | Tested by releasing it with |
|-|-|-|
| `claim never panics except [pairmap.one_more]` | It's released with every call of the package, so long as your own code can't panic. Your rule may fail or have side effects. | Whole-number keys of every size, and Size, Text, Char, tuple, list and record keys. The values were whole numbers, floats, Durations, tuples, lists or records. |
| One that follows from the proved list, such as `claim if succeeds { not map.has_key(retired) }` after a merge | The package's claims behind it are proved for whole-number keys of every size, and for the other types that the proofs cover, with a rule that has no side effects. | Whole-number keys of every size, and Size, with Int or F64 values. |

The step from the package's claims to yours is still your own proof, and a false claim is still refused. With other types, your release searches for the package's proofs afresh. If it doesn't find one, it fails at a line of the package. That's also known to happen with one pair of the listed types: `claim map.pairs().size == map.size` was refused with `List<Int>` keys and `List<F64>` values.

`stet add` says that the package has 1 call of `panic`, 14 unproved guards and 3 loops that may not terminate. That counts the checks which stay in the built code, such as on its internal indexes. For the types that the proofs cover, the loops are proved to end, the `panic` is proved never to be reached, 13 of the guards are proved never to fail, and the last is the limit of 2^56 pairs. For other types, the package proves none of that, and a check that failed would panic.

Those checks keep code under `must not panic` from changing a map or asking for a minimum. Write `must only panic explicitly` instead, or `claim never panics except [pairmap.one_more]` on your function.

## Changing the package
AGENTS.md says where the code, the proofs and the tests are, and how to run them. NOTES.md has the rules that must always hold.
