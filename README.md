# pairmap
A map from unordered pairs of keys to values, for distances, compatibility ratings or shared expenses. It keeps each key's lowest-valued partner and the lowest pair overall current, and merges two keys under a rule that you supply.

Add it to a Stet project with `stet add PATH_TO_THIS_FOLDER local/pairmap`.

```stet
import local/pairmap { PairMap }

fn main() {
  var spent = PairMap<Text, Int>.new()
  spent.set("Ann", "Bob", 30)
  spent.set("Cy", "Ann", 12)
  spent.set("Bob", "Cy", 5)
  spent.set("Bob", "Di", 8)

  if spent.best_partner("Cy") is some(best) { Console.print("{best.key} {best.value}") }  // Bob 5

  // Ann takes over Bob's accounts.
  between = spent.merge("Ann", "Bob", (_third, sides) => match sides {
    :both(ann, bob) => ann + bob
    :only_kept(amount) | :only_retired(amount) => amount
  })

  if between is some(amount) { Console.print("{amount} was between them") }  // 30 was between them
  for partner in spent.partners("Ann") {
    Console.print("{partner.key} {partner.value}")  // Di 8, and then Cy 17
  }
}
```

demo/main.stet is a longer program, which clusters cities by distance. Build it with `stet build demo/main.stet -o tmp/demo`.

## Calls
Keys and values can be of any types that have `<`: numbers, text, tuples, lists, or records that say `is Ordered`. Only values may be floats. To rank the highest first, store negated values.

| Call | What it does | Time |
|-|-|-|
| `set(a, b, value)` | Stores a pair's value, and returns the one that it replaces, if any. | log |
| `get(a, b)`, `has(a, b)` | Looks up a pair, in either order. | constant |
| `remove(a, b)` | Removes a pair, and returns its value, if any. | log |
| `remove_key(key)` | Removes all of a key's pairs, and returns how many there were. | log for each pair |
| `merge(kept, retired, rule)` | Merges two keys, and returns the value between them, if any. | log for each of their pairs |
| `best_partner(key)` | Returns the lowest `Partner { key, value }`, if any. A tie goes to the smaller key. | constant |
| `lowest_pair()` | Returns the lowest `Pair { first, second, value }`, if any, with `first < second`. A tie goes to the smaller `first`, and then the smaller `second`. | constant |
| `partners(key)`, `pairs()` | Lists those from the lowest up, with ties in the same order. | a sort |
| `keys()` | Lists the keys, in key order. | a sort |
| `size`, `is_empty()`, `key_count()`, `partner_count(key)`, `has_key(key)` | `size` counts each pair once. A key is there for as long as it has a pair. | constant |

"Log" is logarithmic in the number of keys, even when a key loses its best partner. Times are amortized, and include hash lookups. With Int keys and F64 values, storing all two million pairs of 2,000 keys took about a second and under 300 MB, and merging them down to one key took about three seconds.

Memory is in proportion to the pairs that the map holds now, however many it has held before.

### Merging
The rule is called as `rule(third, sides)`, once for each other key that's a partner of either, in key order. `sides` is `:both(kept, retired)`, `:only_kept(value)` or `:only_retired(value)`. The rule returns the kept key's new value toward `third`, or `none` to leave them unpaired. It may also fail, and `merge` passes that failure on.

The two keys needn't be paired with each other, or be in the map at all. So to rename a key, merge it into a new one.

### Refusals
`set` and `merge` fail with `Refusal.same_key` if their two keys are equal, and with `Refusal.unordered_value` if a value is or holds a NaN, which has no place in an order. Infinities are fine, and 0.0 ties with -0.0. A call that fails changes nothing.

If your rule fails with a `Refusal`, as it may if it changes a second map, `merge` passes that on, and it looks like one of `merge`'s own. To tell them apart, catch it in the rule.

## What's proved
- Both orders of a pair have the same value. `set` and `remove` change that pair and no other.
- `best_partner` and `lowest_pair` return the true minimum, with ties settled by key order, and return none only if there's no pair to choose.
- `remove_key` removes all of a key's pairs and no others, and returns how many there were.
- A merge leaves no pair that mentions the retired key, returns the value between the two, gives the kept key the rule's answer toward each third key, and leaves the other pairs alone.
- `set` succeeds exactly when its keys differ and its value has no NaN. `merge` succeeds exactly when its keys differ and the rule neither fails nor gives a NaN for any third key. A call that fails changes nothing.
- `set` and `merge` themselves refuse with `same_key` exactly when the keys are equal. Otherwise they refuse with `unordered_value` exactly when there's a NaN, unless the rule fails.
- `keys`, `partners` and `pairs` list everything that they should, once each and in the order given above, and nothing else. `key_count`, `partner_count` and `size` are the lengths of those lists, and `is_empty`, `has_key` and `has` agree with `get`.
- Every call ends, and none panics, short of storing more than 2^56 pairs.

### Where the proofs stop
- **Types.** They're checked for these keys and values (proved.stet): Int and Int, Text and F64, `(Int, Text)` and Int, `List<Int>` and `List<F64>`, and a record of an Int and a Text with one of an F64 and an Int. Other types run the same code.
- **Rules.** They're for rules that have no side effects, and that return or fail. A panic in your own rule is still a panic.
- **`get`.** It has no claim of its own, since the others are worded in it. They say what it returns for a new map and after each change.
- **Time and memory.** Nothing is proved about either, and a call can run out of memory.

### Checked at run time
`stet add` says that the package has 10 unproved guards. That counts the checks which stay in the built code, such as on its internal indexes. For the types above, nine are proved never to fail, and the tenth is the limit of 2^56 pairs. For other types they're only checked as the program runs.

Those checks keep code under `must not panic` from changing a map or asking for a minimum. Write `must only panic explicitly` instead, or `claim never panics except [pairmap.one_more]` on your function.

If your program has claims of its own, its release proves the claims on the package's types again, for your keys and values. That takes about ten seconds the first time.

### Only tested
- That the rule is called once for each third key, in key order, that its own failure is the one that `merge` passes on, and that it can tell a side of 0.0 from one of -0.0.
- The refusals' messages.

tests/model.tests compares every call with a plain list of pairs, over generated runs, for the five kinds of keys and values in tests/worlds.tests. Those runs include both zeros, infinities, NaNs and merges that are refused partway. tests/memory.tests checks that removed pairs give their memory back. test/scale.stet checks and times maps of millions of pairs, and test/importer.sh releases a program that adds the package.
