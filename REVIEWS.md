# Reviews

## 2027-01-07, at fae5319
**No bug found.**

### What I tried
Each was a program that adds the package.
- 300,000 random calls of `set`, `remove`, `remove_key`, `merge` and `scale` on 70 keys, compared bit for bit with a plain table after each call. The values had many ties, both zeros, subnormals, ±1e308 and infinity. The factors included negatives, both zeros, infinity and NaN.
- 1,600 runs by mean, with each merge's value worked out again from the stored pairs. Many had sums that overflow in both directions.
- The time of nearest, farthest, mean and `scale` at 50,000 and 200,000 keys, on chains, hubs, a tree, a random graph, all-equal values and keys that are multiples of 2^32. Four times the keys took four to eight times as long, and 1.6 s at most.
- Releases with types that the proofs don't list: u64, i128, Char, array, list-of-text and Frozen keys, and F32, Decimal, Duration, tuple, array and Frozen values. One also passed under `must only panic explicitly`. A NaN inside a Box or a Frozen is refused.
- The extreme Ints as a cut, the lowest as a number of groups, repeated further keys, and a second run on the same map.

### Known gaps, for the owner to decide
README.md names each of these, so none counts as a bug.
1. **Clustering a hub by your own rule takes quadratic time.** With one key paired to 8,000, 16,000 and 32,000 others, `cluster_by_rule` took 3, 12 and 55 s, where `cluster_by_nearest` took 38 ms at most. The ticket's way of calling the rule requires that many calls.
2. **Rounding can stop a run by mean just short of its limit.** With a–b 0, a–c 0.1, b–c 0.2 and a limit of 0.15, the mean is 0.15000000000000002, so c isn't merged. The ticket allows rounding.
3. **One infinite value makes scaling by 0 fail for the whole map.** With a–b 8 and a–d infinity, nothing is scaled, and the message is "a value can't be or hold a NaN", though the caller gave no NaN. This is NOTES.md's open question.
4. **A rule's `Refusal` looks like the merge's own.** Merging a and b, with a rule that pairs a key with itself in a second map, fails with "a key can't be paired or merged with itself". The merged map is unchanged.

### What's called proved
- No claim ties a run's history to the lowest pair. In a scratch copy, I had `cluster_by_rule` record its limit as every merge's value, and all 171 claims were still proved. The committed code records the right value.
- An importer's release only proves the package's internal invariants again for its own types, and not the rules that README.md lists.

## 2027-01-07, second review, at 5e95641
**One minor bug, which blocks a release.** I saw no wrong answer, panic or lost pair.

### Bug: README.md's `claim never panics` doesn't work with `cluster_by_rule`
Add the package to an empty program, and run `stet release` on this:

```stet
import local/pairmap { PairMap }

fn group(edit map: PairMap<Text, F64>) {
  claim never panics except [pairmap.one_more]

  map.cluster_by_rule((_, _, merging) => merging.between)
}

fn main() {
  var map = PairMap<Text, F64>.new()
  map.set("a", "b", 1.0)
  group(edit map)
  Console.print("{map.size}")
}
```

- **The right answer:** it's released. README.md, under "Checked at run time", tells users to write that very claim, and says that the checks are proved for Text and F64. The rule can't panic. (The clustering ticket excused programs that forbid every panic, but README.md offers this claim with no exception.)
- **What it did:** the release failed after about a minute, with "not proved: it may panic. It couldn't prove `0 <= merge.member_count <= @keys.size`, which `Run.record` requires, at linkage.stet:125".
- It also fails with `--thorough`, with Int keys and Int or F64 values, and with `pairmap.Run.record` added to the exceptions.
- It's released if it calls `cluster_by_nearest` instead, or has `must only panic explicitly` in place of the claim. With Int keys, the same claim is proved of functions that call `cluster_by_mean` and `merge`.

### Known gaps, for the owner to decide
These follow from what README.md says, so neither counts as a bug. The first review's four still stand.
1. **A user's claim that relies on `has_key` blocks a release with u8, i32, u32 or u64 keys.** Give a function that calls `map.merge(a, b, (_, _) => 1)` on a `PairMap<u32, Int>` the line `claim if succeeds { not map.has_key(b) }`. The release fails inside the package, on `has_key`'s own claim at pairmap.stet:76, even with `--thorough`. It passes with Int or Text keys, or with `every other: u32 { not map.has(b, other) }` in the braces. README.md says that the rules aren't proved for other types, but not that a release can fail for it.
2. **`cluster_by_rule` is about quadratic on a grid too,** where README.md only names a hub. With random values and a rule that takes the lower side, a grid of 141 by 141 took 0.4 s, and one of 282 by 282 took 7 s. By mean, the larger took 0.3 s.

### What I tried
Each was a program that adds the package.
- 40,000 random calls on 30 keys with four values, against a model in Python. They included 1,600 runs by nearest, farthest and a rule that depends on all it's told, with stops, further keys, cuts and failures partway. Ten other pairs of types gave the same answers, among them i8, i128, Box, Duration and Moment, and text with NULs. So did a JavaScript build.
- 1,500 runs by mean on whole numbers with many ties, against exact fractions. Every history matched.
- The time of filling, mean, cuts and `scale` with Int, long text, tuple and list keys, on seven shapes of up to 160,000 pairs, and of a rule on the four of those where no group gets many partners. Also mean runs built so that the same pairs move again and again. None was quadratic.
- Time and memory while three million pairs passed through a map: a sliding window, a best partner that comes and goes, and hubs that grow and are then removed or clustered. The peak was 68 MB.
- README.md's two programs, a map as a constant, scaling and clustering a copy, passing a map's own values and keys back to it, and eight tasks that share one map.
- Releases whose own claims are about `get`, `has_key`, `size` and a failed run, and one that clusters with tuple keys under `must only panic explicitly`.
