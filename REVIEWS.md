# Reviews

## 2027-01-07, at fae5319
**No bug found.**

### What I tried
Each was a program that adds the package.
- 300,000 random calls of `set`, `remove`, `remove_key`, `merge` and `scale` on 70 keys, compared bit for bit with a plain table after each call. The values had many ties, both zeros, subnormals, ±1e308 and infinity. The factors included negatives, both zeros, infinity and NaN.
- 1,600 runs by mean, with each merge's value worked out again from the stored pairs. Many had sums that overflow in both directions.
- The time of nearest, farthest, mean and `scale` at 50,000 and 200,000 keys, on chains, hubs, a tree, a random graph, all-equal values and keys that are multiples of 2^32. Four times the keys took four to eight times as long, and 1.6 s at most.
- Releases with types that the proofs don't list: u64, i128, Char, array, list-of-text and Frozen keys, and F32, Decimal, Duration, tuple, array and Frozen values. One also passed under `must only panic explicitly`. A NaN inside a Box or a Frozen is refused.
- The extreme Ints as a cut, the lowest as a number of groups, repeated further keys, and a second run on the same map.

### Known gaps, for the owner to decide
README.md names each of these, so none counts as a bug.
1. **Clustering a hub by your own rule takes quadratic time.** With one key paired to 8,000, 16,000 and 32,000 others, `cluster_by_rule` took 3, 12 and 55 s, where `cluster_by_nearest` took 38 ms at most. The ticket's way of calling the rule requires that many calls.
2. **Rounding can stop a run by mean just short of its limit.** With a–b 0, a–c 0.1, b–c 0.2 and a limit of 0.15, the mean is 0.15000000000000002, so c isn't merged. The ticket allows rounding.
3. **One infinite value makes scaling by 0 fail for the whole map.** With a–b 8 and a–d infinity, nothing is scaled, and the message is "a value can't be or hold a NaN", though the caller gave no NaN. This is NOTES.md's open question.
4. **A rule's `Refusal` looks like the merge's own.** Merging a and b, with a rule that pairs a key with itself in a second map, fails with "a key can't be paired or merged with itself". The merged map is unchanged.

### What's called proved
- No claim ties a run's history to the lowest pair. In a scratch copy, I had `cluster_by_rule` record its limit as every merge's value, and all 171 claims were still proved. The committed code records the right value.
- An importer's release only proves the package's internal invariants again for its own types, and not the rules that README.md lists.
