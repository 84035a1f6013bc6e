# Notes

## Open questions about the spec
- **May a key be paired with itself?** Taken as no, since it would be its own best partner, and a merge would have no third key for it. Storing such a pair is refused.
- **Does a key exist without a pair?** Taken as no. A key arrives with its first pair and leaves with its last, so a program that needs lone keys keeps its own set of them.
- **Which key does a merge leave?** The caller names the one that's kept and the one that's retired.
- **What if the rule has no sensible value for a missing side?** It may return none, and then the kept key has no pair with that third key.

## What must always hold
1. I reach the same single entry whichever way round I name a pair.
2. A key's best partner is its true minimum, and a tie goes to the smaller key.
3. The lowest pair is the true minimum of all pairs, and a tie goes to the smaller keys.
4. Removing a key removes all its pairs, and no others.
5. A merge leaves no pair that mentions the retired key, and hands back the value between the two.
6. After a merge, the kept key's value toward each third key is what my rule gave for the two old values, and pairs between other keys are as they were.
7. A call that fails changes nothing.
8. Storing a pair or merging two keys is refused only if the keys are equal, a value is or holds a NaN, or my rule fails.
9. The lists of keys, partners and pairs have each one once, in order, and the counts agree with them.
10. No call panics or runs forever, unless my own rule does.
11. A map's memory is in proportion to the pairs that it holds now.

## Other rules
- Equal keys are refused first, before the value is looked at or the rule is called.
- A merge stops at its rule's first failure, but only looks for NaNs once it has every answer. So if a rule does both, the caller gets the rule's failure.
