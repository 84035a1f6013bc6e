# Notes

## Open questions about the spec
None.

## What must always hold
1. I reach the same single entry whichever way round I name a pair.
2. A key's best partner is the true minimum of its pairs, and the lowest pair is that of all pairs. A tie goes to the smaller keys.
3. The lists of keys, partners and pairs have each one once, in order, and the counts agree with them.
4. Removing a key removes all its pairs, and no others.
5. A merge leaves no pair that mentions the retired key, and hands back the value between the two. The kept key's value toward each third key is what my rule gave for the two old values, and pairs between other keys are as they were.
6. Scaling multiplies each pair's value by the factor, rounded as that one multiplication is, and adds no pair and loses none.
7. At every cut of a clustering run, each key of the run is in exactly one group, and the groups are just those that the history's merges make.
8. Each merge of a run is of the lowest pair at that moment, and the run stops exactly when I asked.
9. Under a ready linkage, the value between two groups is the lowest, highest or mean of the pairs stored between their members. A mean may be off by rounding, but never lies outside those values.
10. A call fails only if my rule does, or for one of these reasons:
    - Storing a pair or merging two keys is refused if the keys are equal, or a value is or holds a NaN.
    - Scaling is refused if the factor is a NaN, even on an empty map, or if some product would be.
    - A run is refused for a NaN limit, a NaN from my rule or a mean over both infinities.
11. A call that fails changes nothing, however far it got.
12. No call panics or runs forever, unless my own rule does.
13. A map's memory is in proportion to the pairs that it holds now.
14. Scaling's time grows in step with the number of pairs, and so, roughly, does that of a run with a ready linkage.
15. README.md's claim that I never panic can be released with any call of the package, so long as my own code can't panic.
16. A claim of mine that follows from what the package promises isn't blocked because my keys are whole numbers of a certain size.

## Other rules
- Equal keys, or a run's NaN limit, are refused first, before a value is looked at or the rule is called.
- A merge stops at its rule's first failure, but only looks for NaNs once it has every answer. So if a rule does both, the caller gets the rule's failure.
- A run that's asked for no groups, or a negative number, goes on until its limit or its last pair.
- A run by mean compares its limit with the rounded mean, so it may stop just short of a merge whose exact mean is at the limit.
- A cut after a negative number of merges gives the starting groups.
- Where 0.0 and -0.0 tie for the nearest or farthest, the kept group's value stands.
