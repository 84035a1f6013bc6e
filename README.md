# pairmap
A symmetric map from pairs of keys to values, with each key's best partner kept current, and merging of keys under a rule that you supply.
