// A symmetric map from pairs of keys to values.

pub module
