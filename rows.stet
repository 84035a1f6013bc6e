// A sparse table of values by row and column. It knows nothing of symmetry, which is PairMap's job.

import ./ranking { Ranking }

// A row is only kept while it has a value.
pub type Rows<K: Key + Ordered + Copy + Owned, V: Ordered + Copy + Owned> {
  pub readonly by_key: Map<K, Ranking<K, V>>,
}

pub fn Rows.new() -> Rows<K, V> { Rows { by_key: Map() } }

pub fn Rows.get(self, row: K, column: K) -> read V? {
  from self

  (try @by_key.get(row)).entries.get(column)
}

// Returns the value that was replaced, if there was one.
pub fn Rows.set(edit self, row: K, column: K, take value: V) -> V? {
  edit ranking = @by_key.get_or_insert(row, Ranking.new())
  ranking.set(column, value)
}

pub fn Rows.remove(edit self, row: K, column: K) -> V? {
  edit ranking = try @by_key.get(row)
  removed = ranking.remove(column)
  if ranking.entries.is_empty() { @by_key.swap_remove(row) }
  removed
}
