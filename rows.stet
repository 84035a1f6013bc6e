// A sparse table of values by row and column, which keeps the least value of each row and of the
// whole table. It knows nothing of symmetry, which is PairMap's job.

import ./ranking { Ranking }

// A row is only kept while it has a value.
pub type Rows<K: Key + Ordered + Copy + Owned, V: Ordered + Copy + Owned> {
  pub readonly by_key: Map<K, Ranking<K, V>>,
  pub readonly minimums: Ranking<K, V>,  // The least value in each row.
}

pub fn Rows.new() -> Rows<K, V> { Rows { by_key: Map(), minimums: Ranking.new() } }

pub fn Rows.get(self, row: K, column: K) -> read V? {
  from self

  (try @by_key.get(row)).entries.get(column)
}

// Returns the value that was replaced, if there was one.
pub fn Rows.set(edit self, row: K, column: K, take value: V) -> V? {
  proved require value == value

  edit ranking = @by_key.get_or_insert(row, Ranking.new())
  was_least = ranking.is_least(column)
  previous = ranking.set(column, value)
  if was_least or ranking.is_least(column) { record_minimum(edit @minimums, row, ranking) }
  previous
}

pub fn Rows.remove(edit self, row: K, column: K) -> V? {
  edit ranking = try @by_key.get(row)
  was_least = ranking.is_least(column)
  removed = ranking.remove(column)
  if was_least { record_minimum(edit @minimums, row, ranking) }
  if ranking.entries.is_empty() { @by_key.swap_remove(row) }
  removed
}

// Removes a whole row, and returns its values by column.
pub fn Rows.remove_row(edit self, row: K) -> Map<K, V> {
  ranking = @by_key.swap_remove(row) else return Map()
  _ = @minimums.remove(row)
  ranking.entries
}

fn record_minimum<K: Key + Ordered + Copy + Owned, V: Ordered + Copy + Owned>(
  edit minimums: Ranking<K, V>,
  row: K,
  ranking: Ranking<K, V>,
) {
  _ = if ranking.least_value() is some(value) {
    minimums.set(row, value)
  } else {
    minimums.remove(row)
  }
}
