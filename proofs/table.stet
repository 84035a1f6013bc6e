// The terms in which the claims of Rows describe its cells, and why `get` finds each one.

part of rows

pub spec fn Rows.cell_count(self) -> Int { @by_key.entry_list().sum(row => row.value.entries.size) }

// The two rows have the same columns, and each value in the second is the new one.
spec fn is_replaced<K: Key + Ordered + Copy + Owned, V: Ordered + Copy + Owned>(
  before: Ranking<K, V>,
  after: Ranking<K, V>,
  new_value: pure fn(V) -> V,
) -> Bool {
  after.entries.size == before.entries.size and every column: K {
    if before.entries.get(column) is some(value) {
      identical(after.entries.get(column), some(new_value(value)))
    } else {
      not after.entries.has(column)
    }
  }
}

// It ties a claim about every two keys to the stored entries, which the prover doesn't always do by
// itself if the keys are sized integers.
proof fn get_finds_each_entry<K: Key + Ordered + Copy + Owned, V: Ordered + Copy + Owned>(
  rows: Rows<K, V>,
) {
  claim every row, ranking in rows.by_key {
    every column, value in ranking.entries { identical(rows.get(row, column), some(value)) }
  }
}
