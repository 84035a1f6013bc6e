// A sparse table of values by row and column, which keeps the least value of each row and of the
// whole table. It knows nothing of symmetry, which is PairMap's job.

import ./peak { Peak }
import ./ranking { Ranking }

part proofs/table

// A row is only kept while it has a value.
pub type Rows<K: Key + Ordered + Copy + Owned, V: Ordered + Copy + Owned> {
  pub readonly by_key: Map<K, Ranking<K, V>>,
  pub readonly minimums: Ranking<K, V>,  // The least value in each row.
  peak: Peak,                            // That of by_key, since each Ranking has its own.
}
  claim every row, ranking in @by_key {
    ranking.least_value() is some(least) and identical(@minimums.entries.get(row), some(least))
  }

  claim every row, _ in @minimums.entries { @by_key.has(row) }

pub fn Rows.new() -> Rows<K, V> {
  claim result.by_key.size == 0

  Rows { by_key: Map(), minimums: Ranking.new(), peak: Peak.new() }
}

pub fn Rows.get(self, row: K, column: K) -> read V? {
  from self

  (try @by_key.get(row)).entries.get(column)
}

pub fn Rows.any_value(self, matches: pure fn(V) -> Bool) -> Bool {
  claim result == any r: K, c: K { @get(r, c) is some(value) and matches(value) }

  proof get_finds_each_entry(self)
  @by_key.any((_, ranking) => ranking.entries.any((_, value) => matches(value)))
}

// Returns the value that was replaced, if there was one.
pub fn Rows.set(edit self, row: K, column: K, take value: V) -> V? {
  require value == value
  claim never panics
  claim identical(result, (old self).get(row, column))
  claim every r: K, c: K {
    identical(
      @get(r, c),
      if r == row and c == column { some(old value) } else { (old self).get(r, c) },
    )
  }

  claim @cell_count() == (old self).cell_count() + if result is none { 1 } else { 0 }

  edit ranking = @by_key.get_or_insert(row, Ranking.new())
  was_least = ranking.is_least(column)
  previous = ranking.set(column, value)
  if was_least or ranking.is_least(column) { record_minimum(edit @minimums, row, ranking) }
  previous
}

pub fn Rows.remove(edit self, row: K, column: K) -> V? {
  claim never panics
  claim identical(result, (old self).get(row, column))
  claim every r: K, c: K {
    if r == row and c == column {
      @get(r, c) is none
    } else {
      identical(@get(r, c), (old self).get(r, c))
    }
  }

  claim @cell_count() == (old self).cell_count() - if result is none { 0 } else { 1 }

  edit ranking = try @by_key.get(row)
  was_least = ranking.is_least(column)
  removed = ranking.remove(column)
  if was_least { record_minimum(edit @minimums, row, ranking) }
  if ranking.entries.is_empty() {
    @by_key.swap_remove(row)
    free_spare_room(edit @by_key, edit @peak)
  }

  removed
}

// Removes a whole row, and returns its values by column.
pub fn Rows.remove_row(edit self, row: K) -> Map<K, V> {
  claim never panics
  claim every c: K { identical(result.get(c), (old self).get(row, c)) }
  claim every r: K, c: K {
    if r == row { @get(r, c) is none } else { identical(@get(r, c), (old self).get(r, c)) }
  }

  claim @cell_count() == (old self).cell_count() - result.size

  ranking = @by_key.swap_remove(row) else return Map()
  free_spare_room(edit @by_key, edit @peak)
  _ = @minimums.remove(row)
  ranking.entries
}

// Gives every cell a new value, in linear time. None of them may be or hold a NaN.
pub fn Rows.replace_values(edit self, new_value: pure fn(V) -> V) {
  proved require every r: K, c: K {
    if @get(r, c) is some(value) { new_value(value) == new_value(value) }
  }

  claim never panics
  claim every r: K, c: K {
    if (old self).get(r, c) is some(value) {
      identical(@get(r, c), some(new_value(value)))
    } else {
      @get(r, c) is none
    }
  }

  claim @cell_count() == (old self).cell_count()

  proof get_finds_each_entry(self)
  prove every at in 0..@by_key.size {
    every _, value in @by_key.value_at(at).entries { new_value(value) == new_value(value) }
  }

  for at in 0..@by_key.size {
    invariant @by_key.size == old @by_key.size
    invariant @cell_count() == (old self).cell_count()
    invariant every i in 0..@by_key.size { @by_key.key_at(i) == (old @by_key).key_at(i) }
    invariant every i in at..@by_key.size {
      identical(@by_key.value_at(i), (old @by_key).value_at(i))
    }

    invariant every i in 0..at {
      is_replaced((old @by_key).value_at(i), @by_key.value_at(i), new_value)
    }

    replace_in_row(edit @by_key.value_at(at), new_value)
  }

  prove every row: K { @by_key.position(row) == (old @by_key).position(row) }
  prove every _, ranking in @by_key { ranking.entries.size > 0 }

  // A row's least value may now be in another column.
  least_values = @minimums.entries.map((row, _) => {
    copy (@by_key[row].least_value() else panic("a row is only kept while it has a value"))
  })

  @minimums.replace_values(least_values)
}

fn replace_in_row<K: Key + Ordered + Copy + Owned, V: Ordered + Copy + Owned>(
  edit ranking: Ranking<K, V>,
  new_value: pure fn(V) -> V,
) {
  proved require every _, value in ranking.entries { new_value(value) == new_value(value) }
  claim never panics
  claim is_replaced(old ranking, ranking, new_value)

  ranking.replace_values(ranking.entries.map((_, value) => new_value(value)))
}

fn free_spare_room<K: Key, Row>(edit by_key: Map<K, Row>, edit peak: Peak) {
  if peak.should_shrink(by_key.size) { by_key.shrink_to_fit() }
}

fn record_minimum<K: Key + Ordered + Copy + Owned, V: Ordered + Copy + Owned>(
  edit minimums: Ranking<K, V>,
  row: K,
  ranking: Ranking<K, V>,
) {
  _ = if ranking.least_value() is some(value) {
    minimums.set(row, value)
  } else {
    minimums.remove(row)
  }
}
