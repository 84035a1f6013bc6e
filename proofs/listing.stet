// Why `pairs` lists each pair exactly once, and so has `size` items.
//
// A cell is a pair as one row holds it. Each pair has two, and `pairs` keeps the upper one, which
// is in the row of the smaller key.

part of pairmap

spec fn row_cells<K: Key, V>(first: K, entries: [MapEntry<K, V>]) -> [Pair<K, V>] {
  entries.map(entry => Pair { first, second: entry.key, value: entry.value })
}

// The cells of the first `count` rows.
spec fn PairMap.cells(self, count: Int) -> [Pair<K, V>] {
  require 0 <= count <= @rows.by_key.size
  decreases count

  if count == 0 { return [] }
  row = @rows.by_key.entry_list()[count - 1]
  @cells(count - 1) + row_cells(row.key, row.value.entries.entry_list())
}

spec fn upper<K: Ordered, V>(cells: [Pair<K, V>]) -> [Pair<K, V>] {
  cells.filter(cell => cell.first < cell.second)
}

spec fn lower<K: Ordered, V>(cells: [Pair<K, V>]) -> [Pair<K, V>] {
  cells.filter(cell => not (cell.first < cell.second))
}

proof fn cells_are_exact<K: Key + Ordered + Copy + Owned, V: Ordered + Copy + Owned>(
  map: PairMap<K, V>,
  count: Int,
) {
  require 0 <= count <= map.rows.by_key.size
  decreases count

  spec cells = map.cells(count)
  claim cells.size == map.rows.by_key.entry_list()[..count].sum(row => row.value.entries.size)
  claim every cell in cells {
    identical(map.get(cell.first, cell.second), some(cell.value))
      and map.rows.by_key.position(cell.first) is some(at)
      and at < count
  }

  claim every a: K, b: K {
    if map.has(a, b) and map.rows.by_key.position(a) is some(at) and at < count {
      any cell in cells { cell.first == a and cell.second == b }
    }
  }

  claim cells.all_distinct(cell => (cell.first, cell.second))

  if count > 0 { cells_are_exact(map, count - 1) }
}

proof fn upper_cells_are_the_pairs<K: Key + Ordered + Copy + Owned, V: Ordered + Copy + Owned>(
  map: PairMap<K, V>,
) {
  spec cells = map.cells(map.rows.by_key.size)
  spec pairs = upper(cells)
  claim map.lists_each_pair_once(pairs)
  claim pairs.size == map.size

  cells_are_exact(map, map.rows.by_key.size)
  halves_are_distinct(cells)

  // Swapping its keys takes each upper cell to a different lower one, and back.
  prove pairs.size + lower(cells).size == cells.size
  prove every cell in cells {
    cell.first != cell.second and map.has(cell.second, cell.first)
  }

  prove every cell in cells {
    any mirror in cells { mirror.first == cell.second and mirror.second == cell.first }
  }

  no_more_than_mirrors(pairs, lower(cells))
  no_more_than_mirrors(lower(cells), pairs)
}

proof fn halves_are_distinct<K: Key + Ordered, V>(cells: [Pair<K, V>]) {
  require cells.all_distinct(cell => (cell.first, cell.second))
  claim upper(cells).all_distinct(cell => (cell.first, cell.second))
  claim lower(cells).all_distinct(cell => (cell.first, cell.second))
}

proof fn no_more_than_mirrors<K: Key, V>(cells: [Pair<K, V>], mirrors: [Pair<K, V>]) {
  require cells.all_distinct(cell => (cell.first, cell.second))
  require every cell in cells {
    any mirror in mirrors { mirror.first == cell.second and mirror.second == cell.first }
  }

  claim cells.size <= mirrors.size

  pigeonhole(
    cells,
    cell => (cell.first, cell.second),
    mirrors.map(mirror => (mirror.second, mirror.first)),
  )
}

spec fn PairMap.lists_each_pair_once(self, pairs: [Pair<K, V>]) -> Bool {
  pairs.all_distinct(pair => (pair.first, pair.second))
    and (every pair in pairs {
      pair.first < pair.second and identical(@get(pair.first, pair.second), some(pair.value))
    })
    and every a: K, b: K {
      if a < b and @has(a, b) {
        any pair in pairs { pair.first == a and pair.second == b }
      }
    }
}
