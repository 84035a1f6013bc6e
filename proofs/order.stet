// Why the lists are in order, and why the lowest pair is in the lowest row.
//
// The prover knows how numbers and text compare, but needs these steps for keys and values that are
// lists. A value that equals itself holds no NaN.

part of pairmap

proof fn key_order_is_total<K: Key + Ordered>() {
  claim every a: K, b: K {
    if a < b { not (b < a) and a != b } else { a == b or b < a }
  }

  claim every a: K, b: K, c: K {
    if a < b and b < c { a < c }
  }
}

proof fn partners_can_be_sorted<K: Key + Ordered, V: Ordered>(partners: [Partner<K, V>]) {
  require every partner in partners { partner.value == partner.value }
  claim is_strict_weak_order(partners, is_lower_partner)
}

proof fn partners_are_in_order<K: Key + Ordered, V: Ordered>(partners: [Partner<K, V>]) {
  require every partner in partners { partner.value == partner.value }
  require partners.all_distinct(partner => partner.key), partners.sorted(is_lower_partner)
  claim partners.strictly_sorted(partner_precedes)
}

proof fn pairs_are_in_order<K: Key + Ordered, V: Ordered>(pairs: [Pair<K, V>]) {
  require every pair in pairs { pair.value == pair.value }
  require pairs.all_distinct(pair => (pair.first, pair.second)), pairs.sorted(is_lower_pair)
  claim pairs.strictly_sorted(pair_precedes)
}

// No pair of `key` is below that row's least, which isn't below the least of the row `first`.
proof fn lowest_row_is_first<K: Key + Ordered + Copy + Owned, V: Ordered + Copy + Owned>(
  map: PairMap<K, V>,
  first: K,
  lowest: V,
  key: K,
  other: K,
) {
  require map.rows.minimums.least_key() == first
  require identical(map.rows.minimums.entries.get(first), some(lowest))
  claim if map.get(key, other) is some(value) {
    lowest < value or (lowest == value and first <= key)
  }

  if map.get(key, other) is some(value)
      and map.rows.by_key.get(key) is some(row)
      and row.least_value() is some(least)
      and row.least_key() is some(best) {
    prove not ranks_before(value, other, least, best)
    prove not ranks_before(least, key, lowest, first)
    rank_carries_over(lowest, first, least, key, best, value, other)
  }
}

proof fn rank_carries_over<K: Key + Ordered, V: Ordered>(
  lowest: V,
  first: K,
  least: V,
  key: K,
  best: K,
  value: V,
  other: K,
) {
  require lowest == lowest, least == least, value == value
  require not ranks_before(value, other, least, best), not ranks_before(least, key, lowest, first)
  claim lowest < value or (lowest == value and first <= key)
}
