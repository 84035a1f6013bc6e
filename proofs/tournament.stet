// Why a Ranking's tournament always has the right winners.

part of ranking

// The order of entries: by value, and then by key.
pub spec fn ranks_before<K: Exact + Ordered, V: Exact + Ordered>(
  value: V,
  key: K,
  other_value: V,
  other_key: K,
) -> Bool {
  opaque
  value < other_value or (value == other_value and key < other_key)
}

// Whether position `at` is in the subtree of `top`, which includes `top` itself.
spec fn is_under(at: Int, top: Int) -> Bool {
  decreases at
  claim if result { 0 <= top <= at }
  claim if at >= 0 and top == 0 { result }

  top >= 0 and (at == top or (at > top and is_under((at - 1) / 2, top)))
}

spec fn no_value_has_nan<K: Key, V: Equal>(entries: Map<K, V>) -> Bool {
  every at in 0..entries.size { has_no_nan(entries.value_at(at)) }
}

// Only a NaN differs from itself, along with the lists and records that hold one.
spec fn has_no_nan<V: Exact + Equal>(value: V) -> Bool {
  opaque
  value == value
}

// Whether the entry at `a` ranks no later than the one at `b`.
spec fn holds_off<K: Key + Ordered, V: Ordered>(entries: Map<K, V>, a: Int, b: Int) -> Bool {
  0 <= a < entries.size
    and 0 <= b < entries.size
    and not ranks_before(
      entries.value_at(b),
      entries.key_at(b),
      entries.value_at(a),
      entries.key_at(a),
    )
}

// Whether `winner` is the least in the subtree of `top`, when the first `size` entries are playing.
spec fn wins<K: Key + Ordered, V: Ordered>(
  entries: Map<K, V>,
  size: Int,
  top: Int,
  winner: Int,
) -> Bool {
  winner < size and is_under(winner, top) and every at in 0..size {
    if is_under(at, top) { holds_off(entries, winner, at) }
  }
}

// The same, but leaving out the entry at `changed`.
spec fn wins_without<K: Key + Ordered, V: Ordered>(
  entries: Map<K, V>,
  size: Int,
  top: Int,
  winner: Int,
  changed: Int,
) -> Bool {
  winner < size and is_under(winner, top) and every at in 0..size {
    if is_under(at, top) and at != changed { holds_off(entries, winner, at) }
  }
}

spec fn all_decided<K: Key + Ordered, V: Ordered>(winners: [Int], entries: Map<K, V>) -> Bool {
  every top in 0..winners.size { wins(entries, winners.size, top, winners[top]) }
}

// Only the matches from `at` up are in doubt. Each was either won by the changed entry, as were
// those that led to it, or has the right winner among the other entries.
spec fn awaits_replay<K: Key + Ordered, V: Ordered>(
  winners: [Int],
  entries: Map<K, V>,
  at: Int,
  changed: Int,
) -> Bool {
  0 <= at < winners.size and is_under(changed, at) and every top in 0..winners.size {
    if not is_under(at, top) {
      wins(entries, winners.size, top, winners[top])
    } else if winners[top] != changed {
      wins_without(entries, winners.size, top, winners[top], changed)
    } else {
      every round in 0..winners.size {
        if is_under(at, round) and is_under(round, top) { winners[round] == changed }
      }
    }
  }
}

proof fn one_ranks_first<K: Exact + Ordered, V: Exact + Ordered>(a: V, a_key: K, b: V, b_key: K) {
  about ranks_before(a, a_key, b, b_key)
  claim not (ranks_before(a, a_key, b, b_key) and ranks_before(b, b_key, a, a_key))
  claim if has_no_nan(a) and has_no_nan(b) and a_key != b_key {
    ranks_before(a, a_key, b, b_key) or ranks_before(b, b_key, a, a_key)
  }
}

proof fn ranks_are_transitive<K: Exact + Ordered, V: Exact + Ordered>(
  a: V,
  a_key: K,
  b: V,
  b_key: K,
  c: V,
  c_key: K,
) {
  about ranks_before(a, a_key, b, b_key), ranks_before(a, a_key, c, c_key)
  claim if has_no_nan(a) and has_no_nan(b) and has_no_nan(c) and ranks_before(a, a_key, c, c_key) {
    ranks_before(a, a_key, b, b_key) or ranks_before(b, b_key, c, c_key)
  }
}

proof fn under_is_transitive(low: Int, middle: Int, top: Int) {
  about is_under(low, middle), is_under(middle, top)
  claim if is_under(low, middle) and is_under(middle, top) { is_under(low, top) }
}

proof fn under_a_child(at: Int, top: Int) {
  require top >= 0
  claim is_under(at, top) == (at == top or is_under(at, 2 * top + 1) or is_under(at, 2 * top + 2))
}

proof fn subtree_parts(top: Int) {
  require top >= 0
  claim every at: Int {
    is_under(at, top) == (at == top or is_under(at, 2 * top + 1) or is_under(at, 2 * top + 2))
  } by {
    under_a_child(at, top)
  }
}

proof fn after_change<K: Key + Ordered, V: Ordered>(
  winners: [Int],
  before: Map<K, V>,
  after: Map<K, V>,
  changed: Int,
) {
  require winners.size <= before.size, winners.size <= after.size, changed >= 0
  require no_value_has_nan(before), all_decided(winners, before)
  require every at in 0..winners.size {
    at == changed
      or (after.key_at(at) == before.key_at(at)
        and identical(after.value_at(at), before.value_at(at)))
  }

  claim if changed < winners.size {
    awaits_replay(winners, after, changed, changed)
  } else {
    all_decided(winners, after)
  }
}

proof fn after_leave<K: Key + Ordered, V: Ordered>(winners: [Int], entries: Map<K, V>) {
  require 1 < winners.size <= entries.size, no_value_has_nan(entries), all_decided(winners, entries)
  claim awaits_replay(
    winners[..winners.size - 1],
    entries,
    (winners.size - 2) / 2,
    winners.size - 1,
  )
}

proof fn rest_stands<K: Key + Ordered, V: Ordered>(
  winners: [Int],
  entries: Map<K, V>,
  at: Int,
  changed: Int,
) {
  require winners.size <= entries.size,
    no_value_has_nan(entries),
    awaits_replay(winners, entries, at, changed)
  require winners[at] != changed, wins(entries, winners.size, at, winners[at])
  claim all_decided(winners, entries)
}

proof fn next_round<K: Key + Ordered, V: Ordered>(
  winners: [Int],
  entries: Map<K, V>,
  at: Int,
  changed: Int,
  winner: Int,
) {
  require awaits_replay(winners, entries, at, changed), wins(entries, winners.size, at, winner)
  claim if at == 0 {
    all_decided(winners.with_item_at(at, winner), entries)
  } else {
    awaits_replay(winners.with_item_at(at, winner), entries, (at - 1) / 2, changed)
  }
}
