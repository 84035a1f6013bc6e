// A map that always knows its least entry: the one with the lowest value, and of those the one with
// the smallest key. Its values have to be totally ordered, so none may be or hold a NaN.
//
// The entries play a tournament. Their positions in the Map form a binary tree, in which the
// children of position n are 2n + 1 and 2n + 2, and each position records the winner of its
// subtree. A change only replays the matches above it, and unlike in a heap, no entry has to move.

import ./peak { Peak }

part proofs/tournament

pub type Ranking<K: Key + Ordered + Copy + Owned, V: Ordered + Copy + Owned> {
  pub readonly entries: Map<K, V>,
  winners: List<Int>,
  peak: Peak,
} where winners.size == entries.size
  claim every _, value in @entries { has_no_nan(value) }
  claim all_decided(@winners, @entries)

pub fn Ranking.new() -> Ranking<K, V> {
  claim result.entries.size == 0

  Ranking { entries: Map(), winners: [], peak: Peak.new() }
}

pub fn Ranking.least_key(self) -> read K? {
  claim never panics
  claim (result is none) == (@entries.size == 0)
  claim if result is some(least) {
    @entries.get(least) is some(lowest)
      and every key, value in @entries { not ranks_before(value, key, lowest, least) }
  }

  @entries.key_at(try @winners.first())
}

pub fn Ranking.least_value(self) -> read V? {
  claim never panics
  claim if @least_key() is some(least) {
    identical(result, @entries.get(least))
  } else {
    result is none
  }

  @entries.value_at(try @winners.first())
}

pub fn Ranking.is_least(self, key: K) -> Bool { @least_key() is some(least) and least == key }

// Returns the value that was replaced, if there was one.
pub fn Ranking.set(edit self, key: K, take value: V) -> V? {
  require value == value
  claim never panics
  claim identical(result, (old @entries).get(key))
  claim identical(@entries.get(key), some(old value))
  claim every other: K {
    other == key or identical(@entries.get(other), (old @entries).get(other))
  }

  claim @entries.size == old @entries.size + if result is none { 1 } else { 0 }

  if @entries.position(key) is some(at) {
    previous = replace(edit @entries.value_at(at), value)
    replay(edit @winners, @entries, start: at, changed: at)
    return previous
  }

  last = @entries.size
  @entries[key] = value
  @winners.push(last)
  replay(edit @winners, @entries, start: last, changed: last)
  none
}

pub fn Ranking.remove(edit self, key: K) -> V? {
  claim never panics
  claim identical(result, (old @entries).get(key))
  claim not @entries.has(key)
  claim every other: K {
    other == key or identical(@entries.get(other), (old @entries).get(other))
  }

  claim @entries.size == old @entries.size - if result is none { 0 } else { 1 }

  gap = try @entries.position(key)

  // The Map will move its last entry into the gap, so that entry leaves the tournament first, and
  // then rejoins it in its new position.
  last = @entries.size - 1
  @winners.truncate(last)
  if last > 0 {
    proof after_leave(old @winners, @entries)
    replay(edit @winners, @entries, start: parent(last), changed: last)
  }

  removed = @entries.swap_remove(key)
  proof after_change(@winners, old @entries, @entries, gap)
  if gap < last { replay(edit @winners, @entries, start: gap, changed: gap) }

  if @peak.should_shrink(last) {
    @entries.shrink_to_fit()
    @winners.shrink_to_fit()
  }

  removed
}

// Gives each entry the value that's at its position in the list, in linear time.
pub fn Ranking.replace_values(edit self, values: [V]) {
  require values.size == @entries.size
  proved require every value in values { value == value }
  claim never panics
  claim @entries.size == old @entries.size
  claim every at in 0..@entries.size {
    @entries.key_at(at) == (old @entries).key_at(at)
      and identical(@entries.value_at(at), values[at])
  }

  for at, value in values { @entries.value_at(at) = value }

  // Any match may now go the other way, so they're all played again, from the first round on.
  for at in reverse 0..@winners.size {
    invariant every top in at..@winners.size { wins(@entries, @winners.size, top, @winners[top]) }

    @winners[at] = play(@winners, @entries, at)
  }
}

// Replays the matches from `start` up, after the entry at `changed` has joined, left or changed.
fn replay<K: Key + Ordered, V: Ordered>(
  edit winners: List<Int>,
  entries: Map<K, V>,
  start: Int,
  changed: Int,
) {
  require 0 <= start < winners.size <= entries.size
  proved require no_value_has_nan(entries) and awaits_replay(winners, entries, start, changed)
  claim never panics
  claim winners.size == old winners.size and all_decided(winners, entries)

  var at = start
  loop {
    // Only the matches from `at` up to the root are still in doubt.
    invariant awaits_replay(winners, entries, at, changed)
    decreases at

    winner = play(winners, entries, at)

    // If the same entry goes on to the next round, the rest of the results stand.
    if winner == winners[at] and winner != changed {
      proof rest_stands(winners, entries, at, changed)
      return
    }

    proof next_round(winners, entries, at, changed, winner)
    winners[at] = winner
    if at == 0 { return }
    at = parent(at)
  }
}

// Returns the winner among the entry at `at` and the winners of its children.
fn play<K: Key + Ordered, V: Ordered>(winners: [Int], entries: Map<K, V>, at: Int) -> Int {
  require 0 <= at < winners.size <= entries.size
  proved require no_value_has_nan(entries)
  proved require every below in at + 1..winners.size {
    wins(entries, winners.size, below, winners[below])
  }

  claim never panics
  claim wins(entries, winners.size, at, result)

  proof subtree_parts(at)
  var winner = at
  if winners.get(2 * at + 1) is some(left) and beats(entries, left, winner) { winner = left }
  if winners.get(2 * at + 2) is some(right) and beats(entries, right, winner) { winner = right }
  winner
}

fn beats<K: Key + Ordered, V: Ordered>(entries: Map<K, V>, a: Int, b: Int) -> Bool {
  claim result
    == ranks_before(entries.value_at(a), entries.key_at(a), entries.value_at(b), entries.key_at(b))

  entries.value_at(a) < entries.value_at(b)
    or (entries.value_at(a) == entries.value_at(b) and entries.key_at(a) < entries.key_at(b))
}

fn parent(position: Size) -> Int { (position - 1) / 2 }
