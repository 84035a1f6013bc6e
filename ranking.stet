// A map that always knows its least entry: the one with the lowest value, and of those the one with
// the smallest key. Its values have to be totally ordered, so none may be or hold a NaN.
//
// The entries play a tournament. Their positions in the Map form a binary tree, in which the
// children of position n are 2n + 1 and 2n + 2, and each position records the winner of its
// subtree. A change only replays the matches above it, and unlike in a heap, no entry has to move.

pub type Ranking<K: Key + Ordered + Copy + Owned, V: Ordered + Copy + Owned> {
  pub readonly entries: Map<K, V>,
  winners: List<Int>,
}

pub fn Ranking.new() -> Ranking<K, V> { Ranking { entries: Map(), winners: [] } }

pub fn Ranking.least_key(self) -> read K? { @entries.key_at(try @winners.first()) }

pub fn Ranking.least_value(self) -> read V? { @entries.value_at(try @winners.first()) }

pub fn Ranking.is_least(self, key: K) -> Bool { @least_key() is some(least) and least == key }

// Returns the value that was replaced, if there was one.
pub fn Ranking.set(edit self, key: K, take value: V) -> V? {
  if @entries.position(key) is some(at) {
    previous = replace(edit @entries.value_at(at), value)
    replay(edit @winners, @entries, start: at, changed: at)
    return previous
  }

  last = @entries.size
  @entries[key] = value
  @winners.push(last)
  replay(edit @winners, @entries, start: last, changed: last)
  none
}

pub fn Ranking.remove(edit self, key: K) -> V? {
  gap = try @entries.position(key)

  // The Map will move its last entry into the gap, so that entry leaves the tournament first, and
  // then rejoins it in its new position.
  last = @entries.size - 1
  @winners.truncate(last)
  if last > 0 {
    replay(edit @winners, @entries, start: parent(last), changed: last)
  }

  removed = @entries.swap_remove(key)
  if gap < last { replay(edit @winners, @entries, start: gap, changed: gap) }
  removed
}

// Replays the matches from `start` up, after the entry at `changed` has joined, left or changed.
fn replay<K: Key + Ordered, V: Ordered>(
  edit winners: List<Int>,
  entries: Map<K, V>,
  start: Int,
  changed: Int,
) {
  var at = start
  loop {
    decreases at

    winner = play(winners, entries, at)

    // If the same entry goes on to the next round, the rest of the results stand.
    if winner == winners[at] and winner != changed { return }
    winners[at] = winner
    if at == 0 { return }
    at = parent(at)
  }
}

// Returns the winner among the entry at `at` and the winners of its children.
fn play<K: Key + Ordered, V: Ordered>(winners: [Int], entries: Map<K, V>, at: Int) -> Int {
  var winner = at
  if winners.get(2 * at + 1) is some(left) and beats(entries, left, winner) { winner = left }
  if winners.get(2 * at + 2) is some(right) and beats(entries, right, winner) { winner = right }
  winner
}

fn beats<K: Key + Ordered, V: Ordered>(entries: Map<K, V>, a: Int, b: Int) -> Bool {
  entries.value_at(a) < entries.value_at(b)
    or (entries.value_at(a) == entries.value_at(b) and entries.key_at(a) < entries.key_at(b))
}

fn parent(position: Int) -> Int { (position - 1) / 2 }
