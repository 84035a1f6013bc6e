// A map from unordered pairs of keys to values, such as distances, ratings or shared expenses.
//
// It keeps each key's lowest-valued partner and the lowest pair overall current, with ties settled
// by key order, and merges two keys under a rule that the caller supplies. Finding either minimum
// takes constant time, and changing a pair takes logarithmic time. It can also cluster all its keys
// in one call, which cluster/linkage.stet describes.

pub module

import ./ranking { ranks_before }
import ./rows { Rows }

part cluster/extreme, cluster/linkage, cluster/mean, cluster/result, cluster/run

// The spec functions that the public calls' claims are stated in. They're part of what's promised.
part specs/clustering, specs/links, specs/map

// The lemmas, and the spec functions that only they and private claims use.
part proofs/linking, proofs/listing, proofs/order, proofs/runs

// A pair is filed in the row of each of its keys, so that either key can find and rank it. No
// method lends a value for editing, since the two rows and their rankings have to change together.
pub type PairMap<K: Key + Ordered + Copy + Owned, V: Ordered + Copy + Owned> {
  rows: Rows<K, V>,
  pub readonly size: Size,  // The number of pairs, each counted once.
}
  claim every a: K, b: K { identical(@rows.get(a, b), @rows.get(b, a)) }
  claim every key: K { @rows.get(key, key) is none }
  claim 2 * @size == @rows.cell_count()

// The other key of a pair, and the pair's value.
pub data Partner<K, V> { key: K, value: V }

// A pair and its value. In one that the map returns, `first` is the smaller key.
pub data Pair<K, V> { first: K, second: K, value: V }

// The values that two merging keys have toward a third key. At least one of them has one.
pub type Sides<V> = both(kept: V, retired: V) | only_kept(V) | only_retired(V)

// Why a change was refused. The map is then as it was.
pub type Refusal = same_key | unordered_value

Refusal is Shown {
  fn text(self) -> Text {
    match self {
      :same_key => "a key can't be paired or merged with itself"
      :unordered_value => "a value can't be or hold a NaN"
    }
  }
}

pub fn PairMap.new() -> PairMap<K, V> {
  claim result.size == 0 and every a: K, b: K { result.get(a, b) is none }

  PairMap { rows: Rows.new(), size: 0 }
}

pub fn PairMap.is_empty(self) -> Bool {
  claim result == every a: K, b: K { not @has(a, b) }

  // The first key, if there is one, has a partner.
  prove if @rows.by_key.size > 0 { @has_key(@rows.by_key.key_at(0)) and @rows.cell_count() > 0 }
  @size == 0
}

// Returns the value between two keys, which may be given in either order.
pub fn PairMap.get(self, a: K, b: K) -> read V? {
  from self

  @rows.get(a, b)
}

pub fn PairMap.has(self, a: K, b: K) -> Bool {
  claim result == (@get(a, b) is not none)

  @get(a, b) is not none
}

// Whether any pair mentions the key.
pub fn PairMap.has_key(self, key: K) -> Bool {
  claim result == any other: K { @has(key, other) }

  // This names a partner, which the prover doesn't find by itself if the keys are sized integers.
  prove if @rows.by_key.get(key) is some(row) { row.least_key() is some(best) and @has(key, best) }
  @rows.by_key.has(key)
}

// The number of keys that some pair mentions.
pub fn PairMap.key_count(self) -> Size {
  claim result == @keys().size

  @rows.by_key.size
}

pub fn PairMap.partner_count(self, key: K) -> Size { @rows.by_key.get(key)?.entries.size else 0 }

// Lists the keys that some pair mentions, in key order.
pub fn PairMap.keys(self) -> List<K> {
  claim every key: K { result.has(key) == @has_key(key) }
  claim result.strictly_sorted((a, b) => a < b)

  var keys = @rows.by_key.keys()
  proof key_order_is_total<K>()
  prove is_strict_weak_order(keys, (a, b) => a < b)
  keys.sort()
  prove keys.all_distinct(key => key)
  prove keys.sorted((a, b) => a < b)
  keys
}

// Lists a key's partners from the lowest value up, with ties in key order.
pub fn PairMap.partners(self, key: K) -> List<Partner<K, V>> {
  claim every partner in result { identical(@get(key, partner.key), some(partner.value)) }
  claim every other: K {
    if @has(key, other) {
      any partner in result { partner.key == other }
    }
  }

  claim result.size == @partner_count(key)
  claim result.strictly_sorted(partner_precedes)

  row = @rows.by_key.get(key) else return []
  var partners = row.entries.map((partner, value) => Partner { key: partner, value })
  proof partners_can_be_sorted(partners)
  partners.sort_with(is_lower_partner)
  proof partners_are_in_order(partners)
  partners
}

// Lists each pair once, from the lowest value up, with ties in order of `first` and then `second`.
pub fn PairMap.pairs(self) -> List<Pair<K, V>> {
  claim every pair in result {
    pair.first < pair.second and identical(@get(pair.first, pair.second), some(pair.value))
  }

  claim every a: K, b: K {
    if a < b and @has(a, b) {
      any pair in result { pair.first == a and pair.second == b }
    }
  }

  claim result.size == @size
  claim result.strictly_sorted(pair_precedes)

  var pairs = @unsorted_pairs()
  prove every pair in pairs { pair.value == pair.value }
  prove is_strict_weak_order(pairs, is_lower_pair)
  pairs.sort_with(is_lower_pair)
  proof pairs_are_in_order(pairs)
  pairs
}

fn PairMap.unsorted_pairs(self) -> List<Pair<K, V>> {
  claim @lists_each_pair_once(result) and result.size == @size

  var pairs = List<Pair<K, V>>()
  for first, row in @rows.by_key {
    invariant identical(pairs, upper(@cells(@rows.by_key.size - _rest.size())))

    spec before = pairs
    spec entries = row.entries.entry_list()
    for second, value in row.entries {
      invariant identical(
        pairs,
        before + upper(row_cells(first, entries[..entries.size - _rest.size()])),
      )

      if first < second { pairs.push(Pair { first, second, value }) }
    }
  }

  proof upper_cells_are_the_pairs(self)
  pairs
}

// Returns the key's lowest-valued partner, and of several that tie, the one with the smallest key.
pub fn PairMap.best_partner(self, key: K) -> Partner<K, V>? {
  claim if result is some(best) { identical(@get(key, best.key), some(best.value)) }
  claim every other: K {
    if @get(key, other) is some(value) {
      result is some(best) and (best.value < value or (best.value == value and best.key <= other))
    }
  }

  row = try @rows.by_key.get(key)
  Partner { key: try row.least_key(), value: try row.least_value() }
}

// Returns the lowest-valued pair. A tie goes to the smallest `first`, and then the smallest
// `second`.
pub fn PairMap.lowest_pair(self) -> Pair<K, V>? {
  claim if result is some(lowest) {
    lowest.first < lowest.second
      and identical(@get(lowest.first, lowest.second), some(lowest.value))
  }

  claim every a: K, b: K {
    if @get(a, b) is some(value) {
      result is some(lowest)
        and (lowest.value < value
          or (lowest.value == value
            and (lowest.first < a or (lowest.first == a and lowest.second <= b))))
    }
  }

  // This is the smallest key in any of the lowest pairs, so its best partner is a larger one.
  first = try @rows.minimums.least_key()
  partner = try @best_partner(first)
  prove identical(@rows.minimums.entries.get(first), some(partner.value))
  prove every a: K, b: K {
    if @get(a, b) is some(value) {
      partner.value < value or (partner.value == value and first <= a)
    }
  } by {
    lowest_row_is_first(self, first, partner.value, a, b)
  }

  prove identical(@get(partner.key, first), some(partner.value))
  prove not (partner.value < partner.value)
  Pair { first, second: partner.key, value: partner.value }
}

// Stores the value between two different keys, and returns the one that it replaces, if any.
pub fn PairMap.set(edit self, a: K, b: K, take value: V) -> ignorable V? fails Refusal {
  claim fails == (a == b or old value != old value)
  claim (fails :same_key) == (a == b)
  claim (fails :unordered_value) == (a != b and old value != old value)
  claim if fails { identical(self, old self) }
  claim if succeeds {
    identical(result, (old self).get(a, b))
      and identical(@get(a, b), some(old value))
      and @differs_only_at(old self, a, b)
      and @size == old @size + if result is none { 1 } else { 0 }
  }

  if a == b { fail :same_key }
  if has_nan(value) { fail :unordered_value }
  @store(a, b, value)
}

fn PairMap.store(edit self, a: K, b: K, take value: V) -> ignorable V? {
  require a != b and value == value
  claim never panics except [one_more]
  claim identical(result, (old self).get(a, b)) and identical(@get(a, b), some(old value))
  claim @differs_only_at(old self, a, b)
  claim @size == old @size + if result is none { 1 } else { 0 }

  _ = @rows.set(b, a, value)
  previous = @rows.set(a, b, value)
  if previous is none { @size = one_more(@size) }
  previous
}

// Only this guard can fail, and that would take 2^56 pairs, which no memory could hold.
fn one_more(count: Size) -> Size { count + 1 }

// Removes a pair and returns its value, or returns none if there was no such pair.
pub fn PairMap.remove(edit self, a: K, b: K) -> ignorable V? {
  claim never panics
  claim identical(result, (old self).get(a, b)) and @get(a, b) is none
  claim @differs_only_at(old self, a, b)
  claim @size == old @size - if result is none { 0 } else { 1 }

  removed = try @rows.remove(a, b)
  _ = @rows.remove(b, a)
  @size -= 1
  removed
}

// Removes every pair that mentions the key, and returns how many there were.
pub fn PairMap.remove_key(edit self, key: K) -> ignorable Size {
  claim never panics
  claim every a: K, b: K {
    if a == key or b == key {
      @get(a, b) is none
    } else {
      identical(@get(a, b), (old self).get(a, b))
    }
  }

  claim result == (old self).partner_count(key) and @size == old @size - result

  partners = @rows.remove_row(key)
  for at in 0..partners.size {
    invariant every a: K, b: K {
      if a == key or (b == key and partners.position(a) is some(done) and done < at) {
        @rows.get(a, b) is none
      } else {
        identical(@rows.get(a, b), (old @rows).get(a, b))
      }
    }

    invariant @rows.cell_count() == (old @rows).cell_count() - partners.size - at

    _ = @rows.remove(partners.key_at(at), key)
  }

  @size -= partners.size
  partners.size
}

// Multiplies every value by the factor. It's refused, and changes nothing, if the factor is a NaN
// or a product would be, as zero times an infinity is. This isn't a method, since a method can't be
// for just one type of value.
pub fn scale<K: Key + Ordered + Copy + Owned>(edit map: PairMap<K, F64>, factor: F64)
    fails Refusal {
  spec makes_nan = factor.is_nan() or any a: K, b: K {
    (old map).get(a, b) is some(value) and (value * factor).is_nan()
  }

  claim fails == makes_nan
  claim (fails :unordered_value) == makes_nan
  claim if fails { identical(map, old map) }
  claim if succeeds {
    every a: K, b: K {
      if (old map).get(a, b) is some(value) { identical(map.get(a, b), some(value * factor)) }
    }
  }

  claim every a: K, b: K { map.has(a, b) == (old map).has(a, b) }
  claim map.size == old map.size

  if has_nan(factor) { fail :unordered_value }
  if map.rows.any_value(value => has_nan(value * factor)) { fail :unordered_value }

  // The old order can't be kept: a negative factor reverses it, and rounding can make values tie.
  map.rows.replace_values(value => value * factor)
}

// Merges `retired` into `kept`, and returns the value that was between the two, if any.
//
// The rule is called once for each third key that's a partner of either, in key order. It returns
// the kept key's new value toward that key, or none to leave them unpaired. If the rule fails or
// returns a NaN, the merge fails and changes nothing.
pub fn PairMap.merge<K: Key + Ordered + Copy + Owned, V: Ordered + Copy + Owned, E>(
  edit self,
  kept: K,
  retired: K,
  rule: fn(K, Sides<V>) -> V? fails E,
) -> ignorable V? fails Refusal | E {
  // It succeeds exactly when the keys differ and the rule has a usable answer for each third key.
  spec can_merge = kept != retired and every third: K {
    if (old self).expected_sides(kept, retired, third) is some(sides) {
      rule(third, sides) returns answer and if answer is some(value) { value == value }
    }
  }

  spec rule_never_fails = every third: K {
    if (old self).expected_sides(kept, retired, third) is some(sides) {
      rule(third, sides) succeeds
    }
  }

  claim succeeds == can_merge

  // These two are about its own refusals, and not one that the rule fails with.
  claim (fails :same_key) == (kept == retired)
  claim (fails :unordered_value) == (kept != retired and rule_never_fails and not can_merge)

  claim if fails { identical(self, old self) }
  claim if succeeds { identical(result, (old self).get(kept, retired)) }
  claim if succeeds {
    not @has_key(retired)
      and every other: K { not @has(retired, other) and not @has(other, retired) }
  }

  claim if succeeds {
    every third: K {
      third == kept
        or third == retired
        or identical(
          @get(kept, third),
          match ((old self).get(kept, third), (old self).get(retired, third)) {
            (some(a), some(b)) => rule(third, :both(a, b))
            (some(a), none) => rule(third, :only_kept(a))
            (none, some(b)) => rule(third, :only_retired(b))
            (none, none) => none
          },
        )
    }
  }

  claim if succeeds { @only_moves_pairs(old self, kept, retired) }
  claim every a: K, b: K {
    a == kept
      or a == retired
      or b == kept
      or b == retired
      or identical(@get(a, b), (old self).get(a, b))
  }

  if kept == retired { fail :same_key }

  // Every answer is in hand before the first edit, since an edit isn't undone by a failure.
  thirds = @third_keys(kept, retired)
  answers = thirds.map(third => rule(third, try @sides(kept, retired, third)))

  if answers.any(answer => answer is some(value) and has_nan(value)) { fail :unordered_value }

  between = @remove(kept, retired)
  @remove_key(retired)
  @store_all(kept, thirds, answers)
  between
}

// Gives the key its value toward each partner, or removes their pair if the value is none.
fn PairMap.store_all(edit self, key: K, partners: [K], values: [V?]) {
  require partners.size == values.size
  claim every other: K {
    if partners.has(other) {
      any at, partner in partners { partner == other and identical(@get(key, other), values[at]) }
    } else {
      identical(@get(key, other), (old self).get(key, other))
    }
  }

  claim every a: K, b: K {
    a == key or b == key or identical(@get(a, b), (old self).get(a, b))
  }

  for at, partner in partners {
    if values[at] is some(value) { @store(key, partner, value) } else { @remove(key, partner) }
  }
}

// Removes the retired key, and returns its values toward every key but the kept one.
fn PairMap.take_partners(edit self, kept: K, retired: K) -> Map<K, V> {
  claim every third, value in result { third != kept and value == value }
  claim every third: K {
    identical(result.get(third), if third == kept { none } else { (old self).get(retired, third) })
  }

  claim every a: K, b: K {
    identical(@get(a, b), if a == retired or b == retired { none } else { (old self).get(a, b) })
  }

  @remove(kept, retired)
  row = @rows.by_key.get(retired) else return Map()
  partners = copy row.entries
  @remove_key(retired)
  partners
}

// Lists the other keys that are paired with either of these two, in key order.
fn PairMap.third_keys(self, kept: K, retired: K) -> List<K> {
  claim every third: K {
    result.has(third)
      == (third != kept and third != retired and (@has(kept, third) or @has(retired, third)))
  }

  claim result.strictly_sorted((a, b) => a < b)

  var thirds = @partner_keys(kept).filter(third => third != retired)
  thirds.append(@partner_keys(retired).filter(third => third != kept and not @has(kept, third)))
  proof key_order_is_total<K>()
  prove is_strict_weak_order(thirds, (a, b) => a < b)
  thirds.sort()
  prove thirds.all_distinct(key => key)
  thirds
}

fn PairMap.partner_keys(self, key: K) -> List<K> {
  claim every other: K { result.has(other) == @has(key, other) }
  claim result.all_distinct(other => other)

  row = @rows.by_key.get(key) else return []
  row.entries.keys()
}

fn PairMap.sides(self, kept: K, retired: K, third: K) -> Sides<V>? {
  match (@get(kept, third), @get(retired, third)) {
    (some(a), some(b)) => :both(a, b)
    (some(a), none) => :only_kept(a)
    (none, some(b)) => :only_retired(b)
    (none, none) => none
  }
}

fn is_lower_partner<K: Ordered, V: Ordered>(a: Partner<K, V>, b: Partner<K, V>) -> Bool {
  a.value < b.value or (a.value == b.value and a.key < b.key)
}

fn is_lower_pair<K: Ordered, V: Ordered>(a: Pair<K, V>, b: Pair<K, V>) -> Bool {
  if a.value != b.value { return a.value < b.value }
  if a.first != b.first { return a.first < b.first }
  a.second < b.second
}

// A NaN is neither below nor above any number, so a row that held one would have no true minimum.
// It's the only value that differs from itself, along with the lists and records that hold one.
fn has_nan<V: Equal>(value: V) -> Bool { value != value }
