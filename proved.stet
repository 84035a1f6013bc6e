// This file is only here for its proofs, and the package's users can't import it. A generic claim
// is proved for the types and rules that something passes, so these functions pass them.

import ./pairmap { Clustering, Merging, PairMap, Sides, cluster_by_mean, scale }

pub fn with_whole_numbers(edit map: PairMap<Int, Int>, call: Call<Int, Int>) {
  make(edit map, call)
}

pub fn with_names_and_floats(edit map: PairMap<Text, F64>, call: Call<Text, F64>) {
  make(edit map, call)
}

pub fn with_tuples(edit map: PairMap<(Int, Text), Int>, call: Call<(Int, Text), Int>) {
  make(edit map, call)
}

pub fn with_lists(edit map: PairMap<List<Int>, List<F64>>, call: Call<List<Int>, List<F64>>) {
  make(edit map, call)
}

pub fn with_records(edit map: PairMap<Seat, Route>, call: Call<Seat, Route>) {
  make(edit map, call)
}

pub data Seat { row: Int, letter: Text }
pub data Route { hours: F64, changes: Int }
Seat is Ordered
Route is Ordered

// Anything that a user can do with a map. A new method needs a case here.
pub type Call<K, V> =
  | new
  | read_all(K, K)
  | set(K, K, V)
  | remove(K, K)
  | remove_key(K)
  | merge(K, K, rule_table: List<Row<K, V>>)
  | cluster_by_nearest(Job<K, V>)
  | cluster_by_farthest(Job<K, V>)
  | cluster_by_rule(Job<K, V>, rule_tables: List<RuleTable<K, V>>)

// What a run is asked for, and what's then read from its result.
pub data Job<K, V> { limit: V?, group_count: Int?, further_keys: List<K>, key: K, cut: Int }

// A table of these stands for whatever a user's rule might answer in one merge.
pub data Row<K, V> { third: K, sides: Sides<V>, answer: Answer<V> }
pub type Answer<V> = value(V) | unpaired | failure
pub data RuleFailed {}

// A linkage's rule is told more, so it has a table for each thing that it might be told.
pub data RuleTable<K, V> { merging: Merging<V>, rows: List<Row<K, V>> }

// It makes just one edit, so that its claims cover each method on every map.
fn make<K: Key + Ordered + Copy + Owned, V: Ordered + Copy + Owned>(
  edit map: PairMap<K, V>,
  call: Call<K, V>,
) {
  claim never panics except [pairmap.one_more]
  claim terminates

  match call {
    :new => map = PairMap.new()
    :read_all(a, b) => {
      _ = (map.is_empty(), map.get(a, b), map.has(a, b), map.has_key(a))
      _ = (map.key_count(), map.keys(), map.partner_count(a), map.partners(a), map.pairs())
      _ = (map.best_partner(a), map.lowest_pair())
    }
    :set(a, b, value) => _ = map.set(a, b, value)
    :remove(a, b) => _ = map.remove(a, b)
    :remove_key(key) => _ = map.remove_key(key)
    :merge(a, b, rule_table) => {
      _ = map.merge(a, b, (third, sides) => look_up(rule_table, third, sides))
    }
    :cluster_by_nearest(job) =>
      read_all(map.cluster_by_nearest(job.limit, job.group_count, job.further_keys), job)
    :cluster_by_farthest(job) =>
      read_all(map.cluster_by_farthest(job.limit, job.group_count, job.further_keys), job)
    :cluster_by_rule(job, rule_tables) => {
      clustering = map.cluster_by_rule(
        (third, sides, merging) => {
          look_up((try rule_tables.first_where(it => it.merging == merging)).rows, third, sides)
        },
        job.limit,
        job.group_count,
        job.further_keys,
      )
      read_all(clustering, job)
    }
  }
}

// A mean is only for floats, so it can't be one of the calls above.
pub fn with_names_by_mean(edit map: PairMap<Text, F64>, job: Job<Text, F64>) {
  claim never panics except [pairmap.one_more]
  claim terminates

  read_all(cluster_by_mean(edit map, job.limit, job.group_count, job.further_keys), job)
}

// Scaling is only for floats too, so it gets a map of them for each kind of key.
pub fn scale_with_each_key(
  edit by_number: PairMap<Int, F64>,
  edit by_name: PairMap<Text, F64>,
  edit by_tuple: PairMap<(Int, Text), F64>,
  edit by_list: PairMap<List<Int>, F64>,
  edit by_record: PairMap<Seat, F64>,
  factor: F64,
) {
  claim never panics
  claim terminates

  scale(edit by_number, factor)
  scale(edit by_name, factor)
  scale(edit by_tuple, factor)
  scale(edit by_list, factor)
  scale(edit by_record, factor)
}

// A user's release proves again the claims that their own rest on. A proof that's found for Int may
// not be for another size, so whole-number keys of each size get every call.
pub fn with_u8(edit map: PairMap<u8, F64>, call: FloatCall<u8>) { make_on_floats(edit map, call) }

pub fn with_u16(edit map: PairMap<u16, F64>, call: FloatCall<u16>) {
  make_on_floats(edit map, call)
}

pub fn with_u32(edit map: PairMap<u32, F64>, call: FloatCall<u32>) {
  make_on_floats(edit map, call)
}

pub fn with_u64(edit map: PairMap<u64, F64>, call: FloatCall<u64>) {
  make_on_floats(edit map, call)
}

pub fn with_i8(edit map: PairMap<i8, F64>, call: FloatCall<i8>) { make_on_floats(edit map, call) }

pub fn with_i16(edit map: PairMap<i16, F64>, call: FloatCall<i16>) {
  make_on_floats(edit map, call)
}

pub fn with_i32(edit map: PairMap<i32, F64>, call: FloatCall<i32>) {
  make_on_floats(edit map, call)
}

pub fn with_int(edit map: PairMap<Int, F64>, call: FloatCall<Int>) {
  make_on_floats(edit map, call)
}

pub fn with_i128(edit map: PairMap<i128, F64>, call: FloatCall<i128>) {
  make_on_floats(edit map, call)
}

pub type FloatCall<K> = common(Call<K, F64>) | cluster_by_mean(Job<K, F64>) | scale(F64)

fn make_on_floats<K: Key + Ordered + Copy + Owned>(edit map: PairMap<K, F64>, call: FloatCall<K>) {
  claim never panics except [pairmap.one_more]
  claim terminates

  match call {
    :common(common) => make(edit map, common)
    :cluster_by_mean(job) =>
      read_all(cluster_by_mean(edit map, job.limit, job.group_count, job.further_keys), job)
    :scale(factor) => scale(edit map, factor)
  }
}

fn read_all<K: Key + Ordered + Copy + Owned, V: Ordered + Copy + Owned>(
  clustering: Clustering<K, V>,
  job: Job<K, V>,
) {
  _ = (clustering.groups(), clustering.groups_after(job.cut), clustering.group_of(job.key))
}

fn look_up<K: Equal, V: Equal + Copy>(rule_table: [Row<K, V>], third: K, sides: Sides<V>) -> V? {
  row = try rule_table.first_where(row => row.third == third and row.sides == sides)
  match row.answer {
    :value(value) => value
    :unpaired => none
    :failure => fail RuleFailed {}
  }
}

// Updating a pair the other way round never leaves a stale or a second entry behind.
pub fn overwrite_in_reverse(
  edit map: PairMap<Text, Int>,
  a: Text,
  b: Text,
  stale: Int,
  fresh: Int,
) {
  require a != b
  claim succeeds and map.get(a, b) == fresh and map.get(b, a) == fresh
  claim map.size <= old map.size + 1

  map.set(a, b, stale)
  map.set(b, a, fresh)
}

// A program that keeps merging the lowest pair is never refused, and is never offered the key that
// it has just retired, or a pair that's closer than the one that it has just merged.
pub fn merge_lowest_pair(edit map: PairMap<Text, F64>, key: Text) {
  claim succeeds
  claim if (old map).lowest_pair() is some(merged) {
    map.best_partner(key)?.key != merged.second
      and if map.lowest_pair() is some(next) {
        next.first != merged.second and next.second != merged.second and next.value >= merged.value
      }
  }

  lowest = map.lowest_pair() else return
  map.merge(lowest.first, lowest.second, (_, sides) => match sides {
    :both(kept, retired) => if kept < retired { kept } else { retired }
    :only_kept(value) | :only_retired(value) => value
  })
}
