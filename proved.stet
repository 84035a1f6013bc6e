// This file is only here for its proofs, and the package's users can't import it. A generic claim
// is proved for the types and rules that something passes, so these functions pass them.

import ./pairmap { Clustering, Merging, PairMap, Sides, cluster_by_mean, scale }

// Each of these has every call proved for one type of key and one type of value. Whole numbers come
// in every size, since a proof that's found for Int may not be for another, and a user's release
// has to find again the proofs that their own claims rest on.
pub fn with_u8_and_f64(edit trial: Trial<u8, F64>) { trial.make_call() }
pub fn with_u16_and_f64(edit trial: Trial<u16, F64>) { trial.make_call() }
pub fn with_u32_and_f64(edit trial: Trial<u32, F64>) { trial.make_call() }
pub fn with_u64_and_f64(edit trial: Trial<u64, F64>) { trial.make_call() }
pub fn with_i8_and_f64(edit trial: Trial<i8, F64>) { trial.make_call() }
pub fn with_i16_and_f64(edit trial: Trial<i16, F64>) { trial.make_call() }
pub fn with_i32_and_f64(edit trial: Trial<i32, F64>) { trial.make_call() }
pub fn with_int_and_f64(edit trial: Trial<Int, F64>) { trial.make_call() }
pub fn with_i128_and_f64(edit trial: Trial<i128, F64>) { trial.make_call() }
pub fn with_int_and_int(edit trial: Trial<Int, Int>) { trial.make_call() }
pub fn with_text_and_f64(edit trial: Trial<Text, F64>) { trial.make_call() }
pub fn with_tuple_and_int(edit trial: Trial<(Int, Text), Int>) { trial.make_call() }
pub fn with_list_and_list(edit trial: Trial<List<Int>, List<F64>>) { trial.make_call() }
pub fn with_record_and_record(edit trial: Trial<Seat, Route>) { trial.make_call() }

pub data Seat { row: Int, letter: Text }
pub data Route { hours: F64, changes: Int }
Seat is Ordered
Route is Ordered

// Any one call on any map.
pub data Trial<K: Key + Ordered + Copy + Owned, V: Ordered + Copy + Owned> {
  call: Call<K, V>,
  map: PairMap<K, V>,
  floats: PairMap<K, F64>,  // The map for the two calls that only take F64 values.
}

// Anything that a user can do with a map. A new public call needs a case here.
pub type Call<K, V> =
  | new
  | read_map(K, K)
  | set(K, K, V)
  | remove(K, K)
  | remove_key(K)
  | scale(factor: F64)
  | merge(K, K, rule_table: List<Row<K, V>>)
  | cluster_by_nearest(Job<K, V>)
  | cluster_by_farthest(Job<K, V>)
  | cluster_by_mean(Job<K, F64>)
  | cluster_by_rule(Job<K, V>, rule_tables: List<RuleTable<K, V>>)

// What a run is asked for, and what's then read from its result.
pub data Job<K, V> { limit: V?, group_count: Int?, further_keys: List<K>, key: K, cut: Int }

// A table of these stands for whatever a user's rule might answer in one merge.
pub data Row<K, V> { third: K, sides: Sides<V>, answer: Answer<V> }
pub type Answer<V> = value(V) | unpaired | failure
pub data RuleFailed {}

// A linkage's rule is told more, so it has a table for each thing that it might be told.
pub data RuleTable<K, V> { merging: Merging<V>, rows: List<Row<K, V>> }

// It makes just one edit, so that its claims cover each call on every map.
fn Trial.make_call(edit self) {
  claim never panics except [pairmap.one_more]
  claim terminates

  match @call {
    :new => @map = PairMap.new()
    :read_map(a, b) => {
      _ = (@map.is_empty(), @map.get(a, b), @map.has(a, b), @map.has_key(a))
      _ = (@map.key_count(), @map.keys(), @map.partner_count(a), @map.partners(a), @map.pairs())
      _ = (@map.best_partner(a), @map.lowest_pair())
    }
    :set(a, b, value) => _ = @map.set(a, b, value)
    :remove(a, b) => _ = @map.remove(a, b)
    :remove_key(key) => _ = @map.remove_key(key)
    :scale(factor) => scale_with_no_exception(edit @floats, factor)
    :merge(a, b, rule_table) => {
      _ = @map.merge(a, b, (third, sides) => look_up(rule_table, third, sides))
    }
    :cluster_by_nearest(job) => {
      clustering = @map.cluster_by_nearest(job.limit, job.group_count, job.further_keys)
      read_clustering(clustering, job)
    }
    :cluster_by_farthest(job) => {
      clustering = @map.cluster_by_farthest(job.limit, job.group_count, job.further_keys)
      read_clustering(clustering, job)
    }
    :cluster_by_mean(job) => {
      clustering = cluster_by_mean(edit @floats, job.limit, job.group_count, job.further_keys)
      read_clustering(clustering, job)
    }
    :cluster_by_rule(job, rule_tables) => {
      clustering = @map.cluster_by_rule(
        (third, sides, merging) => {
          look_up((try rule_tables.first_where(it => it.merging == merging)).rows, third, sides)
        },
        job.limit,
        job.group_count,
        job.further_keys,
      )
      read_clustering(clustering, job)
    }
  }
}

// Scaling adds no pair, so its claim doesn't need the exception for the limit on their number.
fn scale_with_no_exception<K: Key + Ordered + Copy + Owned>(
  edit map: PairMap<K, F64>,
  factor: F64,
) {
  claim never panics
  claim terminates

  scale(edit map, factor)
}

fn read_clustering<K: Key + Ordered + Copy + Owned, V: Ordered + Copy + Owned>(
  clustering: Clustering<K, V>,
  job: Job<K, V>,
) {
  _ = (clustering.groups(), clustering.groups_after(job.cut), clustering.group_of(job.key))
}

fn look_up<K: Equal, V: Equal + Copy>(rule_table: [Row<K, V>], third: K, sides: Sides<V>) -> V? {
  row = try rule_table.first_where(row => row.third == third and row.sides == sides)
  match row.answer {
    :value(value) => value
    :unpaired => none
    :failure => fail RuleFailed {}
  }
}

// Updating a pair the other way round never leaves a stale or a second entry behind.
pub fn overwrite_in_reverse(
  edit map: PairMap<Text, Int>,
  a: Text,
  b: Text,
  stale: Int,
  fresh: Int,
) {
  require a != b
  claim succeeds and map.get(a, b) == fresh and map.get(b, a) == fresh
  claim map.size <= old map.size + 1

  map.set(a, b, stale)
  map.set(b, a, fresh)
}

// A program that keeps merging the lowest pair is never refused, and is never offered the key that
// it has just retired, or a pair that's closer than the one that it has just merged.
pub fn merge_lowest_pair(edit map: PairMap<Text, F64>, key: Text) {
  claim succeeds
  claim if (old map).lowest_pair() is some(merged) {
    map.best_partner(key)?.key != merged.second
      and if map.lowest_pair() is some(next) {
        next.first != merged.second and next.second != merged.second and next.value >= merged.value
      }
  }

  lowest = map.lowest_pair() else return
  map.merge(lowest.first, lowest.second, (_, sides) => match sides {
    :both(kept, retired) => if kept < retired { kept } else { retired }
    :only_kept(value) | :only_retired(value) => value
  })
}
