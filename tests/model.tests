// Compares the package with a plain list of pairs, which is searched from the start for each
// answer. The list holds the codes of a World's keys and values.

import pairmap { Pair, PairMap, Partner, Sides }
import random
import ./worlds { KeyCode, ValueCode, World, key_count, value_count }

type Model { ranks: List<Int>, pairs: List<ModelPair> = [] }
data ModelPair { low: Int, high: Int, value: Int }
data Question { third: Int, sides: Sides<Int> }

fn ModelPair.joins(self, a: Int, b: Int) -> Bool { @low == min(a, b) and @high == max(a, b) }
fn ModelPair.mentions(self, key: Int) -> Bool { @low == key or @high == key }

fn Model.get(self, a: Int, b: Int) -> Int? { @pairs.first_where(pair => pair.joins(a, b))?.value }

fn Model.pairs_in_order(self) -> List<Pair<Int, Int>> {
  sorted = @pairs.sorted_by(pair => (@ranks[pair.value], pair.low, pair.high))
  sorted.map(pair => Pair { first: pair.low, second: pair.high, value: pair.value })
}

fn Model.partners(self, key: Int) -> List<Partner<Int, Int>> {
  pairs = @pairs.filter(pair => pair.mentions(key))
  partners = pairs.map(pair => Partner { key: pair.low + pair.high - key, value: pair.value })
  partners.sorted_by(partner => (@ranks[partner.value], partner.key))
}

fn Model.remove(edit self, a: Int, b: Int) -> Int? {
  removed = @get(a, b)
  @pairs.retain(pair => not pair.joins(a, b))
  removed
}

fn Model.set(edit self, a: Int, b: Int, value: Int) -> Int? {
  previous = @remove(a, b)
  @pairs.push(ModelPair { low: min(a, b), high: max(a, b), value })
  previous
}

fn Model.remove_key(edit self, key: Int) -> Int {
  count = @pairs.count(pair => pair.mentions(key))
  @pairs.retain(pair => not pair.mentions(key))
  count
}

// What a merge should ask its rule, in order.
fn Model.questions(self, kept: Int, retired: Int) -> List<Question> {
  var questions = List<Question>()
  for third in 0..key_count {
    if third == kept or third == retired { continue }
    sides: Sides<Int> = match (@get(kept, third), @get(retired, third)) {
      (none, none) => continue
      (some(value), none) => :only_kept(value)
      (none, some(value)) => :only_retired(value)
      (some(kept_value), some(retired_value)) => :both(kept_value, retired_value)
    }

    questions.push(Question { third, sides })
  }

  questions
}

fn Model.merge(edit self, kept: Int, retired: Int) -> Int? {
  between = @get(kept, retired)
  questions = @questions(kept, retired)
  _ = @remove_key(kept)
  _ = @remove_key(retired)
  for Question { third, sides } in questions {
    if lopsided_rule(third, sides) is some(value) { _ = @set(kept, third, value) }
  }

  between
}

// Its answer depends on the third key and on which side is which, and it drops some pairs.
fn lopsided_rule(third: Int, sides: Sides<Int>) -> Int? {
  mixed = match sides {
    :both(kept, retired) => 2 * kept - retired
    :only_kept(value) => value + 1
    :only_retired(value) => value - 1
  }

  value = (mixed + third).floor_mod(value_count + 1)
  if value == value_count { none } else { value }
}

type Step =
  | set(KeyCode, KeyCode, ValueCode)
  | set_nan(KeyCode, KeyCode)
  | remove(KeyCode, KeyCode)
  | remove_key(KeyCode)
  | merge(KeyCode, KeyCode)
  | spoiled_merge(KeyCode, KeyCode, Fault)

// What the rule does wrong, if it's asked about this third key.
data Fault { third: KeyCode, gives_nan: Bool }
data RuleFailed { third: Int }

// A map and its model, which take the same steps.
type Trial<K: Key + Ordered + Copy + Owned, V: Ordered + Copy + Owned> {
  world: World<K, V>,
  map: PairMap<K, V>,
  model: Model,
}

fn Trial.take_step(edit self, step: Step) {
  keys = copy @world.keys
  match step {
    :set(a, b, value) if a == b => {
      expect @map.set(keys[a], keys[b], @world.values[value]) fails :same_key
    }
    :set(a, b, value) => {
      previous = @map.set(keys[a], keys[b], @world.values[value])
      expect @code_of(previous) == @model.set(a, b, value)
    }
    :set_nan(a, b) => if @world.nan is some(nan) {
      if a == b {
        expect @map.set(keys[a], keys[b], nan) fails :same_key
      } else {
        expect @map.set(keys[a], keys[b], nan) fails :unordered_value
      }
    }
    :remove(a, b) => {
      removed = @map.remove(keys[a], keys[b])
      expect @code_of(removed) == @model.remove(a, b)
    }
    :remove_key(key) => expect @map.remove_key(keys[key]) == @model.remove_key(key)
    :merge(a, b) => @take_merge(a, b, fault: none)
    :spoiled_merge(a, b, fault) => @take_merge(a, b, fault)
  }
}

// If the merge should be refused, the model is left as it was.
fn Trial.take_merge(edit self, a: Int, b: Int, fault: Fault?) {
  var asked = List<Question>()
  questions = @model.questions(a, b)
  if a == b {
    expect @merge_map(a, b, fault, edit asked) fails :same_key
    expect asked.is_empty()
  } else if fault is some(Fault { third, gives_nan })
      and questions.find_where(question => question.third == third) is some(at) {
    if gives_nan and @world.nan is not none {
      expect @merge_map(a, b, fault, edit asked) fails :unordered_value
      expect asked == questions
    } else {
      expect @merge_map(a, b, fault, edit asked) fails RuleFailed { third }
      expect asked == questions[..=at]
    }
  } else {
    expect @merge_map(a, b, fault, edit asked) == @model.merge(a, b)
    expect asked == questions
  }
}

// Merges two of the map's keys, and notes what its rule is asked.
fn Trial.merge_map(edit self, a: Int, b: Int, fault: Fault?, edit asked: List<Question>) -> Int? {
  world = copy @world
  between = @map.merge(world.keys[a], world.keys[b], (third_key, values) => {
    third = world.key_code(third_key)
    sides: Sides<Int> = match values {
      :both(kept, retired) => :both(world.value_code(kept), world.value_code(retired))
      :only_kept(value) => :only_kept(world.value_code(value))
      :only_retired(value) => :only_retired(world.value_code(value))
    }

    asked.push(Question { third, sides })
    if fault is some(due) and due.third == third {
      if due.gives_nan and world.nan is not none { return world.nan }
      fail RuleFailed { third }
    }

    world.values[try lopsided_rule(third, sides)]
  })

  @code_of(between)
}

fn Trial.code_of(self, value: V?) -> Int? { @world.value_code(try value) }

fn Trial.coded_partner(self, partner: Partner<K, V>) -> Partner<Int, Int> {
  Partner { key: @world.key_code(partner.key), value: @world.value_code(partner.value) }
}

fn Trial.coded_pair(self, pair: Pair<K, V>) -> Pair<Int, Int> {
  Pair {
    first: @world.key_code(pair.first),
    second: @world.key_code(pair.second),
    value: @world.value_code(pair.value),
  }
}

fn Trial.expect_agreement(self) {
  expect @map.size == @model.pairs.size and @map.is_empty() == @model.pairs.is_empty()
  pairs = @model.pairs_in_order()
  expect @map.pairs().map(pair => @coded_pair(pair)) == pairs
  expect @map.lowest_pair().map(pair => @coded_pair(pair)) == pairs.first()

  var keys = List<K>()
  for code, key in @world.keys {
    partners = @model.partners(code)
    if not partners.is_empty() { keys.push(key) }
    expect @map.partners(key).map(partner => @coded_partner(partner)) == partners
    expect @map.best_partner(key).map(partner => @coded_partner(partner)) == partners.first()
    expect @map.partner_count(key) == partners.size and @map.has_key(key) == keys.has(key)
    for other_code, other in @world.keys {
      value = @model.get(code, other_code)
      expect @code_of(@map.get(key, other)) == value and @map.has(key, other) == (value is not none)
    }
  }

  expect @map.keys() == keys and @map.key_count() == keys.size
}

fn expect_agreement_throughout<K: Key + Ordered + Copy + Owned, V: Ordered + Copy + Owned>(
  world: World<K, V>,
  steps: [Step],
) {
  var trial = Trial { world, map: PairMap.new(), model: Model { ranks: world.ranks } }
  for step in steps {
    trial.take_step(step)
    trial.expect_agreement()
  }
}

// Generated lists are short and remove as often as they add, so they seldom fill a row.
fn filling(seed: u16) -> List<Step> {
  var rng = random.new(seed)
  List.filled_by(80, _ => :set(rng.below(key_count), rng.below(key_count), rng.below(value_count)))
}

test "it agrees with a list of pairs" (steps: List<Step>) {
  expect_agreement_throughout(worlds.whole_numbers(), steps)
}

test "it agrees with a list of pairs when most keys are paired" (steps: List<Step>, seed: u16) {
  expect_agreement_throughout(worlds.whole_numbers(), filling(seed) + steps)
}

fn expect_agreement_sparse_and_full<K: Key + Ordered + Copy + Owned, V: Ordered + Copy + Owned>(
  world: World<K, V>,
  steps: [Step],
  seed: u16,
) {
  expect_agreement_throughout(world, steps)
  expect_agreement_throughout(world, filling(seed) + steps)
}

test "it agrees on both zeros, infinities and NaNs" (steps: List<Step>, seed: u16) {
  expect_agreement_sparse_and_full(worlds.names_and_floats(), steps, seed)
}

test "it agrees when the keys are tuples" (steps: List<Step>, seed: u16) {
  expect_agreement_sparse_and_full(worlds.tuples_and_floats(), steps, seed)
}

test "it agrees when the keys and values are lists" (steps: List<Step>, seed: u16) {
  expect_agreement_sparse_and_full(worlds.lists_and_lists(), steps, seed)
}

test "it agrees when the keys and values are records" (steps: List<Step>, seed: u16) {
  expect_agreement_sparse_and_full(worlds.records_and_records(), steps, seed)
}
