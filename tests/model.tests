// Compares the package with a plain list of pairs, which is searched from the start for each
// answer.

import pairmap { Pair, PairMap, Partner, Sides }
import random

type Model { pairs: List<ModelPair> = [] }
data ModelPair { low: Int, high: Int, value: Int }
data Question { third: Int, sides: Sides<Int> }

fn ModelPair.joins(self, a: Int, b: Int) -> Bool { @low == min(a, b) and @high == max(a, b) }
fn ModelPair.mentions(self, key: Int) -> Bool { @low == key or @high == key }

fn Model.get(self, a: Int, b: Int) -> Int? { @pairs.first_where(pair => pair.joins(a, b))?.value }

fn Model.pairs_in_order(self) -> List<Pair<Int, Int>> {
  sorted = @pairs.sorted_by(pair => (pair.value, pair.low, pair.high))
  sorted.map(pair => Pair { first: pair.low, second: pair.high, value: pair.value })
}

fn Model.partners(self, key: Int) -> List<Partner<Int, Int>> {
  pairs = @pairs.filter(pair => pair.mentions(key))
  partners = pairs.map(pair => Partner { key: pair.low + pair.high - key, value: pair.value })
  partners.sorted_by(partner => (partner.value, partner.key))
}

fn Model.remove(edit self, a: Int, b: Int) -> Int? {
  removed = @get(a, b)
  @pairs.retain(pair => not pair.joins(a, b))
  removed
}

fn Model.set(edit self, a: Int, b: Int, value: Int) -> Int? {
  previous = @remove(a, b)
  @pairs.push(ModelPair { low: min(a, b), high: max(a, b), value })
  previous
}

fn Model.remove_key(edit self, key: Int) -> Int {
  count = @pairs.count(pair => pair.mentions(key))
  @pairs.retain(pair => not pair.mentions(key))
  count
}

// What a merge should ask its rule, in order.
fn Model.questions(self, kept: Int, retired: Int) -> List<Question> {
  var questions = List<Question>()
  for third in 0..key_count {
    if third == kept or third == retired { continue }
    sides: Sides<Int> = match (@get(kept, third), @get(retired, third)) {
      (none, none) => continue
      (some(value), none) => :only_kept(value)
      (none, some(value)) => :only_retired(value)
      (some(kept_value), some(retired_value)) => :both(kept_value, retired_value)
    }

    questions.push(Question { third, sides })
  }

  questions
}

fn Model.merge(edit self, kept: Int, retired: Int) -> Int? {
  between = @get(kept, retired)
  questions = @questions(kept, retired)
  _ = @remove_key(kept)
  _ = @remove_key(retired)
  for Question { third, sides } in questions {
    if lopsided_rule(third, sides) is some(value) { _ = @set(kept, third, value) }
  }

  between
}

// Its answer depends on the third key and on which side is which, and it drops some pairs.
fn lopsided_rule(third: Int, sides: Sides<Int>) -> Int? {
  mixed = match sides {
    :both(kept, retired) => 2 * kept - retired
    :only_kept(value) => value + 1
    :only_retired(value) => value - 1
  }

  value = (mixed + third).floor_mod(8) - 3
  if value == 4 { none } else { value }
}

// There are few keys and values, so that steps often meet and tie.
const key_count = 12
type SmallKey = Int where 0 <= it < key_count
type SmallValue = Int where -3 <= it <= 3

type Step =
  | set(SmallKey, SmallKey, SmallValue)
  | remove(SmallKey, SmallKey)
  | remove_key(SmallKey)
  | merge(SmallKey, SmallKey)
  | spoiled_merge(SmallKey, SmallKey, bad_third: SmallKey)

data RuleFailed { third: Int }

fn take_step(edit map: PairMap<Int, Int>, edit model: Model, step: Step) {
  match step {
    :set(a, b, value) if a == b => expect map.set(a, b, value) fails :same_key
    :set(a, b, value) => expect map.set(a, b, value) == model.set(a, b, value)
    :remove(a, b) => expect map.remove(a, b) == model.remove(a, b)
    :remove_key(key) => expect map.remove_key(key) == model.remove_key(key)
    :merge(a, b) => take_merge(edit map, edit model, a, b, bad_third: none)
    :spoiled_merge(a, b, bad_third) => take_merge(edit map, edit model, a, b, bad_third)
  }
}

// The rule fails if it's asked about `bad_third`. The model is then left as it was.
fn take_merge(edit map: PairMap<Int, Int>, edit model: Model, a: Int, b: Int, bad_third: Int?) {
  var asked = List<Question>()
  questions = model.questions(a, b)
  if a == b {
    expect merge_noting(edit map, a, b, bad_third, edit asked) fails :same_key
    expect asked.is_empty()
  } else if questions.find_where(question => question.third == bad_third) is some(at) {
    third = questions[at].third
    expect merge_noting(edit map, a, b, bad_third, edit asked) fails RuleFailed { third }
    expect asked == questions[..=at]
  } else {
    expect merge_noting(edit map, a, b, bad_third, edit asked) == model.merge(a, b)
    expect asked == questions
  }
}

fn merge_noting(
  edit map: PairMap<Int, Int>,
  kept: Int,
  retired: Int,
  bad_third: Int?,
  edit asked: List<Question>,
) -> Int? {
  map.merge(kept, retired, (third, sides) => {
    asked.push(Question { third, sides })
    if third == bad_third { fail RuleFailed { third } }
    lopsided_rule(third, sides)
  })
}

fn expect_agreement(map: PairMap<Int, Int>, model: Model) {
  expect map.size == model.pairs.size and map.is_empty() == model.pairs.is_empty()
  pairs = model.pairs_in_order()
  expect map.pairs() == pairs and map.lowest_pair() == pairs.first()

  var keys = List<Int>()
  for key in 0..key_count {
    partners = model.partners(key)
    if not partners.is_empty() { keys.push(key) }
    expect map.partners(key) == partners and map.best_partner(key) == partners.first()
    expect map.partner_count(key) == partners.size and map.has_key(key) == keys.has(key)
    for other in 0..key_count {
      value = model.get(key, other)
      expect map.get(key, other) == value and map.has(key, other) == (value is not none)
    }
  }

  expect map.keys() == keys and map.key_count() == keys.size
}

fn expect_agreement_throughout(steps: [Step]) {
  var map = PairMap<Int, Int>.new(), model = Model {}
  for step in steps {
    take_step(edit map, edit model, step)
    expect_agreement(map, model)
  }
}

test "it agrees with a list of pairs" (steps: List<Step>) { expect_agreement_throughout(steps) }

// Generated lists are short and remove as often as they add, so they seldom fill a row.
test "it agrees with a list of pairs when most keys are paired" (steps: List<Step>, seed: u16) {
  var rng = random.new(seed), filling = List<Step>()
  for _ in 0..80 {
    filling.push(:set(rng.below(key_count), rng.below(key_count), rng.below(7) - 3))
  }

  expect_agreement_throughout(filling + steps)
}
