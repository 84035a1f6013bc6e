// The keys and values that generated tests draw from. Each one's position here is its "code". The
// model in model.tests only knows the codes, so it never relies on how the real type compares.

// There are few keys and values, so that steps often meet and tie.
pub const key_count = 12
pub const value_count = 7

pub type KeyCode = Int where 0 <= it < key_count
pub type ValueCode = Int where 0 <= it < value_count

pub data World<K, V> {
  keys: List<K>,  // In ascending order.
  values: List<V>,
  ranks: List<Int>,           // Each value's place in the order. Those that tie have the same rank.
  nan: V?,                    // A value that has to be refused, if the type has one.
  is_same: fn(V, V) -> Bool,  // Unlike `==`, it tells 0.0 from -0.0.
}

pub fn World.key_code<K: Equal, V>(self, key: K) -> Int {
  @keys.find(key) else panic("the map made up a key")
}

pub fn World.value_code(self, value: V) -> Int {
  @values.find_where(known => @is_same(known, value)) else panic("the map made up a value")
}

pub fn whole_numbers() -> World<Int, Int> {
  World {
    keys: List.filled_by(key_count, code => code),
    values: [-3, -2, -1, 0, 1, 2, 3],
    ranks: [0, 1, 2, 3, 4, 5, 6],
    nan: none,
    is_same: is_same_int,
  }
}

pub fn names_and_floats() -> World<Text, F64> {
  with_floats(["", " ", "10", "9", "A", "Z", "a", "a ", "aa", "b", "é", "𝄞"])
}

pub fn tuples_and_floats() -> World<(Int, Text), F64> {
  with_floats([
    (Int.min_value(), "z"),
    (-1, ""),
    (-1, "b"),
    (0, ""),
    (0, "a"),
    (0, "aa"),
    (0, "b"),
    (1, "a"),
    (2, ""),
    (10, "a"),
    (256, "a"),
    (Int.max_value(), ""),
  ])
}

// A list comes before any that it's the start of, and otherwise its size doesn't count.
pub fn lists_and_lists() -> World<List<Int>, List<F64>> {
  World {
    keys: [[], [-1], [-1, 9], [0], [0, -1], [0, 0], [0, 0, 0], [0, 1], [1], [1, 0], [2], [256]],
    values: [[], [-F64.infinity(), 9.0], [-0.0], [0.0], [0.0, 1.0], [-0.0, 2.0], [F64.infinity()]],
    ranks: [0, 1, 2, 2, 3, 4, 5],
    nan: [1.0, F64.nan()],
    is_same: is_same_list,
  }
}

// Records are ordered by their fields as they're declared, which here isn't alphabetically.
pub data Seat { row: Int, letter: Text }
pub data Route { hours: F64, changes: Int }
Seat is Ordered
Route is Ordered

pub fn records_and_records() -> World<Seat, Route> {
  routes = [(-1.0, 9), (0.0, 0), (-0.0, 1), (0.0, 1), (-0.0, 2), (1.0, 0), (F64.infinity(), 0)]
  World {
    keys: List.filled_by(key_count, code => Seat {
      row: code / 3,
      letter: ["A", "B", "a"][code % 3],
    }),
    values: routes.list().map(((hours, changes)) => Route { hours, changes }),
    ranks: [0, 1, 2, 2, 3, 4, 5],
    nan: Route { hours: F64.nan(), changes: 0 },
    is_same: is_same_route,
  }
}

fn with_floats<K>(take keys: List<K>) -> World<K, F64> {
  World {
    keys,
    values: [-F64.infinity(), -1.5, -0.0, 0.0, 5e-324, F64.max_value(), F64.infinity()],
    ranks: [0, 1, 2, 2, 3, 4, 5],
    nan: F64.nan(),
    is_same: is_same_float,
  }
}

fn is_same_int(a: Int, b: Int) -> Bool { a == b }
fn is_same_float(a: F64, b: F64) -> Bool { a.bits() == b.bits() }
fn is_same_list(a: List<F64>, b: List<F64>) -> Bool { a.map(x => x.bits()) == b.map(x => x.bits()) }

fn is_same_route(a: Route, b: Route) -> Bool {
  is_same_float(a.hours, b.hours) and a.changes == b.changes
}
