// The terms in which the claims of pairmap.stet say what a map's calls do.

part of pairmap

// The order in which partners are listed.
spec fn partner_precedes<K: Ordered, V: Ordered>(a: Partner<K, V>, b: Partner<K, V>) -> Bool {
  (a.value, a.key) < (b.value, b.key)
}

// The order in which pairs are listed.
spec fn pair_precedes<K: Ordered, V: Ordered>(a: Pair<K, V>, b: Pair<K, V>) -> Bool {
  (a.value, a.first, a.second) < (b.value, b.first, b.second)
}

// Every pair but that of a and b is the same in both maps.
spec fn PairMap.differs_only_at(self, before: PairMap<K, V>, a: K, b: K) -> Bool {
  every x: K, y: K {
    (x == a and y == b) or (x == b and y == a) or identical(@get(x, y), before.get(x, y))
  }
}

// What a merge has to tell its rule about a key, or none if that isn't a third key.
spec fn PairMap.expected_sides(self, kept: K, retired: K, third: K) -> Sides<V>? {
  if third == kept or third == retired { return none }
  if @get(kept, third) is some(a) {
    if @get(retired, third) is some(b) { :both(a, b) } else { :only_kept(a) }
  } else {
    :only_retired(try @get(retired, third))
  }
}

// Each pair was there before, unless the kept key took it over from the retired one.
spec fn PairMap.only_moves_pairs(self, before: PairMap<K, V>, kept: K, retired: K) -> Bool {
  every a: K, b: K {
    if @has(a, b) {
      a != retired and (a == kept or before.has(a, b) or before.has(a, retired))
    }
  }
}
