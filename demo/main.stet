// Groups cities by distance, by joining the two closest groups until only one is left. The distance
// between two groups is the mean of the distances between their cities ("average linkage").

import pairmap { PairMap, Sides }

const kilometers: List<(Text, Text, F64)> = [
  ("Berlin", "Lisbon", 2310.0),
  ("Berlin", "London", 930.0),
  ("Berlin", "Madrid", 1870.0),
  ("Berlin", "Paris", 880.0),
  ("Lisbon", "London", 1590.0),
  ("Lisbon", "Madrid", 500.0),
  ("Lisbon", "Paris", 1450.0),
  ("London", "Madrid", 1260.0),
  ("London", "Paris", 340.0),
  ("Madrid", "Paris", 1050.0),
]

fn mean_distance(sides: Sides<F64>, kept_size: F64, retired_size: F64) -> F64 {
  match sides {
    :both(kept, retired) => (kept * kept_size + retired * retired_size) / (kept_size + retired_size)

    // The table above is complete. In one with gaps, the distance that's known would stand in.
    :only_kept(distance) | :only_retired(distance) => distance
  }
}

fn main() {
  var distances = PairMap<Text, F64>.new()
  for (a, b, distance) in kilometers { distances.set(a, b, distance) }

  for city in distances.keys() {
    if distances.best_partner(city) is some(nearest) {
      Console.print("{city} is nearest to {nearest.key}, at {nearest.value} km")
    }
  }

  // Each group goes by the name of one of its cities.
  var groups = Map.of(distances.keys(), city => (city, [city].list()))
  while distances.lowest_pair() is some(closest) {
    joining = groups.swap_remove(closest.second) else panic("each key has a group")
    edit group = groups[closest.first]
    Console.print("At {closest.value.round()} km: {group.join(", ")} + {joining.join(", ")}")

    distances.merge(
      closest.first,
      closest.second,
      (_, sides) => mean_distance(sides, F64(group.size), F64(joining.size)),
    )
    group.append(joining)
  }
}
