// Groups cities by distance, by joining the two closest groups until only one is left. The distance
// between two groups is the mean of the distances between their cities ("average linkage").

import pairmap { PairMap, cluster_by_mean }

const kilometers: List<(Text, Text, F64)> = [
  ("Berlin", "Lisbon", 2310.0),
  ("Berlin", "London", 930.0),
  ("Berlin", "Madrid", 1870.0),
  ("Berlin", "Paris", 880.0),
  ("Lisbon", "London", 1590.0),
  ("Lisbon", "Madrid", 500.0),
  ("Lisbon", "Paris", 1450.0),
  ("London", "Madrid", 1260.0),
  ("London", "Paris", 340.0),
  ("Madrid", "Paris", 1050.0),
]

fn main() {
  var distances = PairMap<Text, F64>.new()
  for (a, b, distance) in kilometers { distances.set(a, b, distance) }

  for city in distances.keys() {
    if distances.best_partner(city) is some(nearest) {
      Console.print("{city} is nearest to {nearest.key}, at {nearest.value} km")
    }
  }

  clustering = cluster_by_mean(edit distances)
  for done, merge in clustering.history {
    joining = clustering.groups_after(done)
      .filter(group => group.key == merge.kept or group.key == merge.retired)
    names = joining.map(group => group.members.join(", ")).sorted()
    Console.print("At {merge.value.round()} km: {names.join(" + ")}")
  }
}
