#!/bin/sh
# Adds the package to a new program, and releases and runs that.
#
# The program has claims of its own, so its release proves the claims on the package's types again,
# for keys and values that proved.stet doesn't have. If that failed, the user couldn't ship.
. test/support/release.sh

cat > src/main.stet <<'END'
import local/pairmap { PairMap, scale }

data Stop { line: u8, name: Text }
Stop is Ordered

fn next_line(stop: Stop) -> Int {
  claim result > stop.line

  Int(stop.line) + 1
}

// README.md gives this exception by name.
fn link(edit minutes: PairMap<Stop, List<F64>>, a: Stop, b: Stop, times: List<F64>) {
  claim never panics except [pairmap.one_more]

  minutes.set(a, b, times)
}

fn raise(edit fares: PairMap<Stop, F64>) {
  claim never panics

  scale(edit fares, 1.5)
}

fn main() {
  pier = Stop { line: 1, name: "Pier" }
  mill = Stop { line: 2, name: "Mill" }
  zoo = Stop { line: 2, name: "Zoo" }
  var minutes = PairMap<Stop, List<F64>>.new()
  link(edit minutes, pier, mill, [3.0])
  minutes.set(mill, zoo, [4.0, 1.5])
  minutes.merge(pier, mill, (third, sides) => {
    Console.print("asked about {third.name}")
    if sides is :only_retired(times) { times } else { panic("only Mill knows Zoo") }
  })

  for pair in minutes.pairs() { Console.print("{pair.first.name} {pair.second.name} {pair.value}") }

  minutes.set(mill, zoo, [2.0])
  clustering = minutes.cluster_by_nearest(group_count: 2)
  for group in clustering.groups() {
    Console.print("{group.key.name}: {group.members.map(stop => stop.name).join(" ")}")
  }

  var fares = PairMap<Stop, F64>.new()
  fares.set(pier, mill, 2.0)
  fares.set(mill, zoo, 3.0)
  raise(edit fares)
  for fare in fares.partners(mill) { Console.print("Mill to {fare.key.name} costs {fare.value}") }

  Console.print("the next line is {next_line(zoo)}")
}
END

expect_release_prints <<'END'
asked about Zoo
Pier Zoo [4, 1.5]
Pier: Pier
Mill: Mill Zoo
Mill to Pier costs 3
Mill to Zoo costs 4.5
the next line is 3
END
