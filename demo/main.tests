import system { FakeLog, FakeStdout }

test "the cities join up, closest first" {
  var stdout = FakeStdout.new()
  code = with Console = edit stdout, Log = FakeLog.new() { main() }
  expect code == 0
  expect stdout.out.utf8_lossy().lines() == [
    "Berlin is nearest to Paris, at 880 km",
    "Lisbon is nearest to Madrid, at 500 km",
    "London is nearest to Paris, at 340 km",
    "Madrid is nearest to Lisbon, at 500 km",
    "Paris is nearest to London, at 340 km",
    "At 340 km: London + Paris",
    "At 500 km: Lisbon + Madrid",
    "At 905 km: Berlin + London, Paris",
    "At 1588 km: Berlin, London, Paris + Lisbon, Madrid",
  ]
}
