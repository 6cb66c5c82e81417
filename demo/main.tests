import system { FakeLog, FakeStdout }

test "the demo prints a plan for each goal" {
  var stdout = FakeStdout.new()
  code = with Console = edit stdout, Log = FakeLog.new() { main() }
  printed = stdout.out.utf8_lossy()

  expect code == 0
  expect printed.contains("Shortest total: build at market, abbey\n")
  expect printed.contains("Shortest worst trip: build at abbey, lodge\n")
  expect printed.contains("Most within 8 minutes, for 60: build at mill, abbey\n  cost: 50\n")
  expect printed.contains("    1500 people have no other post in range\n")
  expect printed.contains("  missed: quarry, lodge, island\n")
  expect printed.contains("Within 15 minutes: build at abbey, quarry, lodge\n  cost: 60\n")
  expect printed.ends_with("  out of reach: island\n")
}
