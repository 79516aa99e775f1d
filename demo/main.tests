import system { FakeLog, FakeStdout }

test "the railcar is never misplaced, and finds just the bent plates" {
  var stdout = FakeStdout.new()
  code = with Console = edit stdout, Log = FakeLog.new() { main() }
  printed = stdout.out.utf8_lossy()
  expect code == 0 and printed.count(" exact, 0 wrong\n") == 2 * trips.size
  expect printed.contains("| 5937 exact")
  expect printed.contains("Plates to inspect: [1234, 4321]\n")
  expect printed.contains("A plan for a new line of 50000 plates is refused")
  expect printed.contains("allows 28171 plates")
}

test "the railcar keeps its place at each terminus, and is reckoned through the drift" {
  var stdout = FakeStdout.new()
  _ = with Console = edit stdout, Log = FakeLog.new() { main() }
  printed = stdout.out.utf8_lossy()
  expect printed.contains("flurries   |{"<".repeat(60)}| 6000 exact")
  expect printed.contains(">.?????.>") and printed.contains("it's reckoned at 3099, ")

  reckoned = printed.lines().filter(line => line.starts_with("  reckoned |"))
  expect reckoned.size == trips.size
  expect reckoned[1..].all(line => line.ends_with("| 6000 exact, 0 wrong"))
}
