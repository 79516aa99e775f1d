import system { FakeLog, FakeStdout }

test "the railcar is never misplaced, and finds just the bent plates" {
  var stdout = FakeStdout.new()
  code = with Console = edit stdout, Log = FakeLog.new() { main() }
  printed = stdout.out.utf8_lossy()
  expect code == 0 and printed.count(" exact, 0 wrong\n") == trips.size
  expect printed.contains("| 5937 exact")
  expect printed.contains("Plates to inspect: [1234, 4321]\n")
  expect printed.contains("allows 28171 plates")
}
