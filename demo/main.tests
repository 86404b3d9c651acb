import system { FakeLog, FakeStdout }

test "the demo ranks the projections, and says why Tokyo isn't on the globe" {
  var stdout = FakeStdout.new()
  code = with Console = edit stdout, Log = FakeLog.new() { main() }
  printed = stdout.out.utf8_lossy()
  expect code == 0
  expect printed.starts_with("The projections, best first:\n  conic          0 omitted")
  expect printed.lines()[2] == "    standard parallels 39.7700 and 56.0900 degrees"
  expect printed.count("parallels") == 1
  expect printed.contains("Tokyo          the place is on the hidden side of the globe\n")
}
