import system { FakeLog, FakeStdout }

test "the demo ranks the projections, and says why Tokyo isn't on the globe" {
  var stdout = FakeStdout.new()
  code = with Console = edit stdout, Log = FakeLog.new() { main() }
  printed = stdout.out.utf8_lossy()
  expect code == 0
  expect printed.starts_with("The projections, best first:\n  conic          0 omitted")
  expect printed.contains("Tokyo          the place is on the hidden side of the globe\n")
}
