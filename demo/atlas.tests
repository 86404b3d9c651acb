import system { FakeLog, FakeStdout }

test "the atlas has a panel for each projection, with a number for every coordinate" {
  var stdout = FakeStdout.new()
  code = with Console = edit stdout, Log = FakeLog.new() { main() }
  picture = stdout.out.utf8_lossy()
  expect code == 0
  expect Kind.all.all(kind => picture.contains(">{kind.name}</text>"))
  expect not picture.contains("NaN") and not picture.contains("inf")
}
