import system { FakeLog, FakeStdout }

test "the atlas has a panel for each projection, with a number for every coordinate" {
  var stdout = FakeStdout.new()
  code = with Console = edit stdout, Log = FakeLog.new() { main() }
  picture = stdout.out.utf8_lossy()
  expect code == 0
  expect Kind.all.all(kind => picture.contains(">{kind.name}</text>"))
  expect picture.count(`fill="lightcyan" fill-rule="evenodd"`) == 4
  expect picture.count(`fill="wheat" fill-rule="evenodd"`) == 4
  expect not picture.contains("NaN") and not picture.contains("inf")
}

test "the island is cut in two by the seam, and the sea is the land's rings and the map's edge" {
  map = Projection(each(Kind.mercator, Kind.conic), Position(20.0, 35.0))
  expect fill_data(map, :inside).count("Z") == land().size + 1
  expect fill_data(map, :outside).count("Z") == land().size + 2
}
