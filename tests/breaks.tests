import math { pi }
import projections { Kind, Line, Omission, Point, Position, Projection }
import ./globe { gap }

fn draw(kind: Kind, coordinates: [(F64, F64)]) -> Line {
  positions = coordinates.map(((longitude, latitude)) => Position(longitude, latitude))
  Projection(kind, Position(0.0, 0.0)).project_line(positions)
}

// Lists each piece's vertices, apart from its bends, as in "0 seam | seam 1".
fn outline(line: Line) -> Text {
  pieces = line.pieces.map(piece => {
    piece
      .filter_map(vertex => match vertex.source {
        :original(index) => "{index}"
        :bend => none
        :cut(boundary) => "{boundary.name}"
      })
      .join(" ")
  })

  pieces.join(" | ")
}

test "a line may be empty, be one vertex or repeat a vertex" {
  kind = each(Kind.all)
  expect draw(kind, []).pieces.is_empty()
  expect outline(draw(kind, [(5.0, 5.0)])) == "0"
  expect outline(draw(kind, [(5.0, 5.0), (5.0, 5.0)])) == "0 1"
}

test "a line leaves by one edge of the map, and comes back by the other" {
  line = draw(each(Kind.mercator, Kind.conic), [(170.0, 0.0), (-160.0, 0.0)])
  expect outline(line) == "0 seam | seam 1"
  expect gap(line.pieces[0][1].point, Point { x: pi, y: 0.0 }) < 1e-15
  expect gap(line.pieces[1][0].point, Point { x: -pi, y: 0.0 }) < 1e-15
}

test "the seam is opposite the center, and needn't be the date line" {
  map = Projection(:mercator, Position(150.0, 0.0))
  expect outline(map.project_line([Position(170.0, 0.0), Position(-170.0, 0.0)])) == "0 1"

  atlantic = map.project_line([Position(-10.0, 0.0), Position(-50.0, 0.0)])
  expect outline(atlantic) == "0 seam | seam 1"
}

test "a vertex that's on the seam isn't doubled" {
  expect outline(draw(:mercator, [(170.0, 0.0), (180.0, 0.0), (160.0, 5.0)])) == "0 1 2"
  expect outline(draw(:mercator, [(170.0, 0.0), (180.0, 0.0), (-170.0, 0.0)])) == "0 1 | seam 2"
  expect outline(draw(:mercator, [(170.0, 0.0), (-180.0, 0.0), (-170.0, 0.0)])) == "0 seam | 1 2"
  expect outline(draw(:mercator, [(180.0, 10.0), (-180.0, 10.0)])) == "0 | 1"
}

test "a line along the seam stays on its own side" {
  expect outline(draw(:mercator, [(-180.0, 10.0), (-180.0, 50.0)])) == "0 1"
  expect outline(draw(:mercator, [(180.0, 10.0), (-180.0, 50.0)])) == "0 seam | 1"

  seam = each(180.0, -180.0)
  line = draw(:mercator, [(seam, 80.0), (each(0.0, 90.0, -90.0), 90.0)])
  expect outline(line) == "0 singularity"
  expect line.pieces[0][1].point.x == seam.to_radians()
}

test "a line stops at the horizon, and says which vertices are behind it" {
  line = draw(:orthographic, [(60.0, 0.0), (120.0, 0.0), (-120.0, 0.0), (-60.0, 0.0)])
  expect outline(line) == "0 horizon | horizon 3"
  expect gap(line.pieces[0][1].point, Point { x: 1.0, y: 0.0 }) < 1e-13
  expect gap(line.pieces[1][0].point, Point { x: -1.0, y: 0.0 }) < 1e-13
  expect line.omitted == [1, 2].map(index => Omission { index, obstacle: :hidden_side })
}

test "a vertex that only touches the horizon survives" {
  expect outline(draw(:orthographic, [(120.0, 0.0), (90.0, 0.0), (120.0, 9.0)])) == "1"
}

test "a line breaks where it runs over a singularity" {
  broken = "0 singularity | singularity 1"
  expect outline(draw(each(Kind.mercator, Kind.conic), [(20.0, 80.0), (-160.0, 70.0)])) == broken
  expect outline(draw(:mercator, [(0.0, -80.0), (-180.0, -70.0)])) == broken
  expect outline(draw(:stereographic, [(170.0, 0.0), (-160.0, 0.0)])) == broken
}

test "an edge between two singular ends still has its middle drawn" {
  line = draw(:mercator, [(20.0, -89.9999), (20.0, 89.9999)])
  expect outline(line) == "singularity singularity"
  expect line.omitted == [0, 1].map(index => Omission { index, obstacle: :singularity })
}

test "an edge between opposite places is refused, since it could go any way" {
  kind = each(Kind.all)
  expect draw(kind, [(0.0, 0.0), (10.1, 20.0), (-169.9, -20.0)]) fails :opposite_ends(1)
  expect draw(kind, [(0.0, -90.0), (0.0, 90.0)]) fails :opposite_ends(0)
  expect draw(kind, [(0.0, 0.0), (179.99999, 0.0)]) succeeds
}
