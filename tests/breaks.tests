import math { pi }
import projections { Kind, Line, Omission, Point, Position, Projection, Vertex }
import ./helpers/known_places { positions_of }
import ./helpers/plain_geometry { gap, is_within }
import ./helpers/point_checks { check_points }

fn draw(kind: Kind, coordinates: [(F64, F64)]) -> Line {
  Projection(kind, Position(0.0, 0.0)).project_line(positions_of(coordinates))
}

// Lists each piece's vertices, apart from its bends, as in "0 seam | seam 1".
fn outline(line: Line) -> Text {
  pieces = line.pieces.map(piece => {
    piece
      .filter_map(vertex => match vertex.source {
        :original(index) => "{index}"
        :bend => none
        :cut(boundary) => "{boundary.name}"
      })
      .join(" ")
  })

  pieces.join(" | ")
}

test "a line may be empty, be one vertex or repeat a vertex" {
  kind = each(Kind.all)
  expect draw(kind, []).pieces.is_empty()
  expect outline(draw(kind, [(5.0, 5.0)])) == "0"
  expect outline(draw(kind, [(5.0, 5.0), (5.0, 5.0)])) == "0 1"
}

test "a line leaves by one edge of the map, and comes back by the other" {
  line = draw(each(Kind.mercator, Kind.conic), [(170.0, 0.0), (-160.0, 0.0)])
  expect outline(line) == "0 seam | seam 1"
  expect gap(line.pieces[0][1].point, Point { x: pi, y: 0.0 }) < 1e-15
  expect gap(line.pieces[1][0].point, Point { x: -pi, y: 0.0 }) < 1e-15
}

test "the seam is opposite the center, and needn't be the date line" {
  map = Projection(:mercator, Position(150.0, 0.0))
  expect outline(map.project_line([Position(170.0, 0.0), Position(-170.0, 0.0)])) == "0 1"

  atlantic = map.project_line([Position(-10.0, 0.0), Position(-50.0, 0.0)])
  expect outline(atlantic) == "0 seam | seam 1"
}

test "a vertex that's on the seam isn't doubled" {
  expect outline(draw(:mercator, [(170.0, 0.0), (180.0, 0.0), (160.0, 5.0)])) == "0 1 2"
  expect outline(draw(:mercator, [(170.0, 0.0), (180.0, 0.0), (-170.0, 0.0)])) == "0 1 | seam 2"
  expect outline(draw(:mercator, [(170.0, 0.0), (-180.0, 0.0), (-170.0, 0.0)])) == "0 seam | 1 2"
  expect outline(draw(:mercator, [(180.0, 10.0), (-180.0, 10.0)])) == "0 | 1"
}

test "a line along the seam stays on its own side" {
  expect outline(draw(:mercator, [(-180.0, 10.0), (-180.0, 50.0)])) == "0 1"
  expect outline(draw(:mercator, [(180.0, 10.0), (-180.0, 50.0)])) == "0 seam | 1"

  seam = each(180.0, -180.0)
  line = draw(:mercator, [(seam, 80.0), (each(0.0, 90.0, -90.0), 90.0)])
  expect outline(line) == "0 singularity"
  expect line.pieces[0][1].point.x == seam.to_radians()
}

test "a line stops at the horizon, and says which vertices are behind it" {
  line = draw(:orthographic, [(60.0, 0.0), (120.0, 0.0), (-120.0, 0.0), (-60.0, 0.0)])
  expect outline(line) == "0 horizon | horizon 3"
  expect gap(line.pieces[0][1].point, Point { x: 1.0, y: 0.0 }) < 1e-13
  expect gap(line.pieces[1][0].point, Point { x: -1.0, y: 0.0 }) < 1e-13
  expect line.omitted == [1, 2].map(index => Omission { index, obstacle: :hidden_side })
}

test "a vertex that only touches the horizon survives" {
  expect outline(draw(:orthographic, [(120.0, 0.0), (90.0, 0.0), (120.0, 9.0)])) == "1"
}

test "a line breaks where it runs over a singularity" {
  broken = "0 singularity | singularity 1"
  expect outline(draw(each(Kind.mercator, Kind.conic), [(20.0, 80.0), (-160.0, 70.0)])) == broken
  expect outline(draw(:mercator, [(0.0, -80.0), (-180.0, -70.0)])) == broken
  expect outline(draw(:stereographic, [(170.0, 0.0), (-160.0, 0.0)])) == broken
}

test "an edge between two singular ends still has its middle drawn" {
  line = draw(:mercator, [(20.0, -89.9999), (20.0, 89.9999)])
  expect outline(line) == "singularity singularity"
  expect line.omitted == [0, 1].map(index => Omission { index, obstacle: :singularity })
}

test "an edge between opposite places is refused, since it could go any way" {
  kind = each(Kind.all)
  expect draw(kind, [(0.0, 0.0), (10.1, 20.0), (-169.9, -20.0)]) fails :opposite_ends(1)
  expect draw(kind, [(10.0, 20.0), (-170.0, -20.0)]) fails :opposite_ends(0)
  expect draw(kind, [(30.0, -90.0), (40.0, 90.0)]) fails :opposite_ends(0)
  expect draw(kind, [(-180.0, -90.0), (180.0, 90.0)]) fails :opposite_ends(0)
  expect draw(kind, [(0.0, 0.0), (179.99999, 0.0)]) succeeds
}

test "longitudes are compared as their positions hold them, whatever the map's center" {
  map = Projection(each(Kind.all), Position(each(0.0, 100.0, 180.0), 20.0))
  south = Position(0.0, -90.0)
  expect map.project_line([south, Position(1e-20, 90.0)]) fails :opposite_ends(0)
  expect map.project_line([south, Position(each(0.0, -0.0, 360.0, -360.0), 90.0)]) succeeds
}

fn ends(piece: [Vertex]) -> List<Point> { [piece[0].point, piece[piece.size - 1].point] }

test "the box around the world is the two edges of a Mercator map" {
  box = [(-180.0, -90.0), (180.0, -90.0), (180.0, 90.0), (-180.0, 90.0), (-180.0, -90.0)]
  line = draw(:mercator, box)
  expect outline(line) == "singularity singularity | singularity singularity"
  check_points(ends(line.pieces[0]), [(3.141593, -11.649129), (3.141593, 11.649129)])
  check_points(ends(line.pieces[1]), [(-3.141593, 11.649129), (-3.141593, -11.649129)])
  expect line.omitted == List.filled_by(5, index => Omission { index, obstacle: :singularity })
}

test "an edge from pole to pole follows its meridian, even from just short of a pole" {
  (south, longitude) = each((-90.0, 30.0), (-89.9999999, 390.0))
  line = draw(:orthographic, [(30.0, south), (longitude, 90.0)])
  expect outline(line) == "0 1"
  check_points(ends(line.pieces[0]), [(0.0, -1.0), (0.0, 1.0)])
  expect is_within([line.pieces[0].map(vertex => vertex.point)], Point { x: 0.5, y: 0.0 }, 0.001)
}

test "a meridian behind the globe leaves only its two poles" {
  line = draw(:orthographic, [(120.0, -90.0), (120.0, 90.0)])
  expect outline(line) == "0 | 1" and line.omitted.is_empty()
  expect line.pieces.map(piece => piece.size) == [1, 1]
  check_points(ends(line.pieces[0]), [(0.0, -1.0), (0.0, -1.0)])
  check_points(ends(line.pieces[1]), [(0.0, 1.0), (0.0, 1.0)])
}

test "a meridian stops at the horizon" {
  map = Projection(:orthographic, Position(0.0, 45.0))
  line = map.project_line([Position(0.0, 90.0), Position(0.0, -90.0)])
  expect outline(line) == "0 horizon"
  check_points(ends(line.pieces[0]), [(0.0, 0.707107), (0.0, -1.0)])
  expect line.omitted == [Omission { index: 1, obstacle: :hidden_side }]
}

test "a meridian that meets the horizon on the equator ends in a cut, and not in a bend" {
  map = Projection(:orthographic, Position(0.0, each(90.0, 45.0)))
  (north, south) = (Position(90.0, 90.0), Position(90.0, -90.0))
  expect outline(map.project_line([north, south])) == "0 horizon"
  expect outline(map.project_line([south, north])) == "horizon 1"
}

test "a meridian breaks at the stereographic's far point, on the equator or off it" {
  map = Projection(:stereographic, Position(0.0, each(0.0, 0.001, -0.001, 40.0, -89.0)))
  line = map.project_line([Position(180.0, -90.0), Position(180.0, 90.0)])
  expect outline(line) == "0 singularity | singularity 1"
}

test "a whole meridian that's drawn straight gets no bends" {
  line = draw(each(Kind.all), [(0.0, -90.0), (0.0, 90.0)])
  expect line.pieces.map(piece => piece.size) == [2]
}
