// Lines that are written out by hand, and how closely they're followed. breaks.tests has their
// cuts.

import projections { Kind, Position, Projection }
import ./helpers/known_places { positions_of }
import ./helpers/line_checks { check_edge, check_line, check_meridian, drawn_points }
import ./helpers/plain_geometry { is_within, travel }

test "an edge that's drawn straight gets no new vertices" {
  center = Position(0.0, 0.0)
  map = Projection(each(Kind.all), center)
  for (from, to) in [(center, Position(0.0, 85.0)), (Position(-80.0, 0.0), Position(85.0, 0.0))] {
    expect map.project_line([from, to], tolerance: 1e-9).pieces.map(piece => piece.size) == [2]
  }
}

test "a hundredth of the tolerance takes about ten times the vertices" {
  map = Projection(each(Kind.all), Position(-40.0, 20.0))
  route = [Position(-74.0, 40.7), Position(12.5, 41.9)]
  coarse = map.project_line(route, tolerance: 1e-3).pieces[0].size
  fine = map.project_line(route, tolerance: 1e-5).pieces[0].size
  expect 5 <= coarse <= 33 and 5 * coarse <= fine <= 20 * coarse
}

test "an S is bent, though its middle is on the straight line" {
  map = Projection(:mercator, Position(0.0, 0.0))
  check_edge(map, Position(-60.0, -50.0), Position(60.0, 50.0), 1e-3)
}

test "hooks near both poles are bent, though most of the edge is straight" {
  map = Projection(:mercator, Position(0.0, 0.0))
  check_edge(map, Position(-20.0, -89.998), Position(20.0, 89.998), 0.1)
}

test "a spike toward a pole is drawn, even at a coarse tolerance" {
  map = Projection(:mercator, Position(90.0, 67.24425387549812))
  from = Position(102.4714755521584, 48.42324628080822)
  check_edge(map, from, Position(-89.92266156952999, 79.92750376964955), 0.6906926693575481)
}

test "an edge that passes close to a singularity is followed at any tolerance" {
  map = Projection(each(Kind.mercator, Kind.conic), Position(0.0, 0.0))
  (miss, tolerance) = (each(0.01, 0.1, 1.0, 3.0), each(0.1, 0.5, 1.0, 2.0))
  closest = Position(each(20.0, 100.0), 90.0 - miss)
  check_edge(map, travel(closest, 90.0, -each(10.0, 40.0)), travel(closest, 90.0, 11.0), tolerance)
}

test "a meridian that's only just off the middle or the seam is cut on that meridian" {
  map = Projection(:mercator, Position(0.0, 0.0))
  longitude = each(1e-7, -1e-7, 180.0 - 1e-7)
  line = map.project_line([Position(longitude, 80.0), Position(longitude, 90.0)], 1e-9)
  expect line.pieces.size == 1
  expect line.pieces[0].all(vertex => vertex.point.x.is_near(longitude.to_radians(), 1e-9))
}

test "a hairpin on a very narrow conic is followed to its tip" {
  map = Projection.conic(Position(0.0, 0.0), -89.9, 89.9)
  check_edge(map, Position(-1.0, 45.0), Position(9.0, 44.65), 1e-3)
}

test "a hairpin's tip is drawn, even if it's only just after the start of a long edge" {
  map = Projection.conic(Position(0.0, 0.0), -89.999, 89.999)
  tip = Position(0.0, 26.0)
  line = map.project_line([travel(tip, 90.0, -0.027), travel(tip, 90.0, 57.0)])
  expect is_within(drawn_points(line), map.project(tip), 0.001)
}

test "an edge that's far up a very narrow conic meets a fine tolerance" {
  map = Projection.conic(Position(0.0, -60.0), -89.99, 89.99)
  check_edge(map, Position(-5.0, 0.03), Position(5.0, 0.03), 1e-8)
}

test "an edge may end where the seam meets a pole's singular cap" {
  map = Projection(:conic, Position(-174.79275921925682, -60.284390121385485))
  from = Position(5.207241556046878, -53.27546776091066)
  check_edge(map, from, Position(5.207240780008777, 89.99900013572658), 0.6)
}

test "an edge whose ends are nearly opposite may run close to the seam" {
  map = Projection(:conic, Position(0.000005691582789226374, 44.99620770553905))
  check_edge(map, Position(-180.0, 80.0), Position(0.0, -80.00002053309082), 0.018)
}

test "an edge that just misses the far point is finished at the finest tolerance" {
  set_time_limit(120s)
  map = Projection(:stereographic, Position(0.0, 0.0))
  line = map.project_line([Position(179.99, 0.0011), Position(-179.99, 0.0011)], tolerance: 1e-9)
  expect line.pieces.size == 1 and line.pieces[0].size < 200_000
}

test "a tolerance that can't be met is refused" {
  map = Projection(:mercator, Position(0.0, 0.0))
  expect map.project_line([], each(0.0, -1.0, 9e-10, F64.nan())) fails :bad_tolerance(_)
}

test "an infinite tolerance only breaks a line" {
  map = Projection(:mercator, Position(0.0, 0.0))
  line = map.project_line([Position(100.0, 50.0), Position(-100.0, 50.0)], F64.infinity())
  expect line.pieces.map(piece => piece.size) == [2, 2]
}

test "every edge of a route meets the tolerance that was asked for" {
  map = Projection(each(Kind.all), Position(-40.0, 20.0))
  route = [
    (-74.0, 40.7),
    (12.5, 41.9),
    (139.7, 35.7),
    (151.2, -33.9),
    (-58.4, -34.6),
    (-74.0, 40.7),
  ]
  check_line(map, positions_of(route), each(1e-4, 1e-2))
}

test "a meridian that's cut a hair from its pole still meets the finest tolerance" {
  set_time_limit(120s)
  (latitude, longitude, north) =
    each((6e-13, 30.0, 90.0), (1e-9, 0.001, 90.0), (1e-9, 1e-6, 89.99999))
  map = Projection(:orthographic, Position(0.0, latitude))
  check_meridian(map, Position(longitude, -90.0), Position(longitude, north), 1e-9)
}

test "a meridian that's only just behind the horizon isn't drawn, though both its ends show" {
  map = Projection(:orthographic, Position(0.0, 0.0))
  ends = [-90.0, each(90.0, 89.9999999, 89.99999)].map(latitude => Position(90.000001, latitude))
  line = map.project_line(ends)
  expect line.omitted.is_empty() and line.pieces.size == 2
  expect drawn_points(line).all(piece => piece.all(point => point.y.abs().is_near(1.0, 1e-9)))
}
