import projections { Kind, Line, Omission, Point, Position, Projection, Source, Vertex }
import random
import ./helpers/generators { any_projection, any_stretched_projection, awkward_position, between }
import ./helpers/known_places { positions_of }
import ./helpers/line_model { trace_edge }
import ./helpers/plain_geometry { Polylines, degrees_between, halfway, is_within, travel }

test "an edge that's drawn straight gets no new vertices" {
  center = Position(0.0, 0.0)
  map = Projection(each(Kind.all), center)
  for (from, to) in [(center, Position(0.0, 85.0)), (Position(-80.0, 0.0), Position(85.0, 0.0))] {
    expect map.project_line([from, to], tolerance: 1e-9).pieces.map(piece => piece.size) == [2]
  }
}

test "a hundredth of the tolerance takes about ten times the vertices" {
  map = Projection(each(Kind.all), Position(-40.0, 20.0))
  route = [Position(-74.0, 40.7), Position(12.5, 41.9)]
  coarse = map.project_line(route, tolerance: 1e-3).pieces[0].size
  fine = map.project_line(route, tolerance: 1e-5).pieces[0].size
  expect 5 <= coarse <= 33 and 5 * coarse <= fine <= 20 * coarse
}

test "an S is bent, though its middle is on the straight line" {
  map = Projection(:mercator, Position(0.0, 0.0))
  check_edge(map, Position(-60.0, -50.0), Position(60.0, 50.0), 1e-3)
}

test "hooks near both poles are bent, though most of the edge is straight" {
  map = Projection(:mercator, Position(0.0, 0.0))
  check_edge(map, Position(-20.0, -89.998), Position(20.0, 89.998), 0.1)
}

test "a spike toward a pole is drawn, even at a coarse tolerance" {
  map = Projection(:mercator, Position(90.0, 67.24425387549812))
  from = Position(102.4714755521584, 48.42324628080822)
  check_edge(map, from, Position(-89.92266156952999, 79.92750376964955), 0.6906926693575481)
}

test "an edge that passes close to a singularity is followed at any tolerance" {
  map = Projection(each(Kind.mercator, Kind.conic), Position(0.0, 0.0))
  (miss, tolerance) = (each(0.01, 0.1, 1.0, 3.0), each(0.1, 0.5, 1.0, 2.0))
  closest = Position(each(20.0, 100.0), 90.0 - miss)
  check_edge(map, travel(closest, 90.0, -each(10.0, 40.0)), travel(closest, 90.0, 11.0), tolerance)
}

test "a meridian that's only just off the middle or the seam is cut on that meridian" {
  map = Projection(:mercator, Position(0.0, 0.0))
  longitude = each(1e-7, -1e-7, 180.0 - 1e-7)
  line = map.project_line([Position(longitude, 80.0), Position(longitude, 90.0)], 1e-9)
  expect line.pieces.size == 1
  expect line.pieces[0].all(vertex => vertex.point.x.is_near(longitude.to_radians(), 1e-9))
}

test "a hairpin on a very narrow conic is followed to its tip" {
  map = Projection.conic(Position(0.0, 0.0), -89.9, 89.9)
  check_edge(map, Position(-1.0, 45.0), Position(9.0, 44.65), 1e-3)
}

test "a hairpin's tip is drawn, even if it's only just after the start of a long edge" {
  map = Projection.conic(Position(0.0, 0.0), -89.999, 89.999)
  tip = Position(0.0, 26.0)
  line = map.project_line([travel(tip, 90.0, -0.027), travel(tip, 90.0, 57.0)])
  expect is_within(drawn_points(line), map.project(tip), 0.001)
}

test "an edge that's far up a very narrow conic meets a fine tolerance" {
  map = Projection.conic(Position(0.0, -60.0), -89.99, 89.99)
  check_edge(map, Position(-5.0, 0.03), Position(5.0, 0.03), 1e-8)
}

test "an edge may end where the seam meets a pole's singular cap" {
  map = Projection(:conic, Position(-174.79275921925682, -60.284390121385485))
  from = Position(5.207241556046878, -53.27546776091066)
  check_edge(map, from, Position(5.207240780008777, 89.99900013572658), 0.6)
}

test "an edge whose ends are nearly opposite may run close to the seam" {
  map = Projection(:conic, Position(0.000005691582789226374, 44.99620770553905))
  check_edge(map, Position(-180.0, 80.0), Position(0.0, -80.00002053309082), 0.018)
}

test "an edge that just misses the far point is finished at the finest tolerance" {
  set_time_limit(120s)
  map = Projection(:stereographic, Position(0.0, 0.0))
  line = map.project_line([Position(179.99, 0.0011), Position(-179.99, 0.0011)], tolerance: 1e-9)
  expect line.pieces.size == 1 and line.pieces[0].size < 200_000
}

test "a tolerance that can't be met is refused" {
  map = Projection(:mercator, Position(0.0, 0.0))
  expect map.project_line([], each(0.0, -1.0, 9e-10, F64.nan())) fails :bad_tolerance(_)
}

test "an infinite tolerance only breaks a line" {
  map = Projection(:mercator, Position(0.0, 0.0))
  line = map.project_line([Position(100.0, 50.0), Position(-100.0, 50.0)], F64.infinity())
  expect line.pieces.map(piece => piece.size) == [2, 2]
}

test "each vertex survives in order, or is omitted with its reason" (seed: u32) {
  var rng = random.new(seed)
  map = any_projection(edit rng, each(Kind.all))
  positions = awkward_line(edit rng, map.center)

  var expected = List<Vertex>(), omitted = List<Omission>()
  for index, position in positions {
    point = map.project(position) catch obstacle {
      omitted.push(Omission { index, obstacle })
      continue
    }

    expected.push(Vertex { point, source: :original(index) })
  }

  line = map.project_line(positions, tolerance: 1.0)
  vertices = line.pieces.flat_map(piece => piece)
  expect vertices.filter(vertex => vertex.source is :original(_)) == expected
  expect line.omitted == omitted
  expect line.pieces.all(piece => not piece.is_empty())
}

test "what's drawn is the visible part of the edge, and nothing else" (seed: u32) {
  set_time_limit(120s)
  var rng = random.new(seed)
  map = any_projection(edit rng, each(Kind.all))
  (from, to) = awkward_edge(edit rng, map.center)
  if degrees_between(from, to) > 179.99999 or runs_along_a_boundary(map, from, to) { return }

  check_edge(map, from, to, any_tolerance(edit rng, map, [from, to]))
}

test "every edge of a route meets the tolerance that was asked for" {
  map = Projection(each(Kind.all), Position(-40.0, 20.0))
  route = [
    (-74.0, 40.7),
    (12.5, 41.9),
    (139.7, 35.7),
    (151.2, -33.9),
    (-58.4, -34.6),
    (-74.0, 40.7),
  ]
  check_line(map, positions_of(route), each(1e-4, 1e-2))
}

// With this, what the model shows of single edges holds for whole lines.
test "a line is drawn exactly as its edges are, one after another" (seed: u32) {
  var rng = random.new(seed)
  map = any_projection(edit rng, each(Kind.all))
  positions = awkward_line(edit rng, map.center)
  tolerance = any_tolerance(edit rng, map, positions)

  var expected = map.project_line(positions[..1], tolerance).pieces
  for start in 0..positions.size - 1 {
    for piece in map.project_line(positions[start..start + 2], tolerance).pieces {
      vertices = piece.map(vertex => Vertex { ..vertex, source: renumbered(vertex.source, start) })
      if piece[0].source == :original(0) {
        expected[expected.size - 1].extend(vertices[1..])
      } else {
        expected.push(vertices)
      }
    }
  }

  expect map.project_line(positions, tolerance).pieces == expected
}

fn renumbered(source: Source, start: Int) -> Source {
  if source is :original(index) { :original(start + index) } else { source }
}

test "a short edge meets a very fine tolerance" (seed: u32) {
  var rng = random.new(seed)
  map = Projection(each(Kind.all), Position(0.0, between(edit rng, -60.0, 60.0)))
  from = travel(map.center, between(edit rng, 0.0, 360.0), between(edit rng, 0.0, 25.0))
  to = travel(from, between(edit rng, 0.0, 360.0), between(edit rng, 0.0, 0.2))
  check_edge(map, from, to, projections.finest_tolerance)
}

// The slow model can't afford these tolerances, so this looks at positions along the edge instead.
test "a short edge meets any tolerance, anywhere on any map" (seed: u32) {
  var rng = random.new(seed)
  map = any_stretched_projection(edit rng, each(Kind.all))
  (position, bearing) = (awkward_position(edit rng, map.center), between(edit rng, 0.0, 360.0))
  reach = 10.0.pow(between(edit rng, -4.0, 0.0))
  check_course(map, position, bearing, reach, reach, 10.0.pow(between(edit rng, -9.0, -4.0)))
}

test "a long edge meets its tolerance near either end, even where it turns there" (seed: u32) {
  var rng = random.new(seed)
  kind = each(Kind.all)
  for _ in 0..10 {
    map = any_stretched_projection(edit rng, kind)
    position = awkward_position(edit rng, map.center)

    // Heading due east or west, an edge is as near to a pole as it gets.
    bearing = [90.0, 270.0, between(edit rng, 0.0, 360.0)][rng.below(3)]
    (short, long) = (10.0.pow(between(edit rng, -3.0, 0.0)), between(edit rng, 1.0, 120.0))
    (behind, ahead) = if rng.below(2) == 0 { (short, long) } else { (long, short) }
    check_course(map, position, bearing, behind, ahead, 10.0.pow(between(edit rng, -6.0, -2.0)))
  }
}

test "a whole meridian is drawn as it would be with a position on the equator" (seed: u32) {
  set_time_limit(120s)
  var rng = random.new(seed)
  map = any_meridian_map(edit rng, each(Kind.all))
  (from, to) = whole_meridian(edit rng, map.center)
  halves = [from, Position(from.longitude, 0.0), to]
  tolerance = any_tolerance(edit rng, map, halves)

  line = map.project_line([from, to], tolerance)
  (whole, halved) = (drawn_points(line), drawn_points(map.project_line(halves, tolerance)))
  check_within(whole, halved, tolerance)
  check_within(halved, whole, tolerance)

  // It's broken in the same way, and the equator leaves no trace in the sources.
  expect whole.size == halved.size
  for piece in line.pieces {
    for i, vertex in piece { expect (vertex.source == :bend) == (0 < i < piece.size - 1) }
  }

  sources = line.pieces.flat_map(piece => piece).map(vertex => vertex.source)
  for index, end in [from, to] {
    expect sources.has(:original(index)) == (map.obstacle(end) is none)
  }
}

// This knows the meridian by its longitude alone, and doesn't go by how any other line is drawn.
test "a whole meridian passes each visible position that has its longitude" (seed: u32) {
  var rng = random.new(seed)
  map = any_meridian_map(edit rng, each(Kind.all))
  (from, to) = whole_meridian(edit rng, map.center)
  check_meridian(map, from, to, any_tolerance(edit rng, map, [from, to]))
}

test "a meridian that's cut a hair from its pole still meets the finest tolerance" {
  set_time_limit(120s)
  (latitude, longitude, north) =
    each((6e-13, 30.0, 90.0), (1e-9, 0.001, 90.0), (1e-9, 1e-6, 89.99999))
  map = Projection(:orthographic, Position(0.0, latitude))
  check_meridian(map, Position(longitude, -90.0), Position(longitude, north), 1e-9)
}

test "a meridian that's only just behind the horizon isn't drawn, though both its ends show" {
  map = Projection(:orthographic, Position(0.0, 0.0))
  ends = [-90.0, each(90.0, 89.9999999, 89.99999)].map(latitude => Position(90.000001, latitude))
  line = map.project_line(ends)
  expect line.omitted.is_empty() and line.pieces.size == 2
  expect drawn_points(line).all(piece => piece.all(point => point.y.abs().is_near(1.0, 1e-9)))
}

// Half of the azimuthal maps have both poles on or near their horizon, or their far point on or
// near the equator.
fn any_meridian_map(edit rng: random.Rng, kind: Kind) -> Projection {
  map = any_stretched_projection(edit rng, kind)
  if kind is :mercator | :conic or rng.below(2) == 0 { return map }

  latitude = between(edit rng, -1.0, 1.0) * 10.0.pow(between(edit rng, -15.0, -2.0))
  Projection(kind, Position(map.center.longitude, latitude))
}

// The ends of a meridian, in either order. Each is at its pole, or up to a degree short of it.
fn whole_meridian(edit rng: random.Rng, center: Position) -> (Position, Position) {
  longitude = awkward_position(edit rng, center).longitude
  side = if rng.below(2) == 0 { 1.0 } else { -1.0 }
  ends = [side, -side].map(sign => {
    lack = if rng.below(2) == 0 { 0.0 } else { 10.0.pow(between(edit rng, -14.0, 0.0)) }
    Position(longitude, sign * (90.0 - lack))
  })

  (ends[0], ends[1])
}

fn check_meridian(map: Projection, from: Position, to: Position, tolerance: F64) {
  drawn = drawn_points(map.project_line([from, to], tolerance))
  for step in 1..22 {
    latitude = from.latitude + (to.latitude - from.latitude) * F64(step) / 22.0
    point = map.project(Position(from.longitude, latitude)) catch _ { continue }
    expect is_within(drawn, point, tolerance)
  }
}

// Expects that each vertex, and the middle of each segment, is near the other polylines.
fn check_within(polylines: Polylines, others: Polylines, distance: F64) {
  for piece in polylines {
    for i, point in piece {
      expect is_within(others, point, distance)
      expect is_within(others, halfway(piece[max(i - 1, 0)], point), distance)
    }
  }
}

// Draws an edge that passes through a position, from so many degrees behind it to so many ahead.
// Expects that what's drawn is near that position, and near others all along the edge.
fn check_course(
  map: Projection,
  position: Position,
  bearing: F64,
  behind: F64,
  ahead: F64,
  tolerance: F64,
) {
  (from, to) = (travel(position, bearing, -behind), travel(position, bearing, ahead))
  if runs_along_a_boundary(map, from, to) { return }

  drawn = drawn_points(map.project_line([from, to], tolerance))
  for step in -6..=6 {
    degrees = F64(step) / 7.0 * if step < 0 { behind } else { ahead }
    point = map.project(travel(position, bearing, degrees)) catch _ { continue }

    // README.md allows this much on the stereographic alone.
    far_out = if map.kind == :stereographic { 1e-14 * point.x.hypot(point.y).powi(2) } else { 0.0 }
    expect passes_near(map, drawn, point, tolerance + far_out)
  }
}

// No edge of it has opposite ends, unless it's a meridian.
fn awkward_line(edit rng: random.Rng, center: Position) -> List<Position> {
  var positions = List<Position>()
  for _ in 0..12 {
    next = awkward_position(edit rng, center)
    if positions.last() is some(last) and degrees_between(last, next) > 179.99999 { continue }
    positions.push(next)
    if next.latitude.abs() > 89.0 and rng.below(2) == 0 {
      positions.push(Position(next.longitude, -next.latitude))
    }
  }

  positions
}

// A line that reaches far out gets a tolerance to match, or comparing it would take minutes.
fn any_tolerance(edit rng: random.Rng, map: Projection, positions: [Position]) -> F64 {
  var tolerance = 10.0.pow(between(edit rng, -4.0, 0.0))
  for piece in drawn_points(map.project_line(positions, 1.0)) {
    for point in piece { tolerance = max(tolerance, 1e-4 * point.x.hypot(point.y)) }
  }

  tolerance
}

// Half of these edges pass through an awkward position, and the rest join two.
fn awkward_edge(edit rng: random.Rng, center: Position) -> (Position, Position) {
  position = awkward_position(edit rng, center)
  if rng.below(2) == 0 { return (position, awkward_position(edit rng, center)) }

  bearing = if rng.below(4) == 0 { 0.0 } else { between(edit rng, 0.0, 360.0) }
  ahead = 89.0 * 10.0.pow(between(edit rng, -5.0, 0.0))
  (travel(position, bearing, -between(edit rng, 0.0, 89.0)), travel(position, bearing, ahead))
}

// Whether an edge runs along the seam or the horizon, so that rounding decides which side of it
// each of the model's positions is on. boundaries.tests has such edges.
fn runs_along_a_boundary(map: Projection, from: Position, to: Position) -> Bool {
  [from, to].all(end => match map.kind {
    :mercator | :conic => {
      turn = (end.longitude - map.center.longitude).to_radians()
      (turn.sin() * end.latitude.to_radians().cos()).abs() < 1e-9
    }
    :orthographic => degrees_between(map.center, end).is_near(90.0, 1e-7)
    :stereographic => false
  })
}

fn drawn_points(line: Line) -> Polylines {
  line.pieces.map(piece => piece.map(vertex => vertex.point))
}

// A place on the seam is rightly drawn on either edge of the map. The margin is for the rounding in
// the model, which is largest between ends that are nearly opposite.
fn passes_near(map: Projection, polylines: Polylines, point: Point, distance: F64) -> Bool {
  if is_within(polylines, point, distance) { return true }
  if map.kind is :stereographic | :orthographic { return false }

  position = map.invert(point) catch _ { return false }
  seam = Position(map.center.longitude + 180.0, position.latitude)
  degrees_between(position, seam) < 1e-7
    and is_within(polylines, Point { ..point, x: -point.x }, distance)
}

fn check_edge(map: Projection, from: Position, to: Position, tolerance: F64) {
  check_line(map, [from, to], tolerance)
}

// Expects that what's drawn is near the model everywhere, and the model is near what's drawn.
fn check_line(map: Projection, positions: [Position], tolerance: F64) {
  drawn = drawn_points(map.project_line(positions, tolerance))
  var traced: Polylines = []
  for i in 1..positions.size {
    traced.append(trace_edge(map, positions[i - 1], positions[i], tolerance / 50.0))
  }

  for run in traced {
    for point in run { expect passes_near(map, drawn, point, tolerance) }
  }

  for piece in drawn {
    for i, point in piece {
      expect passes_near(map, traced, point, tolerance / 10.0)
      expect passes_near(map, traced, halfway(piece[max(i - 1, 0)], point), tolerance)
    }
  }
}
