// The numbers that README.md and NOTES.md state. They're written out here, and not imported, so
// that changing one in the code fails a test. Change the documents along with them.

import projections { Kind, Point, Position, Projection }
import random
import ./helpers/generators { any_projection, between }
import ./helpers/plain_geometry { gap, travel }

test "the public constants have their stated values" {
  expect projections.round_trip_tolerance == 0.00001
  expect projections.singular_radius == 0.001
  expect projections.default_tolerance == 0.001
  expect projections.finest_tolerance == 1e-9
}

test "a line's tolerance is 0.001 unless another is given" (seed: u32) {
  var rng = random.new(seed)
  map = any_projection(edit rng, each(Kind.all))
  route = List.filled_by(5, _ => travel(map.center, between(edit rng, 0.0, 360.0), 80.0))
  expect map.project_line(route) == map.project_line(route, 0.001)
}

test "ends count as opposite within 0.000001 degrees" {
  map = Projection(each(Kind.all), Position(0.0, 0.0))
  (start, opposite, bearing) =
    (Position(10.0, 20.0), Position(-170.0, -20.0), each(0.0, 90.0, 200.0))
  expect map.project_line([start, travel(opposite, bearing, 0.99e-6)], 1.0) fails :opposite_ends(0)
  expect map.project_line([start, travel(opposite, bearing, 1.01e-6)], 1.0) succeeds
}

test "a center or a standard parallel counts as a pole within 0.001 degrees" {
  side = each(1.0, -1.0)
  (near, clear) = (side * (90.0 - 0.000999), side * (90.0 - 0.001001))
  kind = each(Kind.mercator, Kind.conic)
  expect Projection(kind, Position(0.0, near)) fails :center_at_pole
  expect Projection(kind, Position(0.0, clear)) succeeds
  expect Projection.conic(Position(0.0, 0.0), 30.0, near) fails :bad_parallel(_)
  expect Projection.conic(Position(0.0, 0.0), 30.0, clear) succeeds
}

test "a rating's errors are rounded to nine decimal places" {
  // Mercator doubles lengths at 60 degrees, and the logarithm of 2 is 0.69314718056.
  rating = Projection(:mercator, Position(0.0, 0.0)).rate([Position(0.0, 60.0)])
  expect rating.errors?.overall == 0.693147181
}

test "the inverse refuses a point within 0.00099 degrees of a singularity" {
  kind = each(Kind.mercator, Kind.conic, Kind.stereographic)
  map = Projection(kind, Position(0.0, 0.0))
  side = each(1.0, -1.0)
  expect map.invert(Point { x: 0.0, y: side * height(kind, 0.000989) }) fails :singularity
  expect map.invert(Point { x: 0.0, y: side * height(kind, 0.000991) }) succeeds
}

// How far up a map that's centered on the equator a place is, given its degrees from a singularity.
fn height(kind: Kind, degrees: F64) -> F64 {
  angle = degrees.to_radians()
  match kind {
    :mercator => -(angle / 2.0).tan().ln()
    :conic => angle.cos()
    :stereographic => 2.0 / (angle / 2.0).tan()
    :orthographic => panic("it has no singularity")
  }
}

test "far out on a stereographic map, a line is within 1e-14 times the distance squared" {
  map = Projection(:stereographic, Position(0.0, 0.0))
  longitude = each(179.0, 179.7, 179.9, 179.97, 179.99, 179.998)
  reach = (180.0 - longitude) / 100.0
  line = map.project_line([Position(longitude, -reach), Position(longitude, reach)], 1e-9)
  expect line.pieces.size == 1

  // The meridian is drawn as a circle, and a chord's length says how far it is from that.
  angle = (180.0 - longitude).to_radians()
  (middle, radius) = (Point { x: 2.0 / angle.tan(), y: 0.0 }, 2.0 / angle.sin())
  points = line.pieces[0].map(vertex => vertex.point)
  for i in 1..points.size {
    off_circle = (gap(points[i], middle) - radius).abs()
    sag = gap(points[i - 1], points[i]).powi(2) / (8.0 * radius)
    expect off_circle + sag <= max(1e-9, 1e-14 * points[i].x.hypot(points[i].y).powi(2))
  }
}

test "rounding moves a nearly opposite edge no further than is stated" (seed: u32) {
  var rng = random.new(seed)
  from = Position(between(edit rng, -80.0, -10.0), between(edit rng, -89.0, 89.0))
  lack = 10.0.pow(between(edit rng, -5.9, -1.0))
  to = travel(Position(from.longitude + 180.0, -from.latitude), between(edit rng, 0.0, 360.0), lack)

  // The edge heads straight away from the place opposite its end. Subtracting in degrees is exact
  // here, so that direction keeps its digits.
  turn = (to.longitude - 180.0 - from.longitude).to_radians()
  rise = (-to.latitude - from.latitude).to_radians()
  ring = to.latitude.to_radians().cos()
  east = ring * turn.sin()
  north = rise.sin() + 2.0 * from.latitude.to_radians().sin() * ring * (turn / 2.0).sin().powi(2)
  on_horizon = Point { x: -east / east.hypot(north), y: -north / east.hypot(north) }

  piece = Projection(:orthographic, from).project_line([from, to], 1e-9).pieces[0]
  expect gap(piece[piece.size - 1].point, on_horizon) <= 1e-13 / lack
}

test "the stereographic's edge takes 65,536 vertices at the default tolerance" {
  whole = Projection(:stereographic, Position(0.0, 0.0)).project_area([], side: :outside)
  expect whole.rings.map(ring => ring.size) == [65_536]
}
