// Lines that run along the horizon or the seam, where the slow model can't go, and the places where
// lines are cut.

import projections { Kind, Point, Position, Projection, Vertex }
import random
import ./helpers/generators { any_position, any_projection, awkward_position, between }
import ./helpers/plain_geometry { degrees_between, gap, halfway, travel }

const origin = Point { x: 0.0, y: 0.0 }

test "the equator is a circle when it's seen from above a pole" {
  map = Projection(:orthographic, Position(0.0, each(90.0, -90.0)))
  equator = [0.0, 120.0, -120.0, 0.0].map(longitude => Position(longitude, 0.0))
  check_rim(map, equator, 360.0, each(1e-3, 1e-6))
}

test "a whole meridian that's on the horizon is half of the rim" {
  (middle, side) = (each(0.0, 10.1, -135.0), each(1.0, -1.0))
  map = Projection(:orthographic, Position(middle, 0.0))
  ends = [-90.0, 90.0].map(latitude => Position(middle + side * 90.0, latitude))
  check_rim(map, ends, 180.0, each(1e-3, 1e-6))
}

test "an edge along any horizon follows the rim of the disk" (seed: u32) {
  var rng = random.new(seed)
  map = any_projection(edit rng, :orthographic)
  (bearing, turn) = (between(edit rng, 0.0, 360.0), between(edit rng, -179.9, 179.9))
  ends = [bearing, bearing + turn].map(angle => travel(map.center, angle, 90.0))
  check_rim(map, ends, turn.abs(), 10.0.pow(between(edit rng, -6.0, 0.0)))
}

// Expects one piece that goes so many degrees around the unit circle, and never cuts a corner.
fn check_rim(map: Projection, positions: [Position], degrees: F64, tolerance: F64) {
  line = map.project_line(positions, tolerance)
  expect line.pieces.size == 1 and line.omitted.is_empty()

  points = line.pieces[0].map(vertex => vertex.point)
  var traveled = 0.0
  for i in 1..points.size {
    (from, to) = (points[i - 1], points[i])
    expect gap(to, origin).is_near(1.0, 1e-14)
    expect gap(halfway(from, to), origin) >= 1.0 - tolerance
    traveled += 2.0 * (gap(from, to) / 2.0).asin().to_degrees()
  }

  expect traveled.is_near(degrees, 1e-9)
}

// Rounding decides which edge of the map such a line is on, so it's compared by its latitudes.
test "an edge along any seam is drawn from end to end, and doesn't cross the map" (seed: u32) {
  var rng = random.new(seed)
  map = any_projection(edit rng, each(Kind.mercator, Kind.conic))
  (from, to) = (on_the_seam(edit rng, map), on_the_seam(edit rng, map))
  if from.longitude != to.longitude and (from.latitude - to.latitude).abs() > 179.99999 { return }

  var length = 0.0
  for piece in map.project_line([from, to]).pieces {
    for i, vertex in piece {
      expect degrees_from_seam(map, map.invert(vertex.point)) < 1e-5
      expect vertex.point.x.copysign(piece[0].point.x) == vertex.point.x
      length += gap(piece[max(i - 1, 0)].point, vertex.point)
    }
  }

  // A meridian is straight on both maps.
  (start, end) = (last_visible(map, from), last_visible(map, to))
  expect length.is_near(gap(start, end), 1e-8)
}

fn on_the_seam(edit rng: random.Rng, map: Projection) -> Position {
  side = if rng.below(2) == 0 { 180.0 } else { -180.0 }
  Position(map.center.longitude + side, any_position(edit rng).latitude)
}

// Where the east edge of the map comes nearest to a position that's on the seam.
fn last_visible(map: Projection, position: Position) -> Point {
  limit = 89.999 - 1e-13
  point = map.project(Position(position.longitude, position.latitude.clamp(-limit, limit)))
  Point { ..point, x: point.x.abs() }
}

fn degrees_from_seam(map: Projection, position: Position) -> F64 {
  degrees_between(position, Position(map.center.longitude + 180.0, position.latitude))
}

test "a line is only cut at the boundary that the cut names" (seed: u32) {
  var rng = random.new(seed)
  map = any_projection(edit rng, each(Kind.all))
  for _ in 0..20 {
    (from, to) = (awkward_position(edit rng, map.center), awkward_position(edit rng, map.center))
    if degrees_between(from, to) > 179.99999 { continue }

    for piece in map.project_line([from, to], 1.0).pieces {
      for i, vertex in piece {
        check_vertex(map, vertex, is_an_end: i == 0 or i == piece.size - 1)
      }
    }
  }
}

fn check_vertex(map: Projection, vertex: Vertex, is_an_end: Bool) {
  expect is_an_end == (vertex.source != :bend)

  :cut(boundary) = vertex.source else return
  position = map.invert(vertex.point)
  from_center = degrees_between(map.center, position)
  expect match (map.kind, boundary) {
    (:orthographic, :horizon) => gap(vertex.point, origin).is_near(1.0, 1e-14)
    (:stereographic, :singularity) => from_center.is_near(179.999, 1e-9)
    (:mercator | :conic, :singularity) => position.latitude.abs().is_near(89.999, 1e-5)
    (:mercator | :conic, :seam) => degrees_from_seam(map, position) < 1e-7
    else => false
  }
}
