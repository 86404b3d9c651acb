import projections { Kind, Obstacle, Point, Position, Projection }
import random
import ./helpers/generators { any_projection, awkward_position, between }
import ./helpers/plain_geometry { degrees_between, gap, travel }

// These are worked examples from Snyder's "Map Projections: A Working Manual", appendix A.
test "Mercator matches Snyder's example" {
  map = Projection(:mercator, Position(-180.0, 0.0))
  expect gap(map.project(Position(-75.0, 35.0)), Point { x: 1.8325957, y: 0.6528366 }) < 1e-7
}

test "the conic matches Snyder's example, and its mirror image in the south" {
  side = each(1.0, -1.0)
  map = Projection.conic(Position(-96.0, 23.0 * side), 29.5 * side, 45.5 * side)
  expected = Point { x: 0.2952720, y: 0.2416774 * side }
  expect gap(map.project(Position(-75.0, 35.0 * side)), expected) < 1e-7
}

test "a conic on the equator is Lambert's equal-area cylinder" {
  map = Projection(:conic, Position(0.0, each(0.0, 1e-13, -1e-13, 1e-320)))
  point = map.project(Position(90.0, 30.0))
  expect gap(point, Point { x: 90.0.to_radians(), y: 0.5 }) < 1e-13
  expect degrees_between(map.invert(point), Position(90.0, 30.0)) < 1e-12
}

test "a conic's standard parallels have to be between the poles" {
  (center, bad) = (Position(0.0, 40.0), each(90.0, -90.0, 100.0, F64.nan()))
  expect Projection.conic(center, bad, 30.0) fails :bad_parallel(_)
  expect Projection.conic(center, 30.0, bad) fails :bad_parallel(_)
}

test "a conic has nothing in its gap, or beyond its poles" {
  // The tip of this cone is at y = 0.577. The poles are at y = 0.423 and y = -1.577.
  map = Projection(:conic, Position(0.0, 60.0))
  expect map.invert(Point { x: 0.0, y: each(0.42, -1.57) }) succeeds
  expect map.invert(Point { x: 0.0, y: each(1.5, 0.43, -1.58) }) fails :off_map
}

test "the stereographic matches Snyder's example" {
  map = Projection(:stereographic, Position(-100.0, 40.0))
  expect gap(map.project(Position(-75.0, 30.0)), Point { x: 0.3807224, y: -0.1263802 }) < 1e-7
}

test "the orthographic matches Snyder's example" {
  map = Projection(:orthographic, Position(-100.0, 40.0))
  expect gap(map.project(Position(-110.0, 30.0)), Point { x: -0.1503837, y: -0.1651911 }) < 1e-7
}

test "the center is at the origin" (seed: u32) {
  var rng = random.new(seed)
  map = any_projection(edit rng, each(Kind.all))
  expect gap(map.project(map.center), Point { x: 0.0, y: 0.0 }) < 1e-15
}

test "the horizon is visible, and what's beyond it isn't" {
  map = Projection(:orthographic, Position(10.1, 0.0))
  expect gap(map.project(Position(100.1, 0.0)), Point { x: 1.0, y: 0.0 }) < 1e-15
  expect map.project(Position(-79.9, each(-90.0, 0.0, 33.0, 90.0))) succeeds
  expect map.project(Position(100.100001, 0.0)) fails :hidden_side
}

test "rounding never hides a place that's exactly on the horizon" {
  longitude = each(0.0, 10.5, -135.0, 180.0)
  for whole_degrees in 0..=90 {
    latitude = F64(whole_degrees)
    map = Projection(:orthographic, Position(longitude, latitude))
    check_on_horizon(map, Position(longitude + 180.0, 90.0 - latitude))
    check_on_horizon(map, Position(longitude, latitude - 90.0))
    check_on_horizon(map, Position(longitude + 90.0, 0.0))
    check_on_horizon(map, Position(longitude - 90.0, 0.0))
  }
}

test "any horizon is visible all the way around, and nothing beyond it is" (seed: u32) {
  var rng = random.new(seed)
  map = any_projection(edit rng, :orthographic)
  bearing = between(edit rng, 0.0, 360.0)
  check_on_horizon(map, travel(map.center, bearing, 90.0))
  expect map.project(travel(map.center, bearing, 90.0 + 1e-12)) fails :hidden_side
  expect map.distortion(travel(map.center, bearing, 90.0 - 1e-12)).area_scale > 0.0
}

fn check_on_horizon(map: Projection, position: Position) {
  expect map.obstacle(position) is none
  expect map.distortion(position).area_scale == 0.0
  expect degrees_between(map.invert(map.project(position)), position) <= 1e-5
}

test "the stereographic's far point is a singularity" {
  map = Projection(:stereographic, Position(30.0, 45.0))
  expect map.project(Position(-150.0, -45.0)) fails :singularity
  expect map.invert(Point { x: each(1e6, F64.max_value()), y: 0.0 }) fails :singularity
}

test "Mercator's poles are singularities" {
  map = Projection(:mercator, Position(30.0, 45.0))
  expect map.project(Position(0.0, each(90.0, -90.0, 89.9995))) fails :singularity
  expect map.invert(Point { x: 0.0, y: each(20.0, -1e300) }) fails :singularity
}

test "the conic's poles are singularities" {
  map = Projection(:conic, Position(30.0, 0.0))
  expect map.project(Position(0.0, each(90.0, -90.0, 89.9995))) fails :singularity
  expect map.invert(Point { x: 2.0, y: each(1.0, -1.0) }) fails :singularity
}

test "only the azimuthal projections can be centered on a pole" {
  pole = Position(30.0, each(90.0, -90.0, 89.9995))
  expect Projection(each(Kind.mercator, Kind.conic), pole) fails :center_at_pole
  expect Projection.conic(pole, 60.0, 80.0) fails :center_at_pole
  expect Projection(each(Kind.stereographic, Kind.orthographic), pole) succeeds
}

test "180 and -180 are opposite edges of the map" {
  map = Projection(:mercator, Position(0.0, 0.0))
  longitude = each(180.0, -180.0)
  point = map.project(Position(longitude, 10.0))
  expect point.x.is_near(longitude.to_radians(), 1e-15)
  expect map.invert(point).longitude == longitude
}

test "a point that's off the map has no position" {
  center = Position(0.0, 30.0)
  expect Projection(:orthographic, center).invert(Point { x: 0.8, y: 0.61 }) fails :off_map
  expect Projection(:mercator, center).invert(Point { x: 2.73, y: 0.0 }) fails :off_map

  map = Projection(each(Kind.all), center)
  expect map.invert(Point { x: F64.nan(), y: 0.0 }) fails :off_map
  expect map.invert(Point { x: 0.0, y: F64.infinity() }) fails :off_map
}

test "a point that's only just outside the disk has no position" (seed: u32) {
  var rng = random.new(seed)
  map = any_projection(edit rng, :orthographic)
  (angle, radius) = (between(edit rng, 0.0, 360.0).to_radians(), 1.0 + 1e-14)
  expect map.invert(Point { x: radius * angle.cos(), y: radius * angle.sin() }) fails :off_map
}

test "a point is only taken to be on the seam within 1e-7 degrees of it" {
  map = Projection(each(Kind.mercator, Kind.conic), Position(0.0, each(-70.0, 0.0, 30.0)))
  (side, latitude) = (each(1.0, -1.0), each(-80.0, 0.0, 45.0))
  expect map.invert(beyond_seam(map, side, latitude, 0.9e-7)).longitude == side * 180.0
  expect map.invert(beyond_seam(map, side, latitude, 1.1e-7)) fails :off_map
}

// Carries a parallel on past an edge of a map whose middle meridian is 0.
fn beyond_seam(map: Projection, side: F64, latitude: F64, degrees: F64) -> Point {
  edge = map.project(Position(side * 180.0, latitude))
  inside = map.project(Position(side * (180.0 - degrees), latitude))
  Point { x: 2.0 * edge.x - inside.x, y: 2.0 * edge.y - inside.y }
}

test "a point that's only just beyond a conic's pole is off the map, and not singular" {
  map = Projection(:conic, Position(0.0, 0.0))
  side = each(1.0, -1.0)
  expect map.invert(Point { x: 0.0, y: side * (1.0 + 1e-15) }) fails :singularity
  expect map.invert(Point { x: 0.0, y: side * (1.0 + 2e-14) }) fails :off_map
}

// How many degrees a position is inside the visible part of the globe, and what lies outside that.
fn clearance(map: Projection, position: Position) -> (F64, Obstacle) {
  from_center = degrees_between(map.center, position)
  match map.kind {
    :mercator | :conic => (89.999 - position.latitude.abs(), :singularity)
    :stereographic => (179.999 - from_center, :singularity)
    :orthographic => (90.0 - from_center, :hidden_side)
  }
}

test "a position gets either a reason, or coordinates that lead back to it" (seed: u32) {
  var rng = random.new(seed)
  map = any_projection(edit rng, each(Kind.all))
  for _ in 0..100 {
    position = awkward_position(edit rng, map.center)
    (degrees, reason) = clearance(map, position)
    point = map.project(position) catch obstacle {
      expect degrees < 1e-11 and obstacle == reason and map.obstacle(position) == reason
      continue
    }

    expect degrees > -1e-11 and point.x.is_finite() and point.y.is_finite()

    error = degrees_between(map.invert(point), position)
    expect error <= if degrees > 1.0 { 1e-9 } else { 1e-5 }
  }
}

test "a point that inverts is where its position is drawn" (seed: u32) {
  var rng = random.new(seed)
  map = any_projection(edit rng, each(Kind.all))
  for _ in 0..100 {
    point = Point { x: between(edit rng, -4.0, 4.0), y: between(edit rng, -4.0, 4.0) }
    position = map.invert(point) catch _ { continue }
    if map.obstacle(position) is none { expect gap(map.project(position), point) < 1e-8 }
  }
}

test "no point makes the inverse panic" (seed: u32, point: Point) {
  var rng = random.new(seed)
  _ = any_projection(edit rng, each(Kind.all)).invert(point) catch _ { return }
}
