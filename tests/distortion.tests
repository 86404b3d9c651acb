import projections { Kind, Position, Projection }
import random
import ./helpers/generators { any_position, any_projection }
import ./helpers/plain_geometry { travel }

test "the conic's distortion matches the textbook's formulas" {
  map = Projection.conic(Position(-96.0, 23.0), 29.5, 45.5)
  stretch = map.distortion(Position(-75.0, 35.0))
  expect stretch.max_scale.is_near(1.0085547, 1e-7) and stretch.min_scale.is_near(0.9915178, 1e-7)
  expect stretch.area_scale == 1.0 and stretch.angle_degrees.is_near(0.9761175, 1e-7)
}

test "Mercator draws an area at 60 degrees four times too large" {
  stretch = Projection(:mercator, Position(0.0, 0.0)).distortion(Position(77.0, each(60.0, -60.0)))
  expect stretch.area_scale.is_near(4.0, 1e-12) and stretch.angle_degrees == 0.0
}

test "the horizon is squashed flat" {
  stretch = Projection(:orthographic, Position(0.0, 0.0)).distortion(Position(90.0, 10.0))
  expect stretch.max_scale == 1.0 and stretch.min_scale == 0.0
  expect stretch.area_scale == 0.0 and stretch.angle_degrees == 180.0
}

test "a place that has no coordinates has no distortion either" {
  center = Position(0.0, 0.0)
  expect Projection(:orthographic, center).distortion(Position(120.0, 0.0)) fails :hidden_side
  expect Projection(:mercator, center).distortion(Position(0.0, 90.0)) fails :singularity
}

test "there's no distortion at the center" {
  map = Projection(each(Kind.all), Position(20.0, each(-70.0, 0.0, 35.0)))
  stretch = map.distortion(map.center)
  expect stretch.max_scale.is_near(1.0, 1e-14) and stretch.min_scale.is_near(1.0, 1e-14)
}

test "a conic is true along its standard parallels, even if they're near opposite poles" {
  (first, second) = (each(29.5, 89.9, 89.9983), each(45.5, -89.95, -89.9977))
  map = Projection.conic(Position(0.0, 0.0), first, second)
  expect map.distortion(Position(20.0, each(first, second))).max_scale.is_near(1.0, 1e-14)
}

test "the reported stretch is what projecting a tiny cross measures" (seed: u32) {
  var rng = random.new(seed)
  map = any_projection(edit rng, each(Kind.all))
  for _ in 0..50 {
    position = any_position(edit rng)

    // The cross can't be measured where it would straddle the seam or the edge of what's visible.
    if is_near_an_edge(map, position) { continue }

    (a, c) = slope(map, position, 90.0)
    (b, d) = slope(map, position, 0.0)

    // These are the singular values of the matrix [[a, b], [c, d]].
    (sum, difference) = ((a + d).hypot(c - b), (a - d).hypot(c + b))
    (most, least) = ((sum + difference) / 2.0, (sum - difference) / 2.0)

    stretch = map.distortion(position)
    expect stretch.max_scale.is_near(most, most * 1e-5)
    expect stretch.min_scale.is_near(least, most * 1e-5)
    expect stretch.area_scale.is_near(a * d - b * c, most * most * 1e-5)
    expect (stretch.angle_degrees / 2.0).to_radians().sin().is_near(difference / sum, 1e-5)
  }
}

fn is_near_an_edge(map: Projection, position: Position) -> Bool {
  from_middle = (position.longitude - map.center.longitude).abs()
  if (from_middle - 180.0).abs() < 1.0 { return true }

  has_singular_poles = map.kind is :mercator | :conic
  if has_singular_poles { return position.latitude.abs() > 89.0 }
  map.center.degrees_to(position) > if map.kind == :orthographic { 89.9 } else { 179.0 }
}

// How fast x and y change, for each radian of travel on a bearing.
fn slope(map: Projection, position: Position, bearing: F64) -> (F64, F64) {
  step = 1e-3
  ahead = map.project(travel(position, bearing, step))
  behind = map.project(travel(position, bearing, -step))
  radians = 2.0 * step.to_radians()
  ((ahead.x - behind.x) / radians, (ahead.y - behind.y) / radians)
}
