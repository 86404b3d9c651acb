// Which edge of the map gets a position that's exactly on the seam.

import projections { Kind, Position, Projection }
import random
import ./helpers/area_readers { fills, sketch }
import ./helpers/generators { any_position, between }
import ./helpers/known_places { positions_of }
import ./helpers/point_checks { check_points }

test "longitude 360 is on the east edge of a map that's centered on 180, and 0 is on the west" {
  map = Projection(:mercator, Position(180.0, 0.0))
  (longitude, x) = each((360.0, 3.141593), (0.0, -3.141593))
  position = Position(longitude, 10.0)
  point = map.project(position)
  check_points([point], [(x, 0.175426)])
  expect position.longitude == 0.0 and map.invert(point).longitude == 0.0
}

test "a line or a ring that reaches 360 from the west isn't cut" {
  map = Projection(each(Kind.mercator, Kind.conic), Position(180.0, 0.0))
  line = map.project_line(positions_of([(350.0, 10.0), (360.0, 10.0)]))
  expect line.pieces.size == 1 and not line.pieces[0].any(vertex => vertex.source is :cut(_))

  area =
    map.project_area([positions_of([(350.0, 0.0), (360.0, 0.0), (360.0, 10.0), (350.0, 10.0)])])
  expect sketch(area) == "0.0 0.1 0.2 0.3"
  expect fills(map, area, [(355.0, 5.0), (5.0, 5.0)]) == [true, false]
}

test "the seam's side goes by both longitudes as they were given" {
  (middle, east, west) = each((20.0, 200.0, -160.0), (200.0, 380.0, 20.0))
  map = Projection(:mercator, Position(middle, 0.0))
  expect map.project(Position(east, 10.0)).x.is_near(3.141593, 5e-7)
  expect map.project(Position(west, 10.0)).x.is_near(-3.141593, 5e-7)
}

test "a longitude with decimals can just miss the seam" {
  (middle, longitude, x) =
    each((76.1, 256.1, -3.141593), (76.125, 256.125, 3.141593), (76.125, -103.875, -3.141593))
  map = Projection(:mercator, Position(middle, 0.0))
  expect map.project(Position(longitude, 0.0)).x.is_near(x, 5e-7)
}

test "longitudes are still compared after wrapping" {
  expect Position(360.0, 10.0) == Position(0.0, 10.0)
  expect Position(180.0, 10.0) != Position(-180.0, 10.0)
  expect Position(0.0, 10.0) != Position(0.0, 11.0)

  map = Projection(each(Kind.all), Position(180.0, 0.0))
  expect map.project_line(positions_of([(0.0, -90.0), (360.0, 90.0)])) succeeds
}

// The center's longitude may be up to two turns out of range. It's a whole number of eighths, so
// that adding 180 is exact.
fn any_seamed_map(edit rng: random.Rng, kind: Kind) -> (Projection, F64) {
  middle = if rng.below(2) == 0 {
    90.0 * F64(rng.below(21) - 10)
  } else {
    F64(rng.below(14_401) - 7200) / 8.0
  }

  (Projection(kind, Position(middle, between(edit rng, -80.0, 80.0))), middle)
}

test "a position on the seam is on the side of the center that it was given on" (seed: u32) {
  var rng = random.new(seed)
  (map, middle) = any_seamed_map(edit rng, each(Kind.mercator, Kind.conic))
  (side, latitude) = (each(1.0, -1.0), between(edit rng, -89.0, 89.0))
  position = Position(middle + side * (180.0 + 360.0 * F64(rng.below(3))), latitude)
  point = map.project(position)
  expect point.x * side > 0.0

  // It stays on that edge if it's inverted and drawn again, or its conic is made again.
  expect map.project(map.invert(point)).x * side > 0.0
  if map.parallels is some((first, second)) {
    expect Projection.conic(map.center, first, second).project(position) == point
  }
}

test "a cell whose side is on the seam is drawn whole, on its own half of the map" (seed: u32) {
  var rng = random.new(seed)
  (map, middle) = any_seamed_map(edit rng, each(Kind.mercator, Kind.conic))
  side = each(1.0, -1.0)
  (inner, seam) = (middle + side * between(edit rng, 1.0, 179.0), middle + side * 180.0)
  (south, north) = ([-90.0, -40.0][rng.below(2)], [90.0, 70.0][rng.below(2)])
  cell = positions_of([(inner, south), (seam, south), (seam, north), (inner, north)])

  for piece in map.project_line(cell + [cell[0]]).pieces {
    expect piece.all(vertex => vertex.point.x * side > 0.0 and vertex.source != :cut(:seam))
  }

  area = map.project_area([cell])
  expect area.rings.size == 1
  expect area.rings[0].all(vertex => vertex.point.x * side > 0.0 and vertex.source != :cut(:seam))
  expect fills(map, area, [((inner + seam) / 2.0, 0.0), (seam + side, 0.0)]) == [true, false]
}

test "off the seam, only the wrapped longitudes count" (seed: u32) {
  var rng = random.new(seed)
  (map, middle) = any_seamed_map(edit rng, each(Kind.all))
  wrapped_map = Projection(map.kind, Position(map.center.longitude, map.center.latitude))
  for _ in 0..20 {
    // These lean toward the seam, and come as near to it as a longitude can.
    offset = any_position(edit rng).longitude
    position =
      Position(middle + offset + 360.0 * F64(rng.below(5) - 2), between(edit rng, -89.0, 89.0))
    is_on_seam = (position.longitude - map.center.longitude).abs() == 180.0
    if is_on_seam and map.kind is :mercator | :conic { continue }

    point = map.project(position) catch _ { continue }
    expect point == wrapped_map.project(Position(position.longitude, position.latitude))
  }
}

test "an inverted position that's off the seam counts as given just as it reads" {
  map = Projection(:mercator, Position(180.0, 0.0))
  center = map.invert(map.project(Position(270.0, 0.0)))
  expect center.longitude == -90.0
  expect Projection(:mercator, center).project(Position(90.0, 10.0)).x > 0.0
}

test "a fitted center counts as given just as it reads" {
  map = Projection.fitted(:mercator, [Position(270.0, 0.0)])
  expect map.center == Position(-90.0, 0.0)

  (longitude, x) = each((90.0, 3.141593), (-270.0, -3.141593))
  check_points([map.project(Position(longitude, 10.0))], [(x, 0.175426)])
}
