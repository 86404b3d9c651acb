// Which edge of the map gets a position that's exactly on the seam.

import projections { Kind, Position, Projection }
import ./filling { fills, ring_of, sketch }

test "longitude 360 is on the east edge of a map that's centered on 180, and 0 is on the west" {
  map = Projection(:mercator, Position(180.0, 0.0))
  (longitude, x) = each((360.0, 3.141593), (0.0, -3.141593))
  position = Position(longitude, 10.0)
  point = map.project(position)
  expect point.x.is_near(x, 5e-7) and point.y.is_near(0.175426, 5e-7)
  expect position.longitude == 0.0 and map.invert(point).longitude == 0.0
}

test "a line or a ring that reaches 360 from the west isn't cut" {
  map = Projection(each(Kind.mercator, Kind.conic), Position(180.0, 0.0))
  line = map.project_line(ring_of([(350.0, 10.0), (360.0, 10.0)]))
  expect line.pieces.size == 1 and not line.pieces[0].any(vertex => vertex.source is :cut(_))

  area = map.project_area([ring_of([(350.0, 0.0), (360.0, 0.0), (360.0, 10.0), (350.0, 10.0)])])
  expect sketch(area) == "0.0 0.1 0.2 0.3"
  expect fills(map, area, [(355.0, 5.0), (5.0, 5.0)]) == [true, false]
}

test "the seam's side goes by both longitudes as they were given" {
  (middle, east, west) = each((20.0, 200.0, -160.0), (200.0, 380.0, 20.0))
  map = Projection(:mercator, Position(middle, 0.0))
  expect map.project(Position(east, 10.0)).x.is_near(3.141593, 5e-7)
  expect map.project(Position(west, 10.0)).x.is_near(-3.141593, 5e-7)
}

test "longitudes are still compared after wrapping" {
  expect Position(360.0, 10.0) == Position(0.0, 10.0)
  expect Position(180.0, 10.0) != Position(-180.0, 10.0)
  expect Position(0.0, 10.0) != Position(0.0, 11.0)

  map = Projection(each(Kind.all), Position(180.0, 0.0))
  expect map.project_line(ring_of([(0.0, -90.0), (360.0, 90.0)])) succeeds
}
