test "a longitude is wrapped, and both edges of the map are kept" {
  expect Position(350.0, 0.0).longitude == -10.0
  expect Position(-190.0, 0.0).longitude == 170.0
  expect Position(720.5, 0.0).longitude == 0.5
  expect Position(180.0, 0.0).longitude == 180.0
  expect Position(-180.0, 0.0).longitude == -180.0
}

test "numbers that aren't a place are refused" {
  expect Position(0.0, each(90.001, -91.0, F64.nan(), F64.infinity())) fails :bad_latitude(_)
  expect Position(each(F64.nan(), F64.infinity()), 0.0) fails :bad_longitude(_)
  expect "{PositionError.bad_latitude(91.0)}" == "the latitude 91 isn't between -90 and 90"
}

test "the angle between places is accurate, however near or far they are" {
  expect Position(0.0, 0.0).degrees_to(Position(90.0, 45.0)).is_near(90.0, 1e-12)
  expect Position(179.0, 0.0).degrees_to(Position(-179.0, 0.0)).is_near(2.0, 1e-12)
  expect Position(10.0, 20.0).degrees_to(Position(10.0, 20.0 + 1e-9)).is_near(1e-9, 1e-13)
  expect Position(10.0, 20.0).degrees_to(Position(-170.0, -20.0)).is_near(180.0, 1e-12)
  expect Position(10.0, 90.0).degrees_to(Position(-75.0, 90.0)).is_near(0.0, 1e-12)
}

test "a vector gives its position back" (position: Position, center: Position) {
  vector = to_vector(position, center)
  expect from_vector(vector, center).degrees_to(position) < 1e-12
}

test "any finite longitude is wrapped by whole turns" (longitude: F64, turns: i16) {
  if not longitude.is_finite() { return }

  // Making a Position checks its range.
  wrapped = Position(longitude, 0.0).longitude
  expect (longitude % 360.0 - wrapped).abs() % 360.0 == 0.0
  expect Position(-12.25 + 360.0 * F64(turns), 0.0).longitude == -12.25
}
