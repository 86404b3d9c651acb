fn area_of(coordinates: [(F64, F64)]) -> F64 {
  places = coordinates.map(((longitude, latitude)) => Vector.at(longitude, latitude))
  enclosed_area(List.filled_by(places.size, i => Arc {
    from: places[i],
    to: places[(i + 1) % places.size],
  }))
}

test "an octant is an eighth of the globe, and negative if it runs clockwise" {
  expect area_of([(0.0, 0.0), (90.0, 0.0), (0.0, 90.0)]).is_near(0.125, 1e-15)
  expect area_of([(0.0, 0.0), (90.0, 0.0), (0.0, -90.0)]).is_near(-0.125, 1e-15)
  expect area_of([]) == 0.0
}

test "a ring may run through both poles, whatever longitudes they're given" {
  (south, north) = (each(0.0, 77.0, -180.0), each(0.0, -5.0, 180.0))
  lune = [(south, -90.0), (-135.0, 0.0), (north, 90.0), (135.0, 0.0)]
  expect area_of(lune).is_near(0.25, 1e-15)
  expect area_of(lune.reversed()).is_near(-0.25, 1e-15)
}

test "a ring that halves the globe encloses its left side" {
  equator = [(0.0, 0.0), (120.0, 0.0), (-120.0, 0.0)]
  expect area_of(equator).is_near(0.5, 1e-15) and area_of(equator.reversed()).is_near(0.5, 1e-15)
}

test "a ring within a hemisphere may go around many times" {
  octant = [(0.0, 0.0), (90.0, 0.0), (0.0, 90.0)]
  expect area_of(List.filled_by(21, i => octant[i % 3])).is_near(0.875, 1e-15)
}
