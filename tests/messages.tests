import projections {
  AreaError, BadMargin, InverseError, LineError, NoPlaces, Obstacle, PositionError, SetupError,
}

test "each failure says what's wrong" {
  expect "{PositionError.bad_longitude(F64.nan())}" == "the longitude NaN isn't a finite number"
  expect "{SetupError.bad_parallel(90.0)}" == "the standard parallel 90 isn't between the poles"
  expect "{SetupError.center_at_pole}".contains("can't be centered on a pole")
  expect "{Obstacle.singularity}" == "the place is at a singularity of the projection"
  expect "{InverseError.singularity}" == "the point is at a singularity of the projection"
  expect "{InverseError.off_map}" == "the point isn't on the map"
  expect "{LineError.opposite_ends(3)}".starts_with("position 3 and the next are opposite")
  expect "{LineError.bad_tolerance(0.0)}" == "the tolerance 0 isn't at least 1e-9"
  expect "{AreaError.opposite_ends(1, 2)}".starts_with(
    "in ring 1, position 2 and the next are opposite"
  )
  expect "{AreaError.bad_tolerance(0.0)}" == "the tolerance 0 isn't at least 1e-9"
  expect "{NoPlaces {}}" == "at least one place is needed"
  expect "{BadMargin { margin: -1.0 }}" == "the margin -1 isn't a finite number that's at least 0"
}
