// Compares points with those that a test writes out.

import projections { Point }

// Expects that the points are at these coordinates, which are given to six decimals.
pub fn check_points(points: [Point], expected: [(F64, F64)]) {
  expect points.size == expected.size
  for i, (x, y) in expected {
    expect points[i].x.is_near(x, 5e-7) and points[i].y.is_near(y, 5e-7)
  }
}
