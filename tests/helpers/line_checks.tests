// Compares a projected line with the slow model, or with positions along its edges.

import projections { Line, Point, Position, Projection }
import ./line_model { trace_edge }
import ./plain_geometry { Polylines, degrees_between, halfway, is_within, travel }

pub fn drawn_points(line: Line) -> Polylines {
  line.pieces.map(piece => piece.map(vertex => vertex.point))
}

pub fn check_edge(map: Projection, from: Position, to: Position, tolerance: F64) {
  check_line(map, [from, to], tolerance)
}

// Expects that what's drawn is near the model everywhere, and the model is near what's drawn.
pub fn check_line(map: Projection, positions: [Position], tolerance: F64) {
  drawn = drawn_points(map.project_line(positions, tolerance))
  var traced: Polylines = []
  for i in 1..positions.size {
    traced.append(trace_edge(map, positions[i - 1], positions[i], tolerance / 50.0))
  }

  for run in traced {
    for point in run { expect passes_near(map, drawn, point, tolerance) }
  }

  for piece in drawn {
    for i, point in piece {
      expect passes_near(map, traced, point, tolerance / 10.0)
      expect passes_near(map, traced, halfway(piece[max(i - 1, 0)], point), tolerance)
    }
  }
}

// Draws an edge that passes through a position, from so many degrees behind it to so many ahead.
// Expects that what's drawn is near that position, and near others all along the edge.
pub fn check_course(
  map: Projection,
  position: Position,
  bearing: F64,
  behind: F64,
  ahead: F64,
  tolerance: F64,
) {
  (from, to) = (travel(position, bearing, -behind), travel(position, bearing, ahead))
  if runs_along_a_boundary(map, from, to) { return }

  drawn = drawn_points(map.project_line([from, to], tolerance))
  for step in -6..=6 {
    degrees = F64(step) / 7.0 * if step < 0 { behind } else { ahead }
    point = map.project(travel(position, bearing, degrees)) catch _ { continue }

    // README.md allows this much on the stereographic alone.
    far_out = if map.kind == :stereographic { 1e-14 * point.x.hypot(point.y).powi(2) } else { 0.0 }
    expect passes_near(map, drawn, point, tolerance + far_out)
  }
}

// Expects that an edge along a meridian passes near each of 21 positions on it that are visible.
pub fn check_meridian(map: Projection, from: Position, to: Position, tolerance: F64) {
  drawn = drawn_points(map.project_line([from, to], tolerance))
  for step in 1..22 {
    latitude = from.latitude + (to.latitude - from.latitude) * F64(step) / 22.0
    point = map.project(Position(from.longitude, latitude)) catch _ { continue }
    expect is_within(drawn, point, tolerance)
  }
}

// Expects that each vertex, and the middle of each segment, is near the other polylines.
pub fn check_within(polylines: Polylines, others: Polylines, distance: F64) {
  for piece in polylines {
    for i, point in piece {
      expect is_within(others, point, distance)
      expect is_within(others, halfway(piece[max(i - 1, 0)], point), distance)
    }
  }
}

// A place on the seam is rightly drawn on either edge of the map. The margin is for the rounding in
// the model, which is largest between ends that are nearly opposite.
fn passes_near(map: Projection, polylines: Polylines, point: Point, distance: F64) -> Bool {
  if is_within(polylines, point, distance) { return true }
  if map.kind is :stereographic | :orthographic { return false }

  position = map.invert(point) catch _ { return false }
  seam = Position(map.center.longitude + 180.0, position.latitude)
  degrees_between(position, seam) < 1e-7
    and is_within(polylines, Point { ..point, x: -point.x }, distance)
}

// Whether an edge runs along the seam or the horizon, so that rounding decides which side of it
// each of the model's positions is on. boundaries.tests has such edges.
pub fn runs_along_a_boundary(map: Projection, from: Position, to: Position) -> Bool {
  [from, to].all(end => match map.kind {
    :mercator | :conic => {
      turn = (end.longitude - map.center.longitude).to_radians()
      (turn.sin() * end.latitude.to_radians().cos()).abs() < 1e-9
    }
    :orthographic => degrees_between(map.center, end).is_near(90.0, 1e-7)
    :stereographic => false
  })
}
