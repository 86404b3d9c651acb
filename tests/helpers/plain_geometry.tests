// Plain geometry on the globe and on the map, which shares no code with the package.

import math { pi }
import projections { Point, Position }

pub type Xyz = [F64; 3]

pub fn xyz(position: Position) -> Xyz {
  (lambda, phi) = (position.longitude.to_radians(), position.latitude.to_radians())
  [phi.cos() * lambda.cos(), phi.cos() * lambda.sin(), phi.sin()]
}

pub fn position_at(v: Xyz) -> Position {
  Position(v[1].atan2(v[0]) / pi * 180.0, v[2].atan2(v[0].hypot(v[1])) / pi * 180.0)
}

pub fn mix(a: Xyz, a_weight: F64, b: Xyz, b_weight: F64) -> Xyz {
  [
    a[0] * a_weight + b[0] * b_weight,
    a[1] * a_weight + b[1] * b_weight,
    a[2] * a_weight + b[2] * b_weight,
  ]
}

// Where a great circle leads, given its bearing and its length in degrees.
pub fn travel(start: Position, bearing: F64, degrees: F64) -> Position {
  (lambda, phi) = (start.longitude.to_radians(), start.latitude.to_radians())
  east = [-lambda.sin(), lambda.cos(), 0.0]
  north = [-phi.sin() * lambda.cos(), -phi.sin() * lambda.sin(), phi.cos()]
  heading = mix(north, bearing.to_radians().cos(), east, bearing.to_radians().sin())
  position_at(mix(xyz(start), degrees.to_radians().cos(), heading, degrees.to_radians().sin()))
}

// Vincenty's formula for the sphere.
pub fn degrees_between(a: Position, b: Position) -> F64 {
  (phi_a, phi_b) = (a.latitude.to_radians(), b.latitude.to_radians())
  turn = (b.longitude - a.longitude).to_radians()
  north = phi_a.cos() * phi_b.sin() - phi_a.sin() * phi_b.cos() * turn.cos()
  up = phi_a.sin() * phi_b.sin() + phi_a.cos() * phi_b.cos() * turn.cos()
  (phi_b.cos() * turn.sin()).hypot(north).atan2(up).to_degrees()
}

pub fn gap(a: Point, b: Point) -> F64 { (a.x - b.x).hypot(a.y - b.y) }

pub fn halfway(a: Point, b: Point) -> Point { Point { x: (a.x + b.x) / 2.0, y: (a.y + b.y) / 2.0 } }

pub type Polylines = List<List<Point>>

pub fn is_within(polylines: Polylines, point: Point, distance: F64) -> Bool {
  for points in polylines {
    for i, b in points {
      if gap(nearest_on_segment(points[max(i - 1, 0)], b, point), point) <= distance { return true }
    }
  }

  false
}

fn nearest_on_segment(a: Point, b: Point, point: Point) -> Point {
  (dx, dy) = (b.x - a.x, b.y - a.y)
  along = (point.x - a.x) * dx + (point.y - a.y) * dy
  if along <= 0.0 { return a }

  share = min(along / (dx * dx + dy * dy), 1.0)
  Point { x: a.x + share * dx, y: a.y + share * dy }
}
