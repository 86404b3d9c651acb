// Helpers for the other tests: awkward places, and plain spherical geometry that shares no code
// with the package.

import math { pi }
import projections { Kind, Point, Position, Projection }
import random

// The angles at which formulas have special cases.
const special_longitudes = [0.0, 90.0, -90.0, 180.0, -180.0, 30.0, -150.0, 10.1, -169.9]
const special_latitudes = [0.0, 90.0, -90.0, 89.999, -89.999, 45.0, -45.0, 80.0, -80.0]

pub fn between(edit rng: random.Rng, low: F64, high: F64) -> F64 {
  low + rng.float() * (high - low)
}

// A small number of either sign, whose order of magnitude is anything from 1e-14 to 1.
fn nudge(edit rng: random.Rng) -> F64 {
  between(edit rng, -1.0, 1.0) * 10.0.pow(between(edit rng, -14.0, 0.0))
}

// An angle from -limit to limit, which is often special or nearly so.
fn any_angle(edit rng: random.Rng, special: [F64], limit: F64) -> F64 {
  chosen = special[rng.below(special.size)]
  match rng.below(4) {
    0 => chosen
    1 => (chosen + nudge(edit rng)).clamp(-limit, limit)
    else => between(edit rng, -limit, limit)
  }
}

pub fn any_position(edit rng: random.Rng) -> Position {
  longitude = any_angle(edit rng, special_longitudes, 180.0)
  Position(longitude, any_angle(edit rng, special_latitudes, 90.0))
}

// A position that's often on or near the horizon, the seam or the far point of a map.
pub fn awkward_position(edit rng: random.Rng, center: Position) -> Position {
  offset = if rng.below(3) == 0 { 0.0 } else { nudge(edit rng) }
  bearing = between(edit rng, 0.0, 360.0)
  match rng.below(8) {
    0 => travel(center, bearing, 90.0 + offset)
    1 => travel(center, bearing, 180.0 + offset)
    2 => travel(center, bearing, 179.999 + offset)
    3 => Position(center.longitude + 180.0 + offset, any_position(edit rng).latitude)
    else => any_position(edit rng)
  }
}

pub fn any_projection(edit rng: random.Rng, kind: Kind) -> Projection {
  loop {
    center = any_position(edit rng)
    if kind == :conic and rng.below(2) == 0 {
      (first, second) = (any_position(edit rng).latitude, any_position(edit rng).latitude)
      return Projection.conic(center, first, second) catch _ { continue }
    }

    return Projection(kind, center) catch _ { continue }
  }
}

// Half of these conics have parallels near opposite poles, which makes a map very tall and narrow.
pub fn any_stretched_projection(edit rng: random.Rng, kind: Kind) -> Projection {
  map = any_projection(edit rng, kind)
  if kind != :conic or rng.below(2) == 0 { return map }

  south = 10.0.pow(between(edit rng, -2.99, -1.0)) - 90.0
  north = 90.0 - 10.0.pow(between(edit rng, -2.99, -1.0))
  Projection.conic(map.center, south, north)
}

pub type Xyz = [F64; 3]

pub fn xyz(position: Position) -> Xyz {
  (lambda, phi) = (position.longitude.to_radians(), position.latitude.to_radians())
  [phi.cos() * lambda.cos(), phi.cos() * lambda.sin(), phi.sin()]
}

pub fn position_at(v: Xyz) -> Position {
  Position(v[1].atan2(v[0]) / pi * 180.0, v[2].atan2(v[0].hypot(v[1])) / pi * 180.0)
}

pub fn mix(a: Xyz, a_weight: F64, b: Xyz, b_weight: F64) -> Xyz {
  [
    a[0] * a_weight + b[0] * b_weight,
    a[1] * a_weight + b[1] * b_weight,
    a[2] * a_weight + b[2] * b_weight,
  ]
}

// Where a great circle leads, given its bearing and its length in degrees.
pub fn travel(start: Position, bearing: F64, degrees: F64) -> Position {
  (lambda, phi) = (start.longitude.to_radians(), start.latitude.to_radians())
  east = [-lambda.sin(), lambda.cos(), 0.0]
  north = [-phi.sin() * lambda.cos(), -phi.sin() * lambda.sin(), phi.cos()]
  heading = mix(north, bearing.to_radians().cos(), east, bearing.to_radians().sin())
  position_at(mix(xyz(start), degrees.to_radians().cos(), heading, degrees.to_radians().sin()))
}

// Vincenty's formula for the sphere.
pub fn degrees_between(a: Position, b: Position) -> F64 {
  (phi_a, phi_b) = (a.latitude.to_radians(), b.latitude.to_radians())
  turn = (b.longitude - a.longitude).to_radians()
  north = phi_a.cos() * phi_b.sin() - phi_a.sin() * phi_b.cos() * turn.cos()
  up = phi_a.sin() * phi_b.sin() + phi_a.cos() * phi_b.cos() * turn.cos()
  (phi_b.cos() * turn.sin()).hypot(north).atan2(up).to_degrees()
}

pub fn gap(a: Point, b: Point) -> F64 { (a.x - b.x).hypot(a.y - b.y) }
