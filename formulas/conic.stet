// Albers's equal-area conic projection, with north up.
//
// The textbook formulas divide by the cone constant, which is 0 if the standard parallels balance
// about the equator. These are rearranged so that such a cone smoothly becomes a cylinder.

import ../geometry/point { Point }
import ../geometry/vector { Vector, north_pole, south_pole }
import ./distortion { Distortion, along_axes }
import ./seam { longitude_on_map }

// Rounding can put the sine of a pole's latitude this far beyond 1.
const pole_slack = 1e-14

pub type Conic {
  // The share of a full turn that the flattened cone covers. It's negative if the tip is south.
  cone: F64,
  // The pole that the cone's tip is over.
  pole: Vector,
  // The square of `ring` at that pole.
  pole_ring_squared: F64,
  center: Vector,
}

// The scale is true along the parallels through `first` and `second`.
pub fn Conic.new(center: Vector, first: Vector, second: Vector) -> Conic {
  // These are the squares of `ring` at the two poles.
  north = depth(first, north_pole) * depth(second, north_pole)
  south = depth(first, south_pole) * depth(second, south_pole)

  // This is the mean of the parallels' sines, in a form that keeps its digits near opposite poles.
  cone = (south - north) / 4.0
  pole = if cone < 0.0 { south_pole } else { north_pole }
  Conic { cone, pole, pole_ring_squared: min(north, south), center }
}

pub fn Conic.forward(self, place: Vector) -> Point {
  ring = @ring(place)
  longitude = place.longitude()
  turn = @cone * longitude

  // The parallel crosses the middle meridian at `height`, and curls toward the tip from there.
  rise = @pole.z * (depth(@center, @pole) - depth(place, @pole))
  height = 2.0 * rise / (@ring(@center) + ring)
  curl = ring * longitude * sinc(turn / 2.0) * (turn / 2.0).sin()
  Point { x: ring * longitude * sinc(turn), y: height + curl }
}

// Returns none beyond the seam or a pole.
pub fn Conic.inverse(self, point: Point) -> Vector? {
  ring = @ring(@center)
  sine = @center.z + ring * point.y - @cone * point.squared_length() / 2.0
  if not (sine.abs() <= 1.0 + pole_slack) { return none }

  // A cone this flat is a cylinder to the last digit, and multiplying by it could underflow.
  radians = if @cone.abs() < 1e-100 {
    point.x / ring
  } else {
    (@cone * point.x).atan2(ring - @cone * point.y) / @cone
  }

  Vector.at(try longitude_on_map(radians), sine.clamp(-1.0, 1.0).asin().to_degrees())
}

pub fn Conic.distortion(self, place: Vector) -> Distortion {
  scale = @ring(place) / place.cos_latitude()

  // Rounding in the product mustn't make one conic seem truer in area than another.
  Distortion { ..along_axes(scale, 1.0 / scale), area_scale: 1.0 }
}

// The length on the map of one radian of a place's parallel.
fn Conic.ring(self, place: Vector) -> F64 {
  (@pole_ring_squared + 2.0 * @cone.abs() * depth(place, @pole)).sqrt()
}

// How far a place is below a pole, along the axis. Subtracting z from 1 would lose digits near it.
fn depth(place: Vector, pole: Vector) -> F64 {
  from_pole = place.minus(pole)
  from_pole.dot(from_pole) / 2.0
}

fn sinc(angle: F64) -> F64 {
  if angle == 0.0 { 1.0 } else { angle.sin() / angle }
}
