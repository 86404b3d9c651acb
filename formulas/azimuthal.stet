// The stereographic and orthographic projections, which both work on the plane that touches the
// globe at the center. The center is always a vector at longitude 0.

import ../geometry/point { Point }
import ../geometry/vector { Vector }
import ./distortion { Distortion, along_axes }

// Rounding can put a place that's on the horizon this far beyond it, in radii.
const horizon_slack = 1e-14

// A place as it's seen from above the center. `up` is 1 there, and 0 on the horizon.
data View { east: F64, north: F64, up: F64 }

fn view_of(place: Vector, center: Vector) -> View {
  View { east: place.y, north: place.z * center.x - place.x * center.z, up: place.dot(center) }
}

fn View.place(self, center: Vector) -> Vector {
  Vector { x: @up * center.x - @north * center.z, y: @east, z: @up * center.z + @north * center.x }
}

pub data Stereographic { center: Vector }

pub fn Stereographic.far_point(self) -> Vector { @center.times(-1.0) }

pub fn Stereographic.forward(self, place: Vector) -> Point {
  view = view_of(place, @center)
  scale = @scale(place)
  Point { x: view.east * scale, y: view.north * scale }
}

pub fn Stereographic.inverse(self, point: Point) -> Vector {
  shrink = 4.0 / (4.0 + point.squared_length())
  View { east: point.x * shrink, north: point.y * shrink, up: 2.0 * shrink - 1.0 }.place(@center)
}

pub fn Stereographic.distortion(self, place: Vector) -> Distortion {
  scale = @scale(place)
  along_axes(scale, scale)
}

// This is the textbook's 2 / (1 + up), in a form that keeps its digits near the far point.
fn Stereographic.scale(self, place: Vector) -> F64 {
  from_far_point = place.plus(@center)
  4.0 / from_far_point.dot(from_far_point)
}

pub data Orthographic { center: Vector }

// The horizon itself isn't hidden.
pub fn Orthographic.hides(self, place: Vector) -> Bool { place.dot(@center) < -horizon_slack }

pub fn Orthographic.forward(self, place: Vector) -> Point {
  view = view_of(place, @center)
  Point { x: view.east, y: view.north }
}

// Returns none outside the disk.
pub fn Orthographic.inverse(self, point: Point) -> Vector? {
  up_squared = 1.0 - point.squared_length()
  if up_squared < -horizon_slack { return none }

  View { east: point.x, north: point.y, up: max(up_squared, 0.0).sqrt() }.place(@center)
}

pub fn Orthographic.distortion(self, place: Vector) -> Distortion {
  up = place.dot(@center)
  along_axes(1.0, if up > horizon_slack { up } else { 0.0 })
}
