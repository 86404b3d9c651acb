// Mercator's projection, with north up.

import ../geometry/point { Point }
import ../geometry/vector { Vector }
import ./distortion { Distortion, along_axes }
import ./seam { longitude_on_map }

// `radius` is the cylinder's, and `center_height` is how far up a unit cylinder the center is.
pub type Mercator { radius: F64, center_height: F64 }

// The cylinder cuts the globe at the center, so the scale is true there.
pub fn Mercator.new(center: Vector) -> Mercator {
  Mercator { radius: center.cos_latitude(), center_height: height(center) }
}

pub fn Mercator.forward(self, place: Vector) -> Point {
  Point { x: @radius * place.longitude(), y: @radius * (height(place) - @center_height) }
}

// Returns none beyond the seam.
pub fn Mercator.inverse(self, point: Point) -> Vector? {
  longitude = try longitude_on_map(point.x / @radius)
  latitude = (point.y / @radius + @center_height).sinh().atan()
  Vector.at(longitude, latitude.to_degrees())
}

pub fn Mercator.distortion(self, place: Vector) -> Distortion {
  scale = @radius / place.cos_latitude()
  along_axes(scale, scale)
}

fn height(place: Vector) -> F64 { (place.z / place.cos_latitude()).asinh() }
