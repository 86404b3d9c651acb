// Places on the unit sphere as vectors, which have no special cases at the poles or the date line.

// The x axis points to longitude 0 on the equator, y to longitude 90, and z to the north pole.
pub data Vector { x: F64, y: F64, z: F64 }

pub const north_pole = Vector { x: 0.0, y: 0.0, z: 1.0 }
pub const south_pole = Vector { x: 0.0, y: 0.0, z: -1.0 }

// Both angles are in degrees, and the longitude is from -180 to 180. The sign of y is always the
// longitude's. At 180 and -180 y is a signed zero, which says which side of the seam a place is on.
pub fn Vector.at(longitude: F64, latitude: F64) -> Vector {
  ring = latitude.to_radians().cos()
  sine = if longitude.abs() == 180.0 {
    0.0.copysign(longitude)
  } else {
    longitude.to_radians().sin()
  }

  Vector { x: ring * longitude.to_radians().cos(), y: ring * sine, z: latitude.to_radians().sin() }
}

// In radians, from -pi to pi.
pub fn Vector.longitude(self) -> F64 { @y.atan2(@x) }

// In radians. An arcsine of z would lose half of its digits near a pole.
pub fn Vector.latitude(self) -> F64 { @z.atan2(@cos_latitude()) }

pub fn Vector.cos_latitude(self) -> F64 { (@x * @x + @y * @y).sqrt() }

pub fn Vector.plus(self, other: Vector) -> Vector {
  Vector { x: @x + other.x, y: @y + other.y, z: @z + other.z }
}

pub fn Vector.minus(self, other: Vector) -> Vector { @plus(other.times(-1.0)) }

pub fn Vector.times(self, factor: F64) -> Vector {
  Vector { x: @x * factor, y: @y * factor, z: @z * factor }
}

pub fn Vector.dot(self, other: Vector) -> F64 { @x * other.x + @y * other.y + @z * other.z }

pub fn Vector.cross(self, other: Vector) -> Vector {
  Vector {
    x: @y * other.z - @z * other.y,
    y: @z * other.x - @x * other.z,
    z: @x * other.y - @y * other.x,
  }
}

pub fn Vector.length(self) -> F64 { @dot(self).sqrt() }

// The vector mustn't be zero.
pub fn Vector.unit(self) -> Vector { @times(1.0 / @length()) }

// This is `unit` for a vector that may be zero.
pub fn Vector.direction(self) -> Vector? {
  if @length() > 0.0 { @unit() } else { none }
}

// The middle of the shorter arc between two places, which mustn't be opposite.
pub fn Vector.halfway_to(self, other: Vector) -> Vector { @plus(other).unit() }

// Moves a place that's on the equator along its meridian, to a latitude in radians.
pub fn Vector.raised_to(self, latitude: F64) -> Vector {
  Vector { ..@times(latitude.cos()), z: latitude.sin() }
}

// The length of the straight line through the globe. For places that are close together, it's the
// angle between them in radians.
pub fn Vector.distance_to(self, other: Vector) -> F64 { @minus(other).length() }

// The angle between two unit vectors, in radians. It's accurate even near 0 and pi.
pub fn Vector.angle_to(self, other: Vector) -> F64 {
  2.0 * @distance_to(other).atan2(@plus(other).length())
}
