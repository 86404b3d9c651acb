// Places on the globe, as a caller gives them.

import ./vector { Vector }

// A longitude and a latitude in degrees. East and north are positive.
pub type Position {
  pub readonly longitude: F64,
  pub readonly latitude: F64,
  // The longitude before it was wrapped. It only says which edge of a map gets a place on the seam.
  given_longitude: F64,
} where -180.0 <= longitude <= 180.0 and -90.0 <= latitude <= 90.0

// Two positions are equal if they read back the same.
pub Position is Equal {
  fn equals(self, other: Position) -> Bool {
    @longitude == other.longitude and @latitude == other.latitude
  }
}

const origin = Position { longitude: 0.0, latitude: 0.0, given_longitude: 0.0 }

pub type PositionError = bad_longitude(F64) | bad_latitude(F64)

pub PositionError is Shown {
  fn text(self) -> Text {
    match self {
      :bad_longitude(value) => "the longitude {value} isn't a finite number"
      :bad_latitude(value) => "the latitude {value} isn't between -90 and 90"
    }
  }
}

// The longitude comes first, as x does. One beyond 180 or -180 is wrapped, so 350 becomes -10.
pub fn Position.new(longitude: F64, latitude: F64) -> Position fails PositionError {
  claim succeeds == (longitude.is_finite() and -90.0 <= latitude <= 90.0)
  claim if succeeds { result.latitude == latitude }
  claim if succeeds and -180.0 <= longitude <= 180.0 { result.longitude == longitude }

  if not longitude.is_finite() { fail :bad_longitude(longitude) }
  if not (-90.0 <= latitude <= 90.0) { fail :bad_latitude(latitude) }

  Position { longitude: wrap_longitude(longitude), latitude, given_longitude: longitude }
}

// The angle between two places along the globe, from 0 to 180 degrees.
pub fn Position.degrees_to(self, other: Position) -> F64 {
  to_vector(self).angle_to(to_vector(other)).to_degrees()
}

// Where a position's meridian crosses the equator.
pub fn on_equator(position: Position) -> Position { Position { ..position, latitude: 0.0 } }

// How far a position is east of a center, from -180 on a map's west edge to 180 on its east.
pub fn degrees_east(position: Position, center: Position) -> F64 {
  claim -180.0 <= result <= 180.0

  degrees = wrap_longitude(position.longitude - center.longitude)
  if degrees.abs() != 180.0 { return degrees }
  if position.given_longitude > center.given_longitude { 180.0 } else { -180.0 }
}

// The position on a globe that's turned so that `center` is at longitude 0.
pub fn to_vector(position: Position, center: Position = origin) -> Vector {
  Vector.at(degrees_east(position, center), position.latitude)
}

// Undoes `to_vector`. The vector needn't have length 1.
pub fn from_vector(vector: Vector, center: Position = origin) -> Position {
  degrees = vector.longitude().to_degrees()
  position = Position.new(degrees + center.longitude, vector.latitude().to_degrees()) catch _ {
    panic("a vector has no NaN in it, so its angles are in range")
  }

  // It counts as given just as it reads, unless it's on the seam and has to keep to its edge.
  is_on_seam = degrees_east(position, center).abs() == 180.0
  given_longitude = if is_on_seam { center.given_longitude + degrees } else { position.longitude }
  Position { ..position, given_longitude }
}

// This leaves both 180 and -180 alone, since they're opposite edges of a map.
fn wrap_longitude(longitude: F64) -> F64 {
  if -180.0 <= longitude <= 180.0 { return longitude }

  east = longitude.floor_mod(360.0)
  if east > 180.0 { east - 360.0 } else { east }
}
