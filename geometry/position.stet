// Places on the globe, as a caller gives them.

import ./vector { Vector }

// A longitude and a latitude in degrees. East and north are positive.
pub type Position { pub readonly longitude: F64, pub readonly latitude: F64 }
  where -180.0 <= longitude <= 180.0 and -90.0 <= latitude <= 90.0

pub Position is Equal

pub type PositionError = bad_longitude(F64) | bad_latitude(F64)

pub PositionError is Shown {
  fn text(self) -> Text {
    match self {
      :bad_longitude(value) => "the longitude {value} isn't a finite number"
      :bad_latitude(value) => "the latitude {value} isn't between -90 and 90"
    }
  }
}

// The longitude comes first, as x does. One beyond 180 or -180 is wrapped, so 350 becomes -10.
pub fn Position.new(longitude: F64, latitude: F64) -> Position fails PositionError {
  claim succeeds == (longitude.is_finite() and -90.0 <= latitude <= 90.0)
  claim if succeeds { result.latitude == latitude }
  claim if succeeds and -180.0 <= longitude <= 180.0 { result.longitude == longitude }

  if not longitude.is_finite() { fail :bad_longitude(longitude) }
  if not (-90.0 <= latitude <= 90.0) { fail :bad_latitude(latitude) }

  Position { longitude: wrap_longitude(longitude), latitude }
}

// The angle between two places along the globe, from 0 to 180 degrees.
pub fn Position.degrees_to(self, other: Position) -> F64 {
  to_vector(self, 0.0).angle_to(to_vector(other, 0.0)).to_degrees()
}

// Where a position's meridian crosses the equator.
pub fn on_equator(position: Position) -> Position { Position { ..position, latitude: 0.0 } }

// The position on a globe that's turned so that `meridian` is at longitude 0.
pub fn to_vector(position: Position, meridian: F64) -> Vector {
  Vector.at(wrap_longitude(position.longitude - meridian), position.latitude)
}

// Undoes `to_vector`. The vector needn't have length 1.
pub fn from_vector(vector: Vector, meridian: F64) -> Position {
  Position.new(vector.longitude().to_degrees() + meridian, vector.latitude().to_degrees()) catch _ {
    panic("a vector has no NaN in it, so its angles are in range")
  }
}

// This leaves both 180 and -180 alone, since they're opposite edges of a map.
fn wrap_longitude(longitude: F64) -> F64 {
  if -180.0 <= longitude <= 180.0 { return longitude }

  east = longitude.floor_mod(360.0)
  if east > 180.0 { east - 360.0 } else { east }
}
