// Reads ratings as a caller would.

import projections { Goal, Kind, Position, Rating }

pub fn kinds(ratings: [Rating]) -> List<Kind> { ratings.map(rating => rating.projection.kind) }

pub fn centers(ratings: [Rating]) -> List<Position> {
  ratings.map(rating => rating.projection.center)
}

// All that a caller can read of each rating, including which map it's for.
pub fn described(ratings: [Rating]) -> List<Text> {
  ratings.map(rating => {
    map = rating.projection
    parallels = map.parallels.map(pair => "{pair}") else ""
    errors = rating.errors.map(each_error => "{each_error}") else ""
    name = "{map.kind} {map.center.longitude} {map.center.latitude} {parallels}"
    "{name} {rating.omitted} {rating.tears} {errors}"
  })
}

pub fn error_of(rating: Rating, goal: Goal) -> F64? {
  errors = try rating.errors
  match goal {
    :overall => errors.overall
    :area => errors.area
    :angle => errors.angle_degrees
  }
}

// The difference between two errors, to nine decimal places. This rounds by printing, so that it
// shares no arithmetic with the package.
pub fn difference(error: F64, other: F64) -> F64 {
  if not (error - other).is_finite() { return error - other }
  (error - other).to_fixed(9).to_float() else panic("it's a number")
}
