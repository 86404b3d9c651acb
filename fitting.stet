// Chooses a center, and standard parallels, that suit a set of places.

part of projections

// There's nothing to fit a projection to.
pub data NoPlaces {}

pub NoPlaces is Shown {
  fn text(self) -> Text { "at least one place is needed" }
}

// A projection that's centered on the places. Mercator takes the latitude with the lowest overall
// error. Otherwise this follows a mapmaker's rules of thumb, and doesn't seek the least distortion.
pub fn Projection.fitted(kind: Kind, places: [Position]) -> Projection fails NoPlaces {
  claim fails == places.is_empty()
  claim if succeeds { result.kind == kind }

  if places.is_empty() { fail NoPlaces {} }

  middle = center_of_mass(places)
  match kind {
    :mercator => {
      rough = Projection(kind, on_mean_parallel(middle, places))
      Projection(kind, on_best_parallel(rough, places))
    }
    :conic => {
      (south, north) = standard_parallels(places)
      Projection.conic(on_mean_parallel(middle, places), south, north)
    }
    :stereographic | :orthographic => Projection(kind, middle)
  } catch _ {
    panic("a fitted center and its parallels are clear of the poles")
  }
}

// Averaging vectors, unlike longitudes, also works across the date line.
fn center_of_mass(places: [Position]) -> Position {
  var sum = Vector { x: 0.0, y: 0.0, z: 0.0 }
  for place in places { sum = sum.plus(to_vector(place)) }

  // Places that balance each other have no middle, and only rounding would choose one.
  if sum.length() < 1e-12 * F64(places.size) { places[0] } else { from_vector(sum) }
}

// Mercator and the conic distort by latitude alone. So for a ring of places around a pole, they
// belong on the ring, though its center of mass is the pole.
fn on_mean_parallel(middle: Position, places: [Position]) -> Position {
  mean = math.sum_of(places, place => place.latitude) / F64(places.size)
  Position(middle.longitude, clear_of_poles(mean))
}

// Moves a Mercator's center along its meridian, and on its own side of the equator, to where the
// places that it shows have the lowest overall error. The logarithm of a place's scale is its swell
// less the center's, so the sum of their squares is least if the center has the mean swell.
fn on_best_parallel(mercator: Projection, places: [Position]) -> Position {
  shown = places.filter(place => mercator.obstacle(place) is none)
  if shown.is_empty() { return mercator.center }

  mean = math.sum_of(shown, place => swell_at(place.latitude)) / F64(shown.size)
  north = clear_of_poles(latitude_with(mean))
  is_south = mercator.center.latitude < 0.0 and north > 0.0
  Position(mercator.center.longitude, if is_south { -north } else { north })
}

// The logarithm of 1 / cos(latitude), in a form that keeps its digits near the equator.
fn swell_at(latitude: F64) -> F64 { latitude.to_radians().tan().powi(2).log1p() / 2.0 }

// Undoes `swell_at`, in the north.
fn latitude_with(swell: F64) -> F64 { (2.0 * swell).expm1().sqrt().atan().to_degrees() }

// The one-sixth rule puts each parallel that far in from an end of the range of latitudes.
fn standard_parallels(places: [Position]) -> (F64, F64) {
  var south = places[0].latitude, north = places[0].latitude
  for place in places {
    south = min(south, place.latitude)
    north = max(north, place.latitude)
  }

  inset = (north - south) / 6.0
  (clear_of_poles(south + inset), clear_of_poles(north - inset))
}

// Places at a pole still get a Mercator and a conic, whose ratings say that they're omitted.
fn clear_of_poles(latitude: F64) -> F64 {
  limit = 90.0 - 2.0 * singular_radius
  latitude.clamp(-limit, limit)
}
