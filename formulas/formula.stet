// One face for all the projections. It works on a globe that's turned so that the center is at
// longitude 0.

import ../geometry/point { Point }
import ../geometry/vector { Vector, north_pole, south_pole }
import ./azimuthal { Orthographic, Stereographic }
import ./conic { Conic }
import ./distortion { Distortion }
import ./mercator { Mercator }

// These are in degrees. The package's main module describes them.
pub const round_trip_tolerance = 1e-5
pub const singular_radius = 1e-3

// Why a place has no coordinates on a map.
pub type Obstacle = hidden_side | singularity

pub Obstacle is Shown {
  fn text(self) -> Text {
    match self {
      :hidden_side => "the place is on the hidden side of the globe"
      :singularity => "the place is at a singularity of the projection"
    }
  }
}

// Why a point of a map has no position on the globe.
pub type InverseError = off_map | singularity

pub InverseError is Shown {
  fn text(self) -> Text {
    match self {
      :off_map => "the point isn't on the map"
      :singularity => "the point is at a singularity of the projection"
    }
  }
}

pub type Formula =
  | mercator(Mercator)
  | conic(Conic)
  | stereographic(Stereographic)
  | orthographic(Orthographic)

// Returns none for a place that's visible.
pub fn Formula.obstacle(self, place: Vector) -> Obstacle? {
  if self is :orthographic(map) and map.hides(place) { return :hidden_side }
  if @distance_to_singularity(place) < singular_radius.to_radians() { return :singularity }
  none
}

pub fn Formula.shows(self, place: Vector) -> Bool { @obstacle(place) is none }

pub fn Formula.has_seam(self) -> Bool {
  match self {
    :mercator(_) | :conic(_) => true
    :stereographic(_) | :orthographic(_) => false
  }
}

// The singularity that's nearest to a place, if the projection has any.
pub fn Formula.nearest_singularity(self, place: Vector) -> Vector? {
  match self {
    :mercator(_) | :conic(_) => if place.z > 0.0 { north_pole } else { south_pole }
    :stereographic(map) => map.far_point()
    :orthographic(_) => none
  }
}

pub fn Formula.distance_to_singularity(self, place: Vector) -> F64 {
  singularity = @nearest_singularity(place) else return F64.infinity()
  place.distance_to(singularity)
}

// The place has to be visible, or within rounding of one that is.
pub fn Formula.forward(self, place: Vector) -> Point {
  match self {
    :mercator(map) => map.forward(place)
    :conic(map) => map.forward(place)
    :stereographic(map) => map.forward(place)
    :orthographic(map) => map.forward(place)
  }
}

// How far rounding can move a point that's far from the center. Only the stereographic stretches
// places enough for that to exceed the finest tolerance, though a narrow conic reaches as far out.
pub fn Formula.far_rounding(self, point: Point) -> F64 {
  match self {
    :stereographic(_) => 1e-14 * point.squared_length()
    :mercator(_) | :conic(_) | :orthographic(_) => 0.0
  }
}

pub fn Formula.inverse(self, point: Point) -> Vector fails InverseError {
  if not (point.x.is_finite() and point.y.is_finite()) { fail :off_map }

  found: Vector? = match self {
    :mercator(map) => map.inverse(point)
    :conic(map) => map.inverse(point)
    :stereographic(map) => map.inverse(point)
    :orthographic(map) => map.inverse(point)
  }

  place = found else fail :off_map

  // This radius is a little smaller, so that a place that's only just visible still comes back.
  radius = singular_radius - round_trip_tolerance
  if @distance_to_singularity(place) < radius.to_radians() { fail :singularity }
  place
}

// The place has to be visible.
pub fn Formula.distortion(self, place: Vector) -> Distortion {
  match self {
    :mercator(map) => map.distortion(place)
    :conic(map) => map.distortion(place)
    :stereographic(map) => map.distortion(place)
    :orthographic(map) => map.distortion(place)
  }
}
