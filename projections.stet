// Map projections of a sphere.

pub module

import ./formulas/azimuthal { Orthographic, Stereographic }
import ./formulas/formula as formulas { Formula }
import ./formulas/mercator { Mercator }
import ./geometry/point as points
import ./geometry/position as positions { from_vector, to_vector }
import ./geometry/vector { Vector }

pub type Position = positions.Position
pub type PositionError = positions.PositionError
pub type Point = points.Point
pub type Obstacle = formulas.Obstacle
pub type InverseError = formulas.InverseError

// Projecting a visible position and inverting it gives one that's within this many degrees of it,
// along the globe. That's about a meter on the Earth.
pub const round_trip_tolerance = formulas.round_trip_tolerance

// A position that's within this many degrees of a singularity counts as being at it. That's 111
// meters on the Earth. Any closer, rounding would swamp the coordinates.
pub const singular_radius = formulas.singular_radius

pub type Kind = mercator | stereographic | orthographic

pub type SetupError = center_at_pole

pub SetupError is Shown {
  fn text(self) -> Text {
    match self {
      :center_at_pole => "this projection can't be centered on a pole, which is a singularity"
    }
  }
}

pub type Projection { pub readonly kind: Kind, pub readonly center: Position, formula: Formula }

// The center is drawn at (0, 0), with no distortion. Mercator keeps north up, and can't be
// centered on a pole.
pub fn Projection.new(kind: Kind, center: Position) -> Projection fails SetupError {
  middle = Vector.at(0.0, center.latitude)
  formula: Formula = match kind {
    :mercator => :mercator(Mercator(middle))
    :stereographic => :stereographic(Stereographic { center: middle })
    :orthographic => :orthographic(Orthographic { center: middle })
  }

  if formula.obstacle(middle) is not none { fail :center_at_pole }
  Projection { kind, center, formula }
}

// Says why a position has no coordinates, or returns none if it's visible.
pub fn Projection.obstacle(self, position: Position) -> Obstacle? {
  @formula.obstacle(@place_of(position))
}

// Returns where a position is drawn.
pub fn Projection.project(self, position: Position) -> Point fails Obstacle {
  claim fails == (@obstacle(position) is not none)

  place = @place_of(position)
  if @formula.obstacle(place) is some(obstacle) { fail obstacle }
  @formula.forward(place)
}

// Returns the position that's drawn at a point.
pub fn Projection.invert(self, point: Point) -> Position fails InverseError {
  from_vector(@formula.inverse(point), @center.longitude)
}

fn Projection.place_of(self, position: Position) -> Vector {
  to_vector(position, @center.longitude)
}
