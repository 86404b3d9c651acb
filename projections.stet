// Map projections of a sphere. A Projection draws positions, lines and areas, inverts points, and
// says how much it stretches each place. `rank` compares the projections for a set of places.

pub module

part favorite, filling, fitting, ranking, rating, tearing
part claims/filling, claims/ranking, claims/rating
part proofs/filling, proofs/ranking, proofs/rating

import math
import ./areas/area as areas { times_in }
import ./areas/closing { Closed, close_ring }
import ./areas/outline { Outline }
import ./areas/world_box { is_world_box }
import ./formulas/azimuthal { Orthographic, Stereographic }
import ./formulas/conic { Conic }
import ./formulas/distortion as distortions
import ./formulas/formula as formulas { Formula }
import ./formulas/mercator { Mercator }
import ./geometry/arc { Arc, are_opposite }
import ./geometry/point as points
import ./geometry/position as positions { degrees_east, from_vector, on_equator, to_vector }
import ./geometry/vector { Vector }
import ./lines/clip
import ./lines/edge { draw_edge }
import ./lines/line as lines { Pen, originals_in, skips_no_position }

pub type Position = positions.Position
pub type PositionError = positions.PositionError
pub type Point = points.Point
pub type Distortion = distortions.Distortion
pub type Obstacle = formulas.Obstacle
pub type InverseError = formulas.InverseError
pub type Line = lines.Line
pub type Vertex = lines.Vertex
pub type Source = lines.Source
pub type Omission = lines.Omission
pub type Boundary = clip.Boundary
pub type Area = areas.Area
pub type AreaVertex = areas.AreaVertex
pub type AreaSource = areas.AreaSource
pub type AreaOmission = areas.AreaOmission

// Projecting a visible position and inverting it gives one that's within this many degrees of it,
// along the globe. That's about a meter on the Earth.
pub const round_trip_tolerance = formulas.round_trip_tolerance

// A position that's within this many degrees of a singularity counts as being at it. That's 111
// meters on the Earth. Any closer, rounding would swamp the coordinates.
pub const singular_radius = formulas.singular_radius

// How far a drawn line may be from the true curve, in radii. The default is half a pixel on a globe
// that's 1,000 pixels across. The finest is 6 millimeters on the Earth, and any finer would be lost
// in rounding.
pub const default_tolerance = 1e-3
pub const finest_tolerance = 1e-9

// The conic is Albers's equal-area conic.
pub type Kind = mercator | conic | stereographic | orthographic

pub type SetupError = center_at_pole | bad_parallel(F64)

pub SetupError is Shown {
  fn text(self) -> Text {
    match self {
      :center_at_pole => "this projection can't be centered on a pole, which is a singularity"
      :bad_parallel(latitude) => "the standard parallel {latitude} isn't between the poles"
    }
  }
}

// The kind, the center and the parallels say which map it is.
pub type Projection {
  pub readonly kind: Kind,
  pub readonly center: Position,
  // A conic's two standard parallels, in degrees. The other kinds have none.
  pub readonly parallels: (F64, F64)?,
  formula: Formula,
}
  claim @kind == kind_of(@formula)
  claim (@parallels is not none) == (@kind == :conic)
  claim is_drawn_with(@formula, @center, @parallels)

// The center is drawn at (0, 0), with no distortion. Mercator and the conic keep north up, and
// can't be centered on a pole. Both of this conic's standard parallels are the center's.
pub fn Projection.new(kind: Kind, center: Position) -> Projection fails SetupError {
  claim if succeeds { result.kind == kind and identical(result.center, center) }
  claim if succeeds and kind == :conic {
    identical(result.parallels, some((center.latitude, center.latitude)))
  }

  middle = Vector.at(0.0, center.latitude)
  formula: Formula = match kind {
    :mercator => :mercator(Mercator(middle))
    :conic => :conic(Conic(middle, middle, middle))
    :stereographic => :stereographic(Stereographic { center: middle })
    :orthographic => :orthographic(Orthographic { center: middle })
  }

  parallels = if kind == :conic { some((center.latitude, center.latitude)) } else { none }
  centered(kind, center, parallels, formula)
}

// An equal-area conic with no distortion along two standard parallels, given in degrees.
pub fn Projection.conic(center: Position, first_parallel: F64, second_parallel: F64) -> Projection
    fails SetupError {
  claim if succeeds { result.kind == :conic and identical(result.center, center) }
  claim if succeeds {
    identical(result.parallels, some((first_parallel, second_parallel)))
  }

  claim (fails :bad_parallel(_))
    == not (first_parallel.abs() <= 89.999 and second_parallel.abs() <= 89.999)

  for latitude in [first_parallel, second_parallel] {
    if not (latitude.abs() <= 90.0 - singular_radius) { fail :bad_parallel(latitude) }
  }

  middle = Vector.at(0.0, center.latitude)
  conic = Conic(middle, Vector.at(0.0, first_parallel), Vector.at(0.0, second_parallel))
  centered(:conic, center, (first_parallel, second_parallel), :conic(conic))
}

// A conic that's made from another's center and parallels is that very map.
pub proof fn a_remade_conic_is_the_same(map: Projection) {
  claim if map.parallels is some((first, second)) {
    if Projection.conic(map.center, first, second) returns remade { identical(remade, map) }
  }
}

fn centered(kind: Kind, center: Position, parallels: (F64, F64)?, formula: Formula) -> Projection
    fails SetupError {
  proved require kind == kind_of(formula)
  proved require (parallels is not none) == (kind == :conic)
  proved require is_drawn_with(formula, center, parallels)

  projection = Projection { kind, center, parallels, formula }
  if projection.obstacle(center) is not none { fail :center_at_pole }
  projection
}

// Says why a position has no coordinates, or returns none if it's visible.
pub fn Projection.obstacle(self, position: Position) -> Obstacle? {
  // Only the orthographic has a hidden side, and it has no singularity.
  claim if result is some(reason) { (reason == :hidden_side) == (@kind == :orthographic) }

  @formula.obstacle(@place_of(position))
}

// Returns where a position is drawn.
pub fn Projection.project(self, position: Position) -> Point fails Obstacle {
  claim fails == (@obstacle(position) is not none)
  claim if @obstacle(position) is some(reason) { fails found and found == reason }

  place = @place_of(position)
  if @formula.obstacle(place) is some(obstacle) { fail obstacle }
  @formula.forward(place)
}

// Returns the position that's drawn at a point.
pub fn Projection.invert(self, point: Point) -> Position fails InverseError {
  claim if not (point.x.is_finite() and point.y.is_finite()) { fails :off_map }

  from_vector(@formula.inverse(point), @center)
}

// Returns how much the map stretches the neighborhood of a position.
pub fn Projection.distortion(self, position: Position) -> Distortion fails Obstacle {
  claim fails == (@obstacle(position) is not none)
  claim if @obstacle(position) is some(reason) { fails found and found == reason }

  place = @place_of(position)
  if @formula.obstacle(place) is some(obstacle) { fail obstacle }
  @formula.distortion(place)
}

// `opposite_ends` has the index of the edge's first position.
pub type LineError = opposite_ends(Int) | bad_tolerance(F64)

pub LineError is Shown {
  fn text(self) -> Text {
    match self {
      :opposite_ends(index) => "position {index} and the next are opposite, so add one between them"
      :bad_tolerance(value) => "the tolerance {value} isn't at least {finest_tolerance}"
    }
  }
}

// Projects a line whose edges are the shorter arcs of great circles. An edge whose ends have the
// same longitude follows that meridian, even from pole to pole. The line is cut into pieces at the
// horizon, the seam and any singularity, and gets vertices wherever a straight segment would be
// more than `tolerance` from its curve.
pub fn Projection.project_line(
  self,
  positions: [Position],
  tolerance: F64 = default_tolerance,
) -> Line fails LineError {
  // Every visible vertex survives, once and in order, and every other is listed with its reason.
  claim if succeeds {
    identical(originals_in(result.pieces), @visible_vertices(positions))
  }

  claim if succeeds { result.omitted == @omissions(positions) }
  claim if succeeds {
    every piece in result.pieces { piece.size > 0 }
  }

  // No piece jumps over an omitted vertex, to join the visible ones on either side of it.
  claim if succeeds {
    every piece in result.pieces { skips_no_position(piece) }
  }

  // Every edge is handed on to be drawn, with the tolerance that was asked for.
  claim if succeeds { draw_edge.calls.size == max(positions.size - 1, 0) }
  claim before draw_edge(_, _, _, used) { used == tolerance }

  // A line is refused only for its tolerance, or for an edge that could go any way.
  claim succeeds
    == (tolerance >= finest_tolerance and every i in 1..positions.size {
      positions[i - 1].longitude == positions[i].longitude
        or not are_opposite(@place_of(positions[i - 1]), @place_of(positions[i]))
    })

  // The failure says which of those it was, and names an edge that's at fault.
  claim (fails :bad_tolerance(_)) == not (tolerance >= 1e-9)
  claim if fails :opposite_ends(i) {
    0 <= i < positions.size - 1
      and positions[i].longitude != positions[i + 1].longitude
      and are_opposite(@place_of(positions[i]), @place_of(positions[i + 1]))
  }

  if not (tolerance >= finest_tolerance) { fail :bad_tolerance(tolerance) }

  var pen = Pen(), omitted = List<Omission>()
  for index, position in positions {
    invariant identical(pen.originals(), @visible_vertices(positions[..index]))
    invariant if pen.last_joined() is some(last) {
      index > 0 and last == index - 1 and @obstacle(positions[index - 1]) is none
    }

    place = @place_of(position)
    if index > 0 {
      previous = positions[index - 1]
      from = @place_of(previous)
      if previous.longitude != position.longitude and are_opposite(from, place) {
        fail :opposite_ends(index - 1)
      }

      arc = Arc { from, to: place, equator: @equator_between(previous, position) }
      draw_edge(edit pen, @formula, arc, tolerance)
    }

    if @formula.obstacle(place) is some(obstacle) {
      omitted.push(Omission { index, obstacle })
    } else {
      pen.draw_to(Vertex { point: @formula.forward(place), source: :original(index) })
    }
  }

  Line { pieces: pen.into_pieces(), omitted }
}

// Where an edge crosses the equator, if it follows a meridian from near one pole to near the other.
// Rounding sways the arc between such ends well before they count as opposite, so this takes in any
// that are within a degree of it.
fn Projection.equator_between(self, from: Position, to: Position) -> Vector? {
  if from.longitude != to.longitude or (from.latitude - to.latitude).abs() < 179.0 { return none }
  @place_of(on_equator(from))
}

fn Projection.place_of(self, position: Position) -> Vector { to_vector(position, @center) }

spec fn kind_of(formula: Formula) -> Kind {
  match formula {
    :mercator(_) => :mercator
    :conic(_) => :conic
    :stereographic(_) => :stereographic
    :orthographic(_) => :orthographic
  }
}

// The parallels that a conic shows are the ones that its formula was made from.
spec fn is_drawn_with(formula: Formula, center: Position, parallels: (F64, F64)?) -> Bool {
  (first, second) = parallels else return true
  conic = Conic(Vector.at(0.0, center.latitude), Vector.at(0.0, first), Vector.at(0.0, second))
  identical(formula, :conic(conic))
}

// Each visible position in order, with its index and the point that `project` gives it.
spec fn Projection.visible_vertices(self, positions: [Position]) -> [Vertex] {
  last = positions.last() else return []
  index = positions.size - 1
  before = @visible_vertices(positions[..index])
  point = @project(last) catch _ { return before }
  before + [Vertex { point, source: :original(index) }]
}

// Each of the other positions in order, with its index and its reason.
spec fn Projection.omissions(self, positions: [Position]) -> [Omission] {
  last = positions.last() else return []
  index = positions.size - 1
  before = @omissions(positions[..index])
  obstacle = @obstacle(last) else return before
  before + [Omission { index, obstacle }]
}
