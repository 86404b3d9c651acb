// The edge of a map, which is the horizon, the seam, and wherever lines are cut at a singularity.
//
// It has four sides, and a mark from 0 to 4 says how far around them a point is, counterclockwise.
// A map with a seam starts at its southwest corner. A round one starts due east of its center, and
// its sides are quarters of the circle.

import math { pi }
import ../formulas/formula { Formula, singular_radius }
import ../geometry/point { Point }
import ../geometry/vector { Vector }
import ./area { AreaVertex }

// The length of the whole edge, in marks.
pub const lap = 4.0

// Where a map with a seam ends, in degrees.
const last_latitude = 90.0 - singular_radius

// The share of the tolerance that the steps may use. The rest covers rounding.
const usable_share = 0.9

// Each side is drawn in so many equal steps. Every ring takes its vertices from those, so the steps
// that two rings share cancel exactly.
pub type Outline { pub readonly formula: Formula, steps: List<Int> }

pub fn Outline.new(formula: Formula, tolerance: F64) -> Outline {
  Outline { formula, steps: List.filled_by(4, side => steps_along(formula, side, tolerance)) }
}

// A side is straight or an arc of a circle, so its first step strays as far as any other.
fn steps_along(formula: Formula, side: Int, tolerance: F64) -> Int {
  start = point_at(formula, side, 0.0)
  allowed = usable_share * max(tolerance, formula.far_rounding(start))
  var steps = 1

  // allow(may-not-terminate): each pass halves the step, and a short enough one is within the tolerance.
  loop {
    (middle, end) =
      (point_at(formula, side, 0.5 / F64(steps)), point_at(formula, side, 1.0 / F64(steps)))
    if middle.distance_to_segment(start, end) <= allowed { return steps }
    steps *= 2
  }
}

// The point that's a share of the way along a side.
fn point_at(formula: Formula, side: Int, share: F64) -> Point {
  radius = match formula {
    :mercator(_) | :conic(_) => return formula.forward(place_at(side, share))
    :stereographic(_) => 2.0 / (singular_radius.to_radians() / 2.0).tan()
    :orthographic(_) => 1.0
  }

  angle = (F64(side) + share) * pi / 2.0
  Point { x: radius * angle.cos(), y: radius * angle.sin() }
}

// The sides of a map with a seam are its south, east, north and west.
fn place_at(side: Int, share: F64) -> Vector {
  along = 2.0 * share - 1.0
  match side {
    0 => Vector.at(180.0 * along, -last_latitude)
    1 => Vector.at(180.0, last_latitude * along)
    2 => Vector.at(-180.0 * along, last_latitude)
    else => Vector.at(-180.0, -last_latitude * along)
  }
}

// The mark of a point that's on the edge.
pub fn Outline.mark_of(self, point: Point) -> F64 {
  if not @formula.has_seam() { return (point.y.atan2(point.x) * 2.0 / pi).floor_mod(lap) }

  place = @formula.inverse(point) catch _ { panic("a map's edge can be inverted") }
  east = (1.0 + place.longitude() / pi) / 2.0
  north = (1.0 + place.latitude().to_degrees() / last_latitude) / 2.0
  at_pole = if north < 0.5 { (0, east) } else { (2, 1.0 - east) }
  at_seam = if east > 0.5 { (1, north) } else { (3, 1.0 - north) }

  // Nearness is judged on the map, since a conic squeezes the places beside a pole together.
  to_pole = point.distance_to(point_at(@formula, at_pole.0, at_pole.1))
  to_seam = point.distance_to(point_at(@formula, at_seam.0, at_seam.1))
  (side, share) = if to_pole <= to_seam { at_pole } else { at_seam }
  F64(side) + share
}

// The whole edge, as a ring.
pub fn Outline.whole(self) -> List<AreaVertex> {
  claim result.size > 0 and every vertex in result { vertex.source == :map_edge }

  [@vertex(0, 0)] + @between(0.0, lap)
}

// The vertices on the way from one mark to another, in either direction, without those two. A mark
// that's over 4 is on the second lap.
pub fn Outline.between(self, from: F64, to: F64) -> List<AreaVertex> {
  claim every vertex in result { vertex.source == :map_edge }

  (low, high) = (min(from, to), max(from, to))
  var vertices = List<AreaVertex>()
  for start in floor_of(low)..=floor_of(high) {
    side = start.floor_mod(4)
    steps = @steps[side]
    first = floor_of((low - F64(start)) * F64(steps)) + 1
    end = -floor_of((F64(start) - high) * F64(steps))
    for step in max(first, 0)..min(end, steps) { vertices.push(@vertex(side, step)) }
  }

  if to < from { vertices.reverse() }
  vertices
}

fn Outline.vertex(self, side: Int, step: Int) -> AreaVertex {
  AreaVertex { point: point_at(@formula, side, F64(step) / F64(@steps[side])), source: :map_edge }
}

fn floor_of(number: F64) -> Int { number.floor().to_int() else panic("a mark is finite") }
