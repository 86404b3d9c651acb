// Adds vertices to a span until straight segments follow its curve.
//
// The usual test, of the curve's middle alone, is fooled by an S, such as a route across Mercator's
// equator, and by a hook near a singularity. So the curve is first divided into stretches that are
// short enough to be near parabolas, and each of those has to lie along the segment.

import ../formulas/formula { Formula }
import ../geometry/point { Point }
import ../geometry/vector { Vector }
import ./line { Pen, Vertex }

// A stretch is near a parabola if its length is at most this share of the globe's radius, and of
// its distance from a singularity.
const gentle_share = 0.25

// The share of the tolerance that the parabolas may use. The rest covers their own error.
const usable_share = 0.9

// A place, and where it's drawn.
pub data Sample { place: Vector, point: Point }

pub fn Sample.new(formula: Formula, place: Vector) -> Sample {
  Sample { place, point: formula.forward(place) }
}

// Draws the vertices that are needed between two samples, which have no boundary between them.
// `middle` is halfway along the arc.
pub fn draw_bends(
  edit pen: Pen,
  formula: Formula,
  start: Sample,
  middle: Sample,
  end: Sample,
  tolerance: F64,
) {
  claim identical(pen.originals(), (old pen).originals())
  claim pen.last_joined() == (old pen).last_joined()

  segment = Segment { start: start.point, end: end.point, tolerance }
  if segment.follows(formula, start, middle) and segment.follows(formula, middle, end) { return }

  // allow(may-not-terminate): each call halves the arc, and a short enough one is within the tolerance.
  draw_bends(edit pen, formula, start, halfway(formula, start, middle), middle, tolerance)
  pen.draw_to(Vertex { point: middle.point, source: :bend })
  draw_bends(edit pen, formula, middle, halfway(formula, middle, end), end, tolerance)
}

fn halfway(formula: Formula, from: Sample, to: Sample) -> Sample {
  Sample(formula, from.place.halfway_to(to.place))
}

data Segment { start: Point, end: Point, tolerance: F64 }

// Whether the curve between two samples stays near the segment.
fn Segment.follows(self, formula: Formula, from: Sample, to: Sample) -> Bool {
  middle = halfway(formula, from, to)
  room = min(formula.distance_to_singularity(middle.place), 1.0)
  if from.place.distance_to(to.place) > gentle_share * room {
    // allow(may-not-terminate): each call halves the arc, and a visible place always has some room.
    return @follows(formula, from, middle) and @follows(formula, middle, to)
  }

  // A very narrow conic magnifies the parabola's error enough to hide the tip of a hairpin.
  if turning_place(formula, from.place, to.place) is some(tip) {
    if not @is_near(formula, formula.forward(tip)) { return false }
  }

  // A parabola lies inside the triangle of its two ends and the corner where their tangents meet.
  corner = Point {
    x: 2.0 * middle.point.x - (from.point.x + to.point.x) / 2.0,
    y: 2.0 * middle.point.y - (from.point.y + to.point.y) / 2.0,
  }

  @is_near(formula, from.point) and @is_near(formula, corner) and @is_near(formula, to.point)
}

// Where a short arc stops nearing a singularity and turns away, if that's between its ends. It's
// mixed from the ends, so that rounding can't put it off the arc or across the seam.
fn turning_place(formula: Formula, from: Vector, to: Vector) -> Vector? {
  singularity = try formula.nearest_singularity(from)
  from_weight = singularity.dot(from) - from.dot(to) * singularity.dot(to)
  to_weight = singularity.dot(to) - from.dot(to) * singularity.dot(from)
  if from_weight <= 0.0 or to_weight <= 0.0 { return none }

  share = to_weight / (from_weight + to_weight)
  from.times(1.0 - share).plus(to.times(share)).unit()
}

fn Segment.is_near(self, formula: Formula, point: Point) -> Bool {
  // Adding vertices can't get below the rounding, and trying would never end.
  allowed = max(usable_share * @tolerance, formula.far_rounding(point))
  point.distance_to_segment(@start, @end) <= allowed
}
