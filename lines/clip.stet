// Finds the parts of an edge that a map can draw without a break.

import ../formulas/formula { Formula }
import ../geometry/arc { Arc }
import ../geometry/vector { Vector }

// Halving an arc this often leaves less of it than a float can tell apart.
const halvings = 60

// The most that rounding moves a place that's been worked out from others, in radii.
const rounding = 1e-15

// What a line was cut at.
pub type Boundary = horizon | seam | singularity

// An end of a span. If it isn't a cut, it's one of the edge's own ends.
pub data SpanEnd { place: Vector, cut: Boundary? = none }

// `middle` is halfway between the ends. It's only given where they may be too nearly opposite to
// work it out from.
pub data Span { start: SpanEnd, end: SpanEnd, middle: Vector? = none }

// Returns the spans in their order along an edge.
pub fn spans_of(formula: Formula, arc: Arc) -> List<Span> {
  claim if formula.shows(arc.from) and not formula.shows(arc.to) {
    result.last() is some(span) and span.end.cut is not none
  }

  // A meridian's ends may be opposite, so each half is clipped as an edge of its own.
  equator = arc.equator else return spans_between(formula, arc.from, arc.to)
  before = spans_between(formula, arc.from, equator)
  after = spans_between(formula, equator, arc.to)
  if not formula.shows(equator) { return before + after }

  // The equator isn't one of the line's vertices, so the two spans that meet there become one.
  (start, end) = (before[before.size - 1].start, after[0].end)
  middle = equator.raised_to((start.place.latitude() + end.place.latitude()) / 2.0)
  before[..before.size - 1] + [Span { start, end, middle }] + after[1..]
}

// The two places mustn't be opposite.
fn spans_between(formula: Formula, from: Vector, to: Vector) -> List<Span> {
  claim if formula.shows(from) and not formula.shows(to) {
    result.last() is some(span) and span.end.cut is not none
  }

  visible = visible_spans(formula, from, to)
  if formula.has_seam() { visible.flat_map(span => split_at_seam(span)) } else { visible }
}

// What a map can't show is one circular cap, or two opposite ones. An edge is less than half of a
// great circle, so if either of its ends is visible, it has at most one hidden stretch.
fn visible_spans(formula: Formula, from: Vector, to: Vector) -> List<Span> {
  (start, end) = (SpanEnd { place: from }, SpanEnd { place: to })
  match (formula.shows(from), formula.shows(to)) {
    (true, false) => [Span { start, end: cut_between(formula, from, to) }]
    (false, true) => [Span { start: cut_between(formula, to, from), end }]
    (true, true) => {
      hidden = hidden_between(formula, from, to) else return [Span { start, end }]
      [
        Span { start, end: cut_between(formula, from, hidden) },
        Span { start: cut_between(formula, to, hidden), end },
      ]
    }
    (false, false) => {
      // An edge from one pole's cap to the other's is visible in between.
      middle = from.halfway_to(to)
      if not formula.shows(middle) { return [] }
      [Span { start: cut_between(formula, middle, from), end: cut_between(formula, middle, to) }]
    }
  }
}

// Returns a hidden place on an edge whose ends are visible, if it runs over a singularity.
fn hidden_between(formula: Formula, from: Vector, to: Vector) -> Vector? {
  // Of two opposite singularities, an edge can only pass the one that's nearer to its middle.
  middle = from.halfway_to(to)
  singularity = try formula.nearest_singularity(middle)

  // Taking the difference first keeps the digits of a short edge.
  normal = try from.cross(to.minus(from)).direction()
  closest = try singularity.minus(normal.times(singularity.dot(normal))).direction()
  is_on_edge = closest.distance_to(middle) < from.distance_to(middle)
  if is_on_edge and not formula.shows(closest) { closest } else { none }
}

// Finds the last visible place on the way to a hidden one. It searches with the same test that
// single positions get, so that the two can't disagree.
fn cut_between(formula: Formula, visible: Vector, hidden: Vector) -> SpanEnd {
  var inside = visible, outside = hidden
  for _ in 0..halvings {
    middle = inside.halfway_to(outside)
    if formula.shows(middle) { inside = middle } else { outside = middle }
  }

  // Rounding mustn't move a line that runs along the seam off it, or to the map's other edge.
  if inside.y.abs() < rounding { inside.y = 0.0.copysign(visible.y) }

  cut: Boundary = if formula.obstacle(outside) == :hidden_side { :horizon } else { :singularity }
  SpanEnd { place: inside, cut }
}

// The seam is the half of the plane y = 0 where x is negative.
fn split_at_seam(span: Span) -> List<Span> {
  (from, to) = (span.start.place, span.end.place)
  if side(from) == side(to) { return [span] }

  // A span that lies along the seam stays on the side where it starts.
  apart = from.y.abs() + to.y.abs()
  share = if apart == 0.0 { 1.0 } else { from.y.abs() / apart }
  crossing = from.times(1.0 - share).plus(to.times(share)).unit()
  if crossing.x >= 0.0 { return [span] }

  [
    Span { start: span.start, end: seam_end(crossing, side(from)) },
    Span { start: seam_end(crossing, side(to)), end: span.end },
  ]
}

// This is 1 east of the middle meridian, and -1 west of it.
fn side(place: Vector) -> F64 { 1.0.copysign(place.y) }

fn seam_end(crossing: Vector, sign: F64) -> SpanEnd {
  SpanEnd { place: Vector { ..crossing, y: 0.0.copysign(sign) }, cut: :seam }
}
