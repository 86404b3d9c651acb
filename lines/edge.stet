// Draws what lies between two of a line's own vertices.

import ../formulas/formula { Formula }
import ../geometry/arc { Arc }
import ./bend { Sample, draw_bends }
import ./clip { Span, spans_of }
import ./line { Pen, Vertex }

// A span that's shorter than this on the map is a vertex that was on the boundary already.
const negligible_length = 1e-12

// Draws everything but the edge's own two ends.
pub fn draw_edge(edit pen: Pen, formula: Formula, arc: Arc, tolerance: F64) {
  claim identical(pen.originals(), (old pen).originals())
  claim pen.last_joined() is none or pen.last_joined() == (old pen).last_joined()

  // The pen is lifted on the way to a hidden place.
  claim if formula.shows(arc.from) and not formula.shows(arc.to) { pen.last_joined() is none }

  for span in spans_of(formula, arc) { draw_span(edit pen, formula, span, tolerance) }
}

fn draw_span(edit pen: Pen, formula: Formula, span: Span, tolerance: F64) {
  claim identical(pen.originals(), (old pen).originals())
  claim pen.last_joined()
    == if span.start.cut is none and span.end.cut is none { (old pen).last_joined() } else { none }

  (start, end) = (Sample(formula, span.start.place), Sample(formula, span.end.place))
  is_cut = span.start.cut is not none or span.end.cut is not none
  if is_cut and start.point.distance_to(end.point) < negligible_length { return pen.lift() }

  if span.start.cut is some(boundary) {
    pen.lift()
    pen.draw_to(Vertex { point: start.point, source: :cut(boundary) })
  }

  middle = Sample(formula, span.middle else start.place.halfway_to(end.place))
  draw_bends(edit pen, formula, start, middle, end, tolerance)

  if span.end.cut is some(boundary) {
    pen.draw_to(Vertex { point: end.point, source: :cut(boundary) })
    pen.lift()
  }
}
