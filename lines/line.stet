// A line as it's drawn on a map, and the pen that draws it.

import ../formulas/formula { Obstacle }
import ../geometry/point { Point }
import ./clip { Boundary }

// Where a vertex came from. An original has its index in the positions that were passed in,
// and a bend was added to follow a curve.
pub type Source = original(Int) | bend | cut(Boundary)

pub data Vertex { point: Point, source: Source }

// A position that has no coordinates, and the reason.
pub data Omission { index: Int, obstacle: Obstacle }

// Join the vertices of each piece with straight segments, and don't join one piece to the next. No
// piece is empty, but one may be a single vertex.
pub data Line { pieces: List<List<Vertex>>, omitted: List<Omission> }

pub type Pen { finished: List<List<Vertex>>, current: List<Vertex> }
  claim every piece in @finished { piece.size > 0 }

pub fn Pen.new() -> Pen {
  claim result.originals().size == 0

  Pen { finished: [], current: [] }
}

pub fn Pen.draw_to(edit self, vertex: Vertex) {
  spec before = (old self).originals()

  claim identical(
    @originals(),
    if vertex.source is :original(_) { before + [vertex] } else { before },
  )

  @current.push(vertex)
}

// Makes the next vertex start a new piece.
pub fn Pen.lift(edit self) {
  claim identical(@originals(), (old self).originals()) and @current.is_empty()

  if not @current.is_empty() { @finished.push(replace(edit @current, [])) }
}

pub fn Pen.into_pieces(take self) -> List<List<Vertex>> {
  claim identical(originals_in(result), (old self).originals())
  claim every piece in result { piece.size > 0 }

  @lift()
  @finished
}

// The claims about lines are written in terms of these definitions.

// The line's own vertices, in the order in which they're drawn.
pub spec fn originals_in(pieces: [List<Vertex>]) -> [Vertex] {
  pieces.flat_map(piece => piece).filter(vertex => vertex.source is :original(_))
}

pub spec fn Pen.originals(self) -> [Vertex] {
  originals_in(@finished) + @current.filter(vertex => vertex.source is :original(_))
}
