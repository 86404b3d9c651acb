// A line as it's drawn on a map, and the pen that draws it.

import ../formulas/formula { Obstacle }
import ../geometry/point { Point }
import ./clip { Boundary }

// Where a vertex came from. An original has its index in the positions that were passed in,
// and a bend was added to follow a curve.
pub type Source = original(Int) | bend | cut(Boundary)

pub data Vertex { point: Point, source: Source }

// A position that has no coordinates, and the reason.
pub data Omission { index: Int, obstacle: Obstacle }

// Join the vertices of each piece with straight segments, and don't join one piece to the next. No
// piece is empty, but one may be a single vertex.
pub data Line { pieces: List<List<Vertex>>, omitted: List<Omission> }

pub type Pen { finished: List<List<Vertex>>, current: List<Vertex> }
  claim every piece in @finished { piece.size > 0 and skips_no_position(piece) }
  claim skips_no_position(@current)

pub fn Pen.new() -> Pen {
  claim result.originals().size == 0 and result.last_joined() is none

  Pen { finished: [], current: [] }
}

pub fn Pen.draw_to(edit self, vertex: Vertex) {
  proved require if vertex.source is :original(index) { @may_join(index) }

  spec before = (old self).originals()

  claim identical(
    @originals(),
    if vertex.source is :original(_) { before + [vertex] } else { before },
  )

  claim @last_joined()
    == if vertex.source is :original(index) { some(index) } else { (old self).last_joined() }

  @current.push(vertex)
}

// Makes the next vertex start a new piece.
pub fn Pen.lift(edit self) {
  claim identical(@originals(), (old self).originals()) and @current.is_empty()

  if not @current.is_empty() { @finished.push(replace(edit @current, [])) }
}

pub fn Pen.into_pieces(take self) -> List<List<Vertex>> {
  claim identical(originals_in(result), (old self).originals())
  claim every piece in result { piece.size > 0 and skips_no_position(piece) }

  @lift()
  @finished
}

// The claims about lines are written in terms of these definitions.

// The line's own vertices, in the order in which they're drawn.
pub spec fn originals_in(pieces: [List<Vertex>]) -> [Vertex] {
  pieces.flat_map(piece => piece).filter(vertex => vertex.source is :original(_))
}

pub spec fn Pen.originals(self) -> [Vertex] {
  originals_in(@finished) + @current.filter(vertex => vertex.source is :original(_))
}

// The indexes of the line's own vertices in one piece.
pub spec fn indexes_in(piece: [Vertex]) -> [Int] {
  last = piece.last() else return []
  before = indexes_in(piece[..piece.size - 1])
  if last.source is :original(index) { before + [index] } else { before }
}

// The piece goes from each of its positions to the very next, and so never over an omitted one.
pub spec fn skips_no_position(piece: [Vertex]) -> Bool {
  indexes = indexes_in(piece)
  every i in 1..indexes.size { indexes[i] == indexes[i - 1] + 1 }
}

// The index of the last position that the next vertex would be joined to.
pub spec fn Pen.last_joined(self) -> Int? { indexes_in(@current).last() }

pub spec fn Pen.may_join(self, index: Int) -> Bool {
  last = @last_joined() else return true
  index == last + 1
}
