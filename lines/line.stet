// A line as it's drawn on a map, and the pen that draws it.

import ../formulas/formula { Obstacle }
import ../geometry/point { Point }
import ./clip { Boundary }

// Where a vertex came from. An original has its index in the positions that were passed in,
// and a bend was added to follow a curve.
pub type Source = original(Int) | bend | cut(Boundary)

pub data Vertex { point: Point, source: Source }

// A position that has no coordinates, and the reason.
pub data Omission { index: Int, obstacle: Obstacle }

// Join the vertices of each piece with straight segments, and don't join one piece to the next. No
// piece is empty, but one may be a single vertex.
pub data Line { pieces: List<List<Vertex>>, omitted: List<Omission> }

pub type Pen { finished: List<List<Vertex>>, current: List<Vertex> }

pub fn Pen.new() -> Pen { Pen { finished: [], current: [] } }

pub fn Pen.draw_to(edit self, vertex: Vertex) { @current.push(vertex) }

// Makes the next vertex start a new piece.
pub fn Pen.lift(edit self) {
  if not @current.is_empty() { @finished.push(replace(edit @current, [])) }
}

pub fn Pen.into_pieces(take self) -> List<List<Vertex>> {
  @lift()
  @finished
}
