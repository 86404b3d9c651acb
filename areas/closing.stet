// Closes the pieces of a ring along the edge of the map.
//
// Each piece enters and leaves the map at its edge. Those ends divide the edge into stretches that
// are in turn enclosed and not, so the one thing to find out is which are which.

import ../formulas/formula { Formula }
import ../geometry/vector { Vector, north_pole }
import ../lines/edge { edge_spans }
import ./area { AreaVertex, times_in }
import ./enclosure { Arc, enclosed_area }
import ./outline { Outline, lap }

// A ring that leaves out less than this much of the edge, in marks, counts as enclosing all of it.
// That's far more than rounding can put between the way off the map and the same way back, and
// about one step of the stereographic's edge at the default tolerance.
const sliver = 1e-4

// If `needs_outline` is true, the rings fill the wrong side until the map's whole edge is added.
pub data Closed { rings: List<List<AreaVertex>>, needs_outline: Bool }

// Where a piece enters the map, or leaves it.
data End { piece: Int, is_exit: Bool, mark: F64 }

// The way along the edge, from where one piece leaves the map to where another enters it.
data Link { from: F64, to: F64, next_piece: Int }

// `pieces` are what the ring's arcs gave as a line. If the ring starts at a visible position, the
// last piece leads back to it, and stops just short.
pub fn close_ring(
  outline: Outline,
  ring: [Arc],
  take pieces: List<List<AreaVertex>>,
  starts_visible: Bool,
) -> Closed {
  // Closing adds vertices of the map's edge, and neither loses nor repeats any other.
  claim every vertex: AreaVertex {
    vertex.source == :map_edge or times_in(result.rings, vertex) == times_in(old pieces, vertex)
  }

  claim if not starts_visible or (old pieces).size != 1 or (old pieces)[0].size > 0 {
    every closed in result.rings { closed.size > 0 }
  }

  if starts_visible and pieces.size > 1 {
    first = pieces.remove(0)
    pieces[pieces.size - 1].append(first)
  } else if starts_visible or pieces.is_empty() {
    return Closed { rings: pieces, needs_outline: encloses_mark_zero(outline.formula, ring, []) }
  }

  var ends = List<End>()
  for piece, vertices in pieces {
    (first, last) = (vertices[0].point, vertices[vertices.size - 1].point)
    ends.push(End { piece, is_exit: false, mark: outline.mark_of(first) })
    ends.push(End { piece, is_exit: true, mark: outline.mark_of(last) })
  }

  ends.sort_by(end => end.mark)
  is_zero_enclosed = encloses_mark_zero(outline.formula, ring, ends)

  // A ring that encloses the whole edge is closed around its other side, so that all such rings can
  // share one outline.
  needs_outline = length_left_out(ends, is_zero_enclosed) < sliver
  start = widest_gap(ends, is_zero_enclosed != needs_outline)
  next_lap = ends[..start].map(end => End { ..end, mark: end.mark + lap })
  Closed { rings: join(outline, pieces, pair_up(ends[start..] + next_lap)), needs_outline }
}

// Testing that one place would fail for a ring that passes through it, as the box around the world
// does. So this closes the pieces as if it weren't enclosed, and measures them. They're then out by
// a whole number of globes, which is the winding there, and rounding is far too small to matter.
fn encloses_mark_zero(formula: Formula, ring: [Arc], ends: [End]) -> Bool {
  along_arcs = ring.sum(arc => area_along(formula, arc))
  along_edge =
    ends.sum(end => area_to_mark(formula, end.mark) * if end.is_exit { -1.0 } else { 1.0 })
  (enclosed_area(ring) - along_arcs - along_edge).round().floor_mod(2.0) == 1.0
}

// What's drawn is measured from an apex whose opposite place is off the map.
fn apex_of(formula: Formula) -> Vector {
  match formula {
    :mercator(_) | :conic(_) => north_pole
    :stereographic(map) => map.center
    :orthographic(map) => map.center
  }
}

// What an arc adds to the area. This has to cut it just where the line was cut.
fn area_along(formula: Formula, arc: Arc) -> F64 {
  apex = apex_of(formula)
  var area = 0.0, reached = arc.from
  for span in edge_spans(formula, arc.from, arc.middle, arc.to) {
    (from, to) = (span.start.place, span.end.place)
    if span.start.cut is not none {
      area += hidden_area(formula, Arc { ..arc, from: reached, to: from })
    }

    area += Arc { from, to, middle: span.middle }.area_from(apex)
    reached = to
  }

  if formula.shows(arc.to) {
    area
  } else {
    area + hidden_area(formula, Arc { ..arc, from: reached })
  }
}

// The orthographic's hidden side is measured from its own middle. The other maps hide too little to
// count.
fn hidden_area(formula: Formula, arc: Arc) -> F64 {
  if formula is :orthographic(map) { arc.area_from(map.center.times(-1.0)) } else { 0.0 }
}

// What the edge adds on the way to a mark. A lap adds the whole globe, and on a map with a seam,
// only the south side is far enough from the apex, and across its rays, to add anything.
fn area_to_mark(formula: Formula, mark: F64) -> F64 {
  if formula.has_seam() { min(mark, 1.0) } else { mark / lap }
}

// Adds up the stretches that aren't enclosed, in marks.
fn length_left_out(ends: [End], is_zero_enclosed: Bool) -> F64 {
  var length = 0.0
  for index in Int(is_zero_enclosed)..ends.size by 2 { length += gap_before(ends, index) }

  length
}

// Returns the end that comes after the widest stretch that isn't enclosed. A very narrow one may
// only be there because rounding swapped two ends, and starting from it would make bridges.
fn widest_gap(ends: [End], is_zero_enclosed: Bool) -> Int {
  var widest = Int(is_zero_enclosed)
  for index in widest..ends.size by 2 {
    if gap_before(ends, index) > gap_before(ends, widest) { widest = index }
  }

  widest
}

fn gap_before(ends: [End], index: Int) -> F64 {
  ends[index].mark - if index == 0 { ends[ends.size - 1].mark - lap } else { ends[index - 1].mark }
}

// Returns the link that follows each piece. Exits and entries are paired as brackets are, so that
// no piece has to be reversed. If the ring doesn't cross itself, each pair is side by side. If it
// does, links may overlap, and cancel where they do.
fn pair_up(ends: [End]) -> List<Link> {
  var links = List<(Int, Link)>(), waiting = List<End>()
  for end in ends {
    if waiting.last() is some(other) and other.is_exit != end.is_exit {
      (exit, entry) = if end.is_exit { (end, other) } else { (other, end) }
      links.push((exit.piece, Link { from: exit.mark, to: entry.mark, next_piece: entry.piece }))
      _ = waiting.pop()
    } else {
      waiting.push(end)
    }
  }

  links.sort_by_int(((piece, _)) => piece)
  links.map(((_, link)) => link)
}

// Follows the links until each piece is in a ring. A piece is left empty once it's been used.
fn join(
  outline: Outline,
  take pieces: List<List<AreaVertex>>,
  links: [Link],
) -> List<List<AreaVertex>> {
  claim every vertex: AreaVertex {
    vertex.source == :map_edge or times_in(result, vertex) == times_in(old pieces, vertex)
  }

  claim every ring in result { ring.size > 0 }

  var rings = List<List<AreaVertex>>()
  for start in 0..pieces.size {
    var ring = List<AreaVertex>(), at = start
    while not pieces[at].is_empty() {
      decreases pieces.count(piece => not piece.is_empty())
      invariant every i in 0..start { pieces[i].is_empty() }
      invariant at == start or pieces[start].is_empty()
      invariant every vertex: AreaVertex {
        vertex.source == :map_edge
          or times_in(rings, vertex) + ring.count_of(vertex) + times_in(pieces, vertex)
            == times_in(old pieces, vertex)
      }

      link = links[at]
      ring.append(replace(edit pieces[at], []))
      ring.append(follow(outline, link, ring[ring.size - 1]))
      at = link.next_piece
    }

    if not ring.is_empty() { rings.push(ring) }
  }

  rings
}

// The vertices of the edge that come after a piece's last one. A piece that ends at a position on
// the edge has no cut, so it needs at least one, or the next piece would seem to carry on from it.
fn follow(outline: Outline, link: Link, last: AreaVertex) -> List<AreaVertex> {
  claim every vertex in result { vertex.source == :map_edge }

  vertices = outline.between(link.from, link.to)
  if vertices.is_empty() and last.source is :original(_, _) {
    return [AreaVertex { ..last, source: :map_edge }]
  }

  vertices
}
