// Joins the pieces of a ring along the edge of the map, so that they can be filled.

import ../geometry/arc { Arc }
import ./area { AreaVertex, times_in }
import ./outline { Outline }
import ./stretches { PieceEnd, Stretches }

// Rings that are inside out fill just the part of the map that they shouldn't. A ring that encloses
// the map's whole edge comes back that way, so that all such rings can share one outline.
pub data Closed { rings: List<List<AreaVertex>>, is_inside_out: Bool }

// The way along the edge, from where one piece leaves the map to where another enters it.
data Link { from: F64, to: F64, next_piece: Int }

// `pieces` are what the ring's arcs gave as a line. If the ring starts at a visible position, the
// last piece leads back to it, and stops just short.
pub fn close_ring(
  outline: Outline,
  ring: [Arc],
  take pieces: List<List<AreaVertex>>,
  starts_visible: Bool,
) -> Closed {
  // Closing adds vertices of the map's edge, and neither loses nor repeats any other.
  claim every vertex: AreaVertex {
    vertex.source == :map_edge or times_in(result.rings, vertex) == times_in(old pieces, vertex)
  }

  claim if not starts_visible or (old pieces).size != 1 or (old pieces)[0].size > 0 {
    every closed in result.rings { closed.size > 0 }
  }

  is_cut = pieces.size > if starts_visible { 1 } else { 0 }
  if is_cut and starts_visible {
    first = pieces.remove(0)
    pieces[pieces.size - 1].append(first)
  }

  stretches = Stretches(outline.formula, ring, if is_cut { ends_of(outline, pieces) } else { [] })
  is_inside_out = stretches.encloses_whole_edge()
  if not is_cut { return Closed { rings: pieces, is_inside_out } }

  // No link passes the place where pairing starts, so that has to be in a stretch that the rings
  // leave empty, or they would get bridges. If they're inside out, that's one that's enclosed.
  ends = stretches.ends_after_widest(is_enclosed: is_inside_out)
  Closed { rings: join(outline, pieces, pair_up(ends)), is_inside_out }
}

fn ends_of(outline: Outline, pieces: [List<AreaVertex>]) -> List<PieceEnd> {
  var ends = List<PieceEnd>()
  for piece, vertices in pieces {
    (first, last) = (vertices[0].point, vertices[vertices.size - 1].point)
    ends.push(PieceEnd { piece, is_exit: false, mark: outline.mark_of(first) })
    ends.push(PieceEnd { piece, is_exit: true, mark: outline.mark_of(last) })
  }

  ends
}

// Returns the link that follows each piece. Exits and entries are paired as brackets are, so that
// no piece has to be reversed. If the ring doesn't cross itself, each pair is side by side. If it
// does, links may overlap, and cancel where they do.
fn pair_up(ends: [PieceEnd]) -> List<Link> {
  var links = List<(Int, Link)>(), waiting = List<PieceEnd>()
  for end in ends {
    if waiting.last() is some(other) and other.is_exit != end.is_exit {
      (exit, entry) = if end.is_exit { (end, other) } else { (other, end) }
      links.push((exit.piece, Link { from: exit.mark, to: entry.mark, next_piece: entry.piece }))
      _ = waiting.pop()
    } else {
      waiting.push(end)
    }
  }

  links.sort_by_int(((piece, _)) => piece)
  links.map(((_, link)) => link)
}

// Follows the links until each piece is in a ring. A piece is left empty once it's been used.
fn join(
  outline: Outline,
  take pieces: List<List<AreaVertex>>,
  links: [Link],
) -> List<List<AreaVertex>> {
  claim every vertex: AreaVertex {
    vertex.source == :map_edge or times_in(result, vertex) == times_in(old pieces, vertex)
  }

  claim every ring in result { ring.size > 0 }

  var rings = List<List<AreaVertex>>()
  for start in 0..pieces.size {
    var ring = List<AreaVertex>(), at = start
    while not pieces[at].is_empty() {
      decreases pieces.count(piece => not piece.is_empty())
      invariant every i in 0..start { pieces[i].is_empty() }
      invariant at == start or pieces[start].is_empty()
      invariant every vertex: AreaVertex {
        vertex.source == :map_edge
          or times_in(rings, vertex) + ring.count_of(vertex) + times_in(pieces, vertex)
            == times_in(old pieces, vertex)
      }

      link = links[at]
      ring.append(replace(edit pieces[at], []))
      ring.append(follow(outline, link, ring[ring.size - 1]))
      at = link.next_piece
    }

    if not ring.is_empty() { rings.push(ring) }
  }

  rings
}

// The vertices of the edge that come after a piece's last one. A piece that ends at a position on
// the edge has no cut, so it needs at least one, or the next piece would seem to carry on from it.
fn follow(outline: Outline, link: Link, last: AreaVertex) -> List<AreaVertex> {
  claim every vertex in result { vertex.source == :map_edge }

  vertices = outline.between(link.from, link.to)
  if vertices.is_empty() and last.source is :original(_, _) {
    return [AreaVertex { ..last, source: :map_edge }]
  }

  vertices
}
