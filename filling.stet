// Projects areas, as closed rings that can be filled.

part of projections

// Whether to fill the places that an odd number of the rings enclose, or the rest of the globe.
pub type Side = inside | outside

// `opposite_ends` has the index of the ring, and then that of the edge's first position.
pub type AreaError = opposite_ends(Int, Int) | bad_tolerance(F64)

pub AreaError is Shown {
  fn text(self) -> Text {
    match self {
      :opposite_ends(ring, index) => "in ring {ring}, {LineError.opposite_ends(index)}"
      :bad_tolerance(value) => "{LineError.bad_tolerance(value)}"
    }
  }
}

// Projects the area that's inside an odd number of rings, or with `side: :outside`, the rest of the
// globe. A ring's last position joins its first, and it encloses the smaller side of the globe,
// whichever way it runs, except that the world's box encloses all of it. Its edges are drawn as a
// line's are, and wherever it runs off the map, it's closed along the map's edge.
pub fn Projection.project_area(
  self,
  rings: [List<Position>],
  tolerance: F64 = default_tolerance,
  side: Side = :inside,
) -> Area fails AreaError {
  // Every visible position is there once, at its own point, and no other is there at all.
  claim if succeeds {
    every vertex: AreaVertex {
      if vertex.source is :original(ring, index) {
        times_in(result.rings, vertex)
          == Int(0 <= ring < rings.size and @is_drawn_at(rings[ring], index, vertex.point))
      }
    }
  }

  claim if succeeds { result.omitted == @area_omissions(rings) }
  claim if succeeds {
    every ring in result.rings { ring.size > 0 }
  }

  // An area is refused only for its tolerance, or for an edge that could go any way.
  claim succeeds
    == (tolerance >= finest_tolerance and every ring in rings {
      every index in 0..ring.size { not @is_ambiguous(ring, index) }
    })

  // The failure says which of those it was, and names an edge that's at fault.
  claim (fails :bad_tolerance(_)) == not (tolerance >= 1e-9)
  claim if fails :opposite_ends(ring, index) {
    0 <= ring < rings.size and @is_ambiguous(rings[ring], index)
  }

  if not (tolerance >= finest_tolerance) { fail :bad_tolerance(tolerance) }

  outline = Outline(@formula, tolerance)
  var area = Area { rings: [], omitted: [] }, inside_out_rings = 0
  for ring, positions in rings {
    if positions.is_empty() { continue }

    border = @draw_border(ring, positions, tolerance)
    closed =
      close_ring(outline, @arcs_of(positions), border.pieces, @obstacle(positions[0]) is none)
    area.rings.append(closed.rings)
    area.omitted.append(border.omitted)
    if closed.is_inside_out { inside_out_rings += 1 }
  }

  if needs_outline(rings, side, inside_out_rings) { area.rings.push(outline.whole()) }
  area
}

// Whether an area needs the map's whole edge as a ring. By the even-odd rule, that ring swaps
// what's filled with what isn't, and two swaps cancel. An area needs one swap for its outside, one
// for each ring that came back inside out, and one for each world's box, since that was closed
// around its smaller side, which is nothing.
fn needs_outline(rings: [List<Position>], side: Side, inside_out_rings: Int) -> Bool {
  swaps = Int(side == :outside) + inside_out_rings + rings.count(ring => is_world_box(ring))
  swaps % 2 == 1
}

data Border { pieces: List<List<AreaVertex>>, omitted: List<AreaOmission> }

// Draws a ring as a line that comes back to its first position, and leaves out that repeat.
fn Projection.draw_border(self, ring: Int, positions: [Position], tolerance: F64) -> Border
    fails AreaError {
  proved require positions.size > 0

  claim if succeeds {
    every vertex: AreaVertex {
      if vertex.source is :original(given, index) {
        times_in(result.pieces, vertex)
          == Int(given == ring and @is_drawn_at(positions, index, vertex.point))
      }
    }
  }

  claim if succeeds { result.omitted == @ring_omissions(ring, positions) }
  claim if succeeds and @obstacle(positions[0]) is none and result.pieces.size == 1 {
    result.pieces[0].size > 0
  }

  claim succeeds
    == (tolerance >= finest_tolerance
      and every index in 0..positions.size { not @is_ambiguous(positions, index) })

  claim (fails :bad_tolerance(_)) == not (tolerance >= finest_tolerance)
  claim if fails :opposite_ends(given, index) { given == ring and @is_ambiguous(positions, index) }

  line = @project_line(positions + [positions[0]], tolerance) catch error {
    match error {
      :opposite_ends(index) => fail :opposite_ends(ring, index)
      :bad_tolerance(value) => fail :bad_tolerance(value)
    }
  }

  size = positions.size
  pieces = line.pieces.map(piece => piece.filter_map(vertex => in_ring(vertex, ring, size)))
  prove every vertex: AreaVertex {
    if vertex.source is :original(given, index) {
      times_in(pieces, vertex)
        == Int(given == ring and @is_drawn_at(positions, index, vertex.point))
    }
  } by {
    if vertex.source is :original(given, index) {
      renaming_keeps_originals(line.pieces, pieces, ring, size, given, index, vertex.point)
      each_visible_vertex_is_there_once(self, positions + [positions[0]], index, vertex.point)
    }
  }

  var omitted = line.omitted.map(omission => AreaOmission {
    ring,
    index: omission.index,
    obstacle: omission.obstacle,
  })

  // A first position that isn't visible was listed again at the end.
  if @obstacle(positions[0]) is not none { _ = omitted.pop() }

  // One that's visible is in some piece, so a lone piece isn't empty.
  prove if @project(positions[0]) returns point {
    times_in(pieces, AreaVertex { point, source: :original(ring, 0) }) == 1
  }

  Border { pieces, omitted }
}

// Turns a line's vertex into a ring's. It's none for the first position, where it comes again to
// close a ring of `size` positions.
fn in_ring(vertex: Vertex, ring: Int, size: Int) -> AreaVertex? {
  source: AreaSource = match vertex.source {
    :original(index) => if index < size { :original(ring, index) } else { return none }
    :bend => :bend
    :cut(boundary) => :cut(boundary)
  }

  AreaVertex { point: vertex.point, source }
}

fn Projection.arcs_of(self, positions: [Position]) -> List<Arc> {
  places = positions.map(position => @place_of(position))
  List.filled_by(positions.size, index => {
    next = (index + 1) % positions.size
    Arc {
      from: places[index],
      to: places[next],
      equator: @equator_between(positions[index], positions[next]),
    }
  })
}
