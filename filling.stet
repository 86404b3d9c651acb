// Projects areas, as closed rings that can be filled.

part of projections

// Whether to fill the places that an odd number of the rings enclose, or the rest of the globe.
pub type Side = inside | outside

// `opposite_ends` has the index of the ring, and then that of the edge's first position.
pub type AreaError = opposite_ends(Int, Int) | bad_tolerance(F64)

pub AreaError is Shown {
  fn text(self) -> Text {
    match self {
      :opposite_ends(ring, index) => "in ring {ring}, {LineError.opposite_ends(index)}"
      :bad_tolerance(value) => "{LineError.bad_tolerance(value)}"
    }
  }
}

// Projects the area that's inside an odd number of rings, or with `side: :outside`, the rest of the
// globe. A ring's last position joins its first, and it encloses the smaller side of the globe,
// whichever way it runs. Its edges are drawn as a line's are, and wherever it runs off the map,
// it's closed along the map's edge.
pub fn Projection.project_area(
  self,
  rings: [List<Position>],
  tolerance: F64 = default_tolerance,
  side: Side = :inside,
) -> Area fails AreaError {
  if not (tolerance >= finest_tolerance) { fail :bad_tolerance(tolerance) }

  outline = Outline(@formula, tolerance)
  var area = Area { rings: [], omitted: [] }, needs_outline = side == :outside
  for ring, positions in rings {
    first = positions.first() else continue
    line = @project_line(positions + [first], tolerance) catch error {
      match error {
        :opposite_ends(index) => fail :opposite_ends(ring, index)
        :bad_tolerance(value) => fail :bad_tolerance(value)
      }
    }

    for omission in line.omitted {
      if omission.index < positions.size {
        area.omitted.push(AreaOmission { ring, index: omission.index, obstacle: omission.obstacle })
      }
    }

    pieces =
      line.pieces.map(piece => piece.filter_map(vertex => in_ring(vertex, ring, positions.size)))
    closed = close_ring(outline, @arcs_of(positions), pieces, @obstacle(first) is none)
    area.rings.append(closed.rings)

    // By the even-odd rule, a second outline would only cancel the first.
    needs_outline = needs_outline != closed.needs_outline
  }

  if needs_outline { area.rings.push(outline.whole()) }
  area
}

// Turns a line's vertex into a ring's. It's none for the first position, where it comes again to
// close a ring of `size` positions.
fn in_ring(vertex: Vertex, ring: Int, size: Int) -> AreaVertex? {
  source: AreaSource = match vertex.source {
    :original(index) => if index < size { :original(ring, index) } else { return none }
    :bend => :bend
    :cut(boundary) => :cut(boundary)
  }

  AreaVertex { point: vertex.point, source }
}

fn Projection.arcs_of(self, positions: [Position]) -> List<Arc> {
  places = positions.map(position => @place_of(position))
  List.filled_by(positions.size, index => {
    next = (index + 1) % positions.size
    Arc {
      from: places[index],
      to: places[next],
      middle: @waypoint(positions[index], positions[next]),
    }
  })
}
