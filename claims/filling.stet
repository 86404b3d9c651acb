// The definitions that `project_area` states its claims with.

part of projections

// There's a position with this index, and `project` gives it this point.
spec fn Projection.is_drawn_at(self, positions: [Position], index: Int, point: Point) -> Bool {
  position = positions.get(index) else return false
  identical(@project(position) catch _ { return false }, point)
}

// The edge that starts at this index could go any way. The last one leads to the first position.
spec fn Projection.is_ambiguous(self, ring: [Position], index: Int) -> Bool {
  from = ring.get(index) else return false
  to = ring.get(index + 1) else ring[0]
  from.longitude != to.longitude and are_opposite(@place_of(from), @place_of(to))
}

// Each position that isn't visible, in order, with its ring, its index and its reason.
spec fn Projection.area_omissions(self, rings: [List<Position>]) -> [AreaOmission] {
  last = rings.last() else return []
  ring = rings.size - 1
  @area_omissions(rings[..ring]) + @ring_omissions(ring, last)
}

spec fn Projection.ring_omissions(self, ring: Int, positions: [Position]) -> [AreaOmission] {
  @omissions(positions)
    .map(omission => AreaOmission { ring, index: omission.index, obstacle: omission.obstacle })
}
