// For the proof of `draw_border`: what `project_line` claims of its vertices holds of a ring's too.

part of projections

spec fn renamed(piece: [Vertex], ring: Int, size: Int) -> [AreaVertex] {
  piece.filter_map(vertex => in_ring(vertex, ring, size))
}

proof fn each_visible_vertex_is_there_once(
  map: Projection,
  positions: [Position],
  index: Int,
  point: Point,
) {
  claim map.visible_vertices(positions).count_of(Vertex { point, source: :original(index) })
    == Int(map.is_drawn_at(positions, index, point))

  if positions.size > 0 {
    each_visible_vertex_is_there_once(map, positions[..positions.size - 1], index, point)
  }
}

proof fn renaming_a_piece(
  piece: [Vertex],
  ring: Int,
  size: Int,
  given: Int,
  index: Int,
  point: Point,
) {
  claim renamed(piece, ring, size).count_of(AreaVertex { point, source: :original(given, index) })
    == if given == ring and index < size {
      piece.count_of(Vertex { point, source: :original(index) })
    } else {
      0
    }
}

proof fn renaming_keeps_originals(
  before: [List<Vertex>],
  after: [List<AreaVertex>],
  ring: Int,
  size: Int,
  given: Int,
  index: Int,
  point: Point,
) {
  require before.size == after.size
  require every i in 0..before.size { identical(after[i], renamed(before[i], ring, size)) }
  claim times_in(after, AreaVertex { point, source: :original(given, index) })
    == if given == ring and index < size {
      originals_in(before).count_of(Vertex { point, source: :original(index) })
    } else {
      0
    }

  if before.last() is some(last) {
    renaming_keeps_originals(
      before[..before.size - 1],
      after[..before.size - 1],
      ring,
      size,
      given,
      index,
      point,
    )
    renaming_a_piece(last, ring, size, given, index, point)
  }
}
