// Lines that are drawn at random, on any map, and lean toward its edge.

import projections { Kind, Omission, Position, Projection, Source, Vertex }
import random
import ./helpers/generators { any_projection, any_stretched_projection, awkward_position, between }
import ./helpers/line_checks {
  check_course, check_edge, check_meridian, check_within, drawn_points, runs_along_a_boundary,
}
import ./helpers/line_generators {
  any_line_tolerance, any_meridian_map, awkward_edge, awkward_line, whole_meridian,
}
import ./helpers/plain_geometry { degrees_between, travel }

test "each vertex survives in order, or is omitted with its reason" (seed: u32) {
  var rng = random.new(seed)
  map = any_projection(edit rng, each(Kind.all))
  positions = awkward_line(edit rng, map.center)

  var expected = List<Vertex>(), omitted = List<Omission>()
  for index, position in positions {
    point = map.project(position) catch obstacle {
      omitted.push(Omission { index, obstacle })
      continue
    }

    expected.push(Vertex { point, source: :original(index) })
  }

  line = map.project_line(positions, tolerance: 1.0)
  vertices = line.pieces.flat_map(piece => piece)
  expect vertices.filter(vertex => vertex.source is :original(_)) == expected
  expect line.omitted == omitted
  expect line.pieces.all(piece => not piece.is_empty())
}

test "what's drawn is the visible part of the edge, and nothing else" (seed: u32) {
  set_time_limit(120s)
  var rng = random.new(seed)
  map = any_projection(edit rng, each(Kind.all))
  (from, to) = awkward_edge(edit rng, map.center)
  if degrees_between(from, to) > 179.99999 or runs_along_a_boundary(map, from, to) { return }

  check_edge(map, from, to, any_line_tolerance(edit rng, map, [from, to]))
}

// With this, what the model shows of single edges holds for whole lines.
test "a line is drawn exactly as its edges are, one after another" (seed: u32) {
  var rng = random.new(seed)
  map = any_projection(edit rng, each(Kind.all))
  positions = awkward_line(edit rng, map.center)
  tolerance = any_line_tolerance(edit rng, map, positions)

  var expected = map.project_line(positions[..1], tolerance).pieces
  for start in 0..positions.size - 1 {
    for piece in map.project_line(positions[start..start + 2], tolerance).pieces {
      vertices = piece.map(vertex => Vertex { ..vertex, source: renumbered(vertex.source, start) })
      if piece[0].source == :original(0) {
        expected[expected.size - 1].extend(vertices[1..])
      } else {
        expected.push(vertices)
      }
    }
  }

  expect map.project_line(positions, tolerance).pieces == expected
}

fn renumbered(source: Source, start: Int) -> Source {
  if source is :original(index) { :original(start + index) } else { source }
}

test "a short edge meets a very fine tolerance" (seed: u32) {
  var rng = random.new(seed)
  map = Projection(each(Kind.all), Position(0.0, between(edit rng, -60.0, 60.0)))
  from = travel(map.center, between(edit rng, 0.0, 360.0), between(edit rng, 0.0, 25.0))
  to = travel(from, between(edit rng, 0.0, 360.0), between(edit rng, 0.0, 0.2))
  check_edge(map, from, to, projections.finest_tolerance)
}

// The slow model can't afford these tolerances, so this looks at positions along the edge instead.
test "a short edge meets any tolerance, anywhere on any map" (seed: u32) {
  var rng = random.new(seed)
  map = any_stretched_projection(edit rng, each(Kind.all))
  (position, bearing) = (awkward_position(edit rng, map.center), between(edit rng, 0.0, 360.0))
  reach = 10.0.pow(between(edit rng, -4.0, 0.0))
  check_course(map, position, bearing, reach, reach, 10.0.pow(between(edit rng, -9.0, -4.0)))
}

test "a long edge meets its tolerance near either end, even where it turns there" (seed: u32) {
  var rng = random.new(seed)
  kind = each(Kind.all)
  for _ in 0..10 {
    map = any_stretched_projection(edit rng, kind)
    position = awkward_position(edit rng, map.center)

    // Heading due east or west, an edge is as near to a pole as it gets.
    bearing = [90.0, 270.0, between(edit rng, 0.0, 360.0)][rng.below(3)]
    (short, long) = (10.0.pow(between(edit rng, -3.0, 0.0)), between(edit rng, 1.0, 120.0))
    (behind, ahead) = if rng.below(2) == 0 { (short, long) } else { (long, short) }
    check_course(map, position, bearing, behind, ahead, 10.0.pow(between(edit rng, -6.0, -2.0)))
  }
}

test "a whole meridian is drawn as it would be with a position on the equator" (seed: u32) {
  set_time_limit(120s)
  var rng = random.new(seed)
  map = any_meridian_map(edit rng, each(Kind.all))
  (from, to) = whole_meridian(edit rng, map.center)
  halves = [from, Position(from.longitude, 0.0), to]
  tolerance = any_line_tolerance(edit rng, map, halves)

  line = map.project_line([from, to], tolerance)
  (whole, halved) = (drawn_points(line), drawn_points(map.project_line(halves, tolerance)))
  check_within(whole, halved, tolerance)
  check_within(halved, whole, tolerance)

  // It's broken in the same way, and the equator leaves no trace in the sources.
  expect whole.size == halved.size
  for piece in line.pieces {
    for i, vertex in piece { expect (vertex.source == :bend) == (0 < i < piece.size - 1) }
  }

  sources = line.pieces.flat_map(piece => piece).map(vertex => vertex.source)
  for index, end in [from, to] {
    expect sources.has(:original(index)) == (map.obstacle(end) is none)
  }
}

// This knows the meridian by its longitude alone, and doesn't go by how any other line is drawn.
test "a whole meridian passes each visible position that has its longitude" (seed: u32) {
  var rng = random.new(seed)
  map = any_meridian_map(edit rng, each(Kind.all))
  (from, to) = whole_meridian(edit rng, map.center)
  check_meridian(map, from, to, any_line_tolerance(edit rng, map, [from, to]))
}
