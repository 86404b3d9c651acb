// Areas that are drawn at random, on any map, and lean toward its edge.

import projections { AreaOmission, AreaVertex, Kind, Position, Side }
import random
import ./helpers/area_checks {
  borders_of, check_fill, check_order, is_near_a_border, pieces_of, place_at,
}
import ./helpers/area_generators {
  any_area_map, any_area_tolerance, any_last_place, any_probe, any_ring, any_ring_around_the_edge,
  any_star, any_world_box,
}
import ./helpers/area_readers { is_filled, length_along_the_edge }
import ./helpers/enclosure_model { Model, model_of }
import ./helpers/generators { awkward_position }
import ./helpers/plain_geometry { halfway, is_within }

test "a point is filled exactly when its place is in the area" (seed: u32) {
  set_time_limit(120s)
  var rng = random.new(seed)
  map = any_area_map(edit rng, each(Kind.all))
  var rings = List<List<Position>>(), models = List<Model>()
  for _ in 0..=rng.below(3) {
    ring = any_ring(edit rng, map.center)
    models.push(model_of(ring) else continue)
    rings.push(ring)
  }

  (tolerance, side) = (any_area_tolerance(edit rng, map), Side.all[rng.below(2)])
  check_fill(edit rng, map, rings, models, tolerance, side)
}

test "the world's box with holes fills the same places as the outside of those holes" (seed: u32) {
  set_time_limit(120s)
  var rng = random.new(seed)
  map = any_area_map(edit rng, each(Kind.all))
  holes = List.filled_by(rng.below(3), _ => any_ring(edit rng, map.center))
  var rings = copy holes
  rings.insert(rng.below(holes.size + 1), any_world_box(edit rng))

  tolerance = any_area_tolerance(edit rng, map)
  (sea, outside) =
    (map.project_area(rings, tolerance), map.project_area(holes, tolerance, :outside))
  for _ in 0..24 {
    point = any_probe(edit rng, map, sea, tolerance)
    expect is_filled(sea, point) == is_filled(outside, point)
      or is_near_a_border(map, rings, point, tolerance)
  }
}

test "an area is the pieces of its lines, each whole and once, with only the map's edge between" (
  seed: u32,
) {
  set_time_limit(120s)
  var rng = random.new(seed)
  map = any_area_map(edit rng, each(Kind.all))
  rings = List.filled_by(3, _ => any_ring(edit rng, map.center))
  tolerance = any_area_tolerance(edit rng, map)
  area = map.project_area(rings, tolerance, Side.all[rng.below(2)])

  var pieces = List<List<AreaVertex>>(), omitted = List<AreaOmission>()
  for ring, positions in rings {
    pieces.append(pieces_of(map, ring, positions, tolerance))
    for index, position in positions {
      if map.obstacle(position) is some(obstacle) {
        omitted.push(AreaOmission { ring, index, obstacle })
      }
    }
  }

  // A piece may begin with the whole of a shorter one.
  pieces.sort_by(piece => -piece.size)
  for vertices in area.rings {
    expect not vertices.is_empty()
    check_order(vertices, rings)
    var at = 0
    while at < vertices.size {
      if vertices[at].source == :map_edge {
        at += 1
        continue
      }

      found = pieces.find_where(piece => vertices[at..].first_items(piece.size) == piece[..])
      at += pieces.remove(found else panic("these vertices aren't a piece of a line")).size
    }
  }

  expect pieces.is_empty()
  expect area.omitted == omitted
}

test "a ring that doesn't cross itself only follows the map's edge where it encloses it" (
  seed: u32,
) {
  set_time_limit(120s)
  var rng = random.new(seed)
  map = any_area_map(edit rng, each(Kind.all))
  ring = any_star(edit rng, awkward_position(edit rng, map.center))
  model = model_of(ring) else return
  tolerance = any_area_tolerance(edit rng, map)
  for vertices in map.project_area([ring], tolerance).rings {
    for i, from in vertices {
      to = vertices[(i + 1) % vertices.size]
      if from.source is :bend | :original(_, _) or to.source is :bend | :original(_, _) { continue }

      middle = halfway(from.point, to.point)
      place = place_at(map, middle) else continue
      expect model.encloses(place)
        or is_within(borders_of(map, [ring], tolerance), middle, 3.0 * tolerance)
    }
  }
}

test "rings that leave the map and come back the same way have its edge once at most" (seed: u32) {
  set_time_limit(120s)
  var rng = random.new(seed)
  map = any_area_map(edit rng, each(Kind.all))
  rings = List.filled_by(1 + rng.below(4), _ => any_ring_around_the_edge(edit rng, map))
  (tolerance, side) = (any_area_tolerance(edit rng, map), Side.all[rng.below(2)])

  area = map.project_area(rings, tolerance, side)
  whole = map.project_area([], tolerance, :outside).rings[0]
  is_edge_filled = (rings.size % 2 == 1) == (side == :inside)
  expect (area.rings.last() == whole) == is_edge_filled

  laps = area.rings.sum(ring => length_along_the_edge(ring)) / length_along_the_edge(whole)
  expect laps.is_near(F64(Int(is_edge_filled)), 1e-6)

  models = rings.map(ring => model_of(ring) else panic("it's well under half of the globe"))
  check_fill(edit rng, map, rings, models, tolerance, side)
}

test "the outside of no rings follows the true edge of the map" (seed: u32) {
  set_time_limit(120s)
  var rng = random.new(seed)
  map = any_area_map(edit rng, each(Kind.all))
  tolerance = any_area_tolerance(edit rng, map)
  edge = map.project_area([], tolerance, :outside).rings[0].map(vertex => vertex.point)
  for _ in 0..8 {
    expect is_within([edge + [edge[0]]], map.project(any_last_place(edit rng, map)), tolerance)
  }
}
