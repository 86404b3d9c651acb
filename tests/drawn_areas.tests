// Areas that are drawn at random, on any map, and lean toward its edge.

import projections { Area, Kind, Point, Position, Projection, Side }
import random
import ./enclosing { Model, model_of }
import ./filling { is_filled }
import ./globe {
  any_position, any_stretched_projection, awkward_position, between, degrees_between, travel,
}
import ./tracing { Polylines, is_within }

test "a point is filled exactly when its place is in the area" (seed: u32) {
  set_time_limit(120s)
  var rng = random.new(seed)
  map = any_map(edit rng, each(Kind.all))
  var rings = List<List<Position>>(), models = List<Model>()
  for _ in 0..=rng.below(3) {
    ring = any_ring(edit rng, map.center)
    models.push(model_of(ring) else continue)
    rings.push(ring)
  }

  (tolerance, side) = (any_tolerance(edit rng, map), Side.all[rng.below(2)])
  area = map.project_area(rings, tolerance, side)
  for _ in 0..24 {
    point = any_probe(edit rng, map, area, tolerance)
    place = place_at(map, point)
    is_in_area = place is some(on_map)
      and (models.count(model => model.encloses(on_map)) % 2 == 1) == (side == :inside)

    expect is_filled(area, point) == is_in_area or is_near_a_border(map, rings, point, tolerance)
  }
}

// `invert` reaches a little further toward a singularity than the map does.
fn place_at(map: Projection, point: Point) -> Position? {
  place = map.invert(point) catch _ { return none }
  if map.obstacle(place) is none { place } else { none }
}

// Half of these are centered on round numbers, so that a ring on the grid runs along their edge.
fn any_map(edit rng: random.Rng, kind: Kind) -> Projection {
  if rng.below(2) == 0 { return any_stretched_projection(edit rng, kind) }
  Projection(kind, on_grid(edit rng)) catch _ { Projection(kind, Position(0.0, 0.0)) }
}

fn on_grid(edit rng: random.Rng) -> Position {
  Position(45.0 * F64(rng.below(9) - 4), 45.0 * F64(rng.below(5) - 2))
}

// It may be short, cross itself, double back or follow a whole meridian, but no edge is refused.
fn any_ring(edit rng: random.Rng, center: Position) -> List<Position> {
  (style, hub) = (rng.below(4), awkward_position(edit rng, center))
  reach = if rng.below(2) == 0 { 90.0 } else { 10.0.pow(between(edit rng, -4.0, 2.0)) }
  var ring = List<Position>()
  for _ in 0..=rng.below(8) {
    position = match style {
      0 => on_grid(edit rng)
      1 => travel(hub, between(edit rng, 0.0, 360.0), between(edit rng, 0.0, reach))
      else => awkward_position(edit rng, center)
    }

    ring.push(position)
    match rng.below(8) {
      0 => ring.push(Position(position.longitude, -position.latitude))
      1 => ring.push(ring[rng.below(ring.size)])
      else => {}
    }
  }

  for i, from in ring {
    to = ring[(i + 1) % ring.size]
    if from.longitude != to.longitude and degrees_between(from, to) > 179.99999 {
      return any_ring(edit rng, center)
    }
  }

  ring
}

// The stereographic's edge is so long that a fine tolerance would take minutes to compare.
fn any_tolerance(edit rng: random.Rng, map: Projection) -> F64 {
  finest = if map.kind == :stereographic { -0.5 } else { -4.0 }
  10.0.pow(between(edit rng, finest, finest + 3.0))
}

// A point that's anywhere on the map, or beside a vertex, and then may be off the map.
fn any_probe(edit rng: random.Rng, map: Projection, area: Area, tolerance: F64) -> Point {
  if area.rings.is_empty() or rng.below(2) == 0 {
    place =
      travel(any_position(edit rng), between(edit rng, 0.0, 360.0), between(edit rng, 0.0, 30.0))
    return map.project(place) catch _ { any_probe(edit rng, map, area, tolerance) }
  }

  ring = area.rings[rng.below(area.rings.size)]
  near = ring[rng.below(ring.size)].point
  (angle, distance) =
    (between(edit rng, 0.0, 7.0), tolerance * 10.0.pow(between(edit rng, 0.0, 2.0)))
  Point { x: near.x + distance * angle.cos(), y: near.y + distance * angle.sin() }
}

// The borders and the edge are drawn ten times as finely, and that tenth is allowed for.
fn is_near_a_border(
  map: Projection,
  rings: [List<Position>],
  point: Point,
  tolerance: F64,
) -> Bool {
  edge = map.project_area([], tolerance / 10.0, :outside).rings[0].map(vertex => vertex.point)
  var borders: Polylines = [edge + [edge[0]]]
  for ring in rings {
    for piece in map.project_line(ring + [ring[0]], tolerance / 10.0).pieces {
      borders.push(piece.map(vertex => vertex.point))
    }
  }

  is_within(borders, point, 1.1 * tolerance)
}
