// Areas that are drawn at random, on any map, and lean toward its edge.

import projections {
  Area, AreaOmission, AreaSource, AreaVertex, Kind, Point, Position, Projection, Side,
}
import random
import ./helpers/area_readers { is_filled }
import ./helpers/enclosure_model { Model, model_of }
import ./helpers/generators { any_position, any_stretched_projection, awkward_position, between }
import ./helpers/known_places { positions_of }
import ./helpers/plain_geometry { Polylines, degrees_between, gap, halfway, is_within, travel }

test "a point is filled exactly when its place is in the area" (seed: u32) {
  set_time_limit(120s)
  var rng = random.new(seed)
  map = any_map(edit rng, each(Kind.all))
  var rings = List<List<Position>>(), models = List<Model>()
  for _ in 0..=rng.below(3) {
    ring = any_ring(edit rng, map.center)
    models.push(model_of(ring) else continue)
    rings.push(ring)
  }

  (tolerance, side) = (any_tolerance(edit rng, map), Side.all[rng.below(2)])
  check_fill(edit rng, map, rings, models, tolerance, side)
}

fn check_fill(
  edit rng: random.Rng,
  map: Projection,
  rings: [List<Position>],
  models: [Model],
  tolerance: F64,
  side: Side,
) {
  area = map.project_area(rings, tolerance, side)
  for _ in 0..24 {
    point = any_probe(edit rng, map, area, tolerance)
    place = place_at(map, point)
    is_in_area = place is some(on_map)
      and (models.count(model => model.encloses(on_map)) % 2 == 1) == (side == :inside)

    expect is_filled(area, point) == is_in_area or is_near_a_border(map, rings, point, tolerance)
  }
}

test "the world's box with holes fills the same places as the outside of those holes" (seed: u32) {
  set_time_limit(120s)
  var rng = random.new(seed)
  map = any_map(edit rng, each(Kind.all))
  holes = List.filled_by(rng.below(3), _ => any_ring(edit rng, map.center))
  var rings = copy holes
  rings.insert(rng.below(holes.size + 1), any_world_box(edit rng))

  tolerance = any_tolerance(edit rng, map)
  (sea, outside) =
    (map.project_area(rings, tolerance), map.project_area(holes, tolerance, :outside))
  for _ in 0..24 {
    point = any_probe(edit rng, map, sea, tolerance)
    expect is_filled(sea, point) == is_filled(outside, point)
      or is_near_a_border(map, rings, point, tolerance)
  }
}

test "an area is the pieces of its lines, each whole and once, with only the map's edge between" (
  seed: u32,
) {
  set_time_limit(120s)
  var rng = random.new(seed)
  map = any_map(edit rng, each(Kind.all))
  rings = List.filled_by(3, _ => any_ring(edit rng, map.center))
  tolerance = any_tolerance(edit rng, map)
  area = map.project_area(rings, tolerance, Side.all[rng.below(2)])

  var pieces = List<List<AreaVertex>>(), omitted = List<AreaOmission>()
  for ring, positions in rings {
    pieces.append(pieces_of(map, ring, positions, tolerance))
    for index, position in positions {
      if map.obstacle(position) is some(obstacle) {
        omitted.push(AreaOmission { ring, index, obstacle })
      }
    }
  }

  // A piece may begin with the whole of a shorter one.
  pieces.sort_by(piece => -piece.size)
  for vertices in area.rings {
    expect not vertices.is_empty()
    check_order(vertices, rings)
    var at = 0
    while at < vertices.size {
      if vertices[at].source == :map_edge {
        at += 1
        continue
      }

      found = pieces.find_where(piece => vertices[at..].first_items(piece.size) == piece[..])
      at += pieces.remove(found else panic("these vertices aren't a piece of a line")).size
    }
  }

  expect pieces.is_empty()
  expect area.omitted == omitted
}

// Expects that two positions with only bends between them are the ends of one of the given edges.
fn check_order(vertices: [AreaVertex], rings: [List<Position>]) {
  sources = vertices.map(vertex => vertex.source).filter(source => source != :bend)
  for i, source in sources {
    next = sources[(i + 1) % sources.size]
    if source is :original(ring, index) and next is :original(_, _) {
      expect next == :original(ring, (index + 1) % rings[ring].size)
    }
  }
}

// What a ring gives as a line that comes back to its start, with the two ends joined there.
fn pieces_of(
  map: Projection,
  ring: Int,
  positions: [Position],
  tolerance: F64,
) -> List<List<AreaVertex>> {
  var pieces = map.project_line(positions + [positions[0]], tolerance).pieces
  if map.obstacle(positions[0]) is none {
    _ = pieces[pieces.size - 1].pop()
    if pieces.size > 1 {
      pieces = pieces[1..pieces.size - 1] + [pieces[pieces.size - 1] + pieces[0]]
    }
  }

  pieces.map(piece => piece.map(vertex => {
    source: AreaSource = match vertex.source {
      :original(index) => :original(ring, index)
      :bend => :bend
      :cut(boundary) => :cut(boundary)
    }

    AreaVertex { point: vertex.point, source }
  }))
}

test "a ring that doesn't cross itself only follows the map's edge where it encloses it" (
  seed: u32,
) {
  set_time_limit(120s)
  var rng = random.new(seed)
  map = any_map(edit rng, each(Kind.all))
  ring = any_star(edit rng, awkward_position(edit rng, map.center))
  model = model_of(ring) else return
  tolerance = any_tolerance(edit rng, map)
  for vertices in map.project_area([ring], tolerance).rings {
    for i, from in vertices {
      to = vertices[(i + 1) % vertices.size]
      if from.source is :bend | :original(_, _) or to.source is :bend | :original(_, _) { continue }

      middle = halfway(from.point, to.point)
      place = place_at(map, middle) else continue
      expect model.encloses(place)
        or is_within(borders_of(map, [ring], tolerance), middle, 3.0 * tolerance)
    }
  }
}

test "rings that leave the map and come back the same way have its edge once at most" (seed: u32) {
  set_time_limit(120s)
  var rng = random.new(seed)
  map = any_map(edit rng, each(Kind.all))
  rings = List.filled_by(1 + rng.below(4), _ => any_ring_around_the_edge(edit rng, map))
  (tolerance, side) = (any_tolerance(edit rng, map), Side.all[rng.below(2)])

  area = map.project_area(rings, tolerance, side)
  whole = map.project_area([], tolerance, :outside).rings[0]
  is_edge_filled = (rings.size % 2 == 1) == (side == :inside)
  expect (area.rings.last() == whole) == is_edge_filled

  laps = area.rings.sum(ring => length_along_the_edge(ring)) / length_along_the_edge(whole)
  expect laps.is_near(F64(Int(is_edge_filled)), 1e-6)

  models = rings.map(ring => model_of(ring) else panic("it's well under half of the globe"))
  check_fill(edit rng, map, rings, models, tolerance, side)
}

fn length_along_the_edge(ring: [AreaVertex]) -> F64 {
  var length = 0.0
  for i, from in ring {
    to = ring[(i + 1) % ring.size]
    if from.source == :map_edge or to.source == :map_edge { length += gap(from.point, to.point) }
  }

  length
}

// It encloses the map's whole edge, and runs off the map and back, once or more.
fn any_ring_around_the_edge(edit rng: random.Rng, map: Projection) -> List<Position> {
  (middle, bearing) = (map.center.longitude, between(edit rng, 0.0, 360.0))
  (near, far) = (between(edit rng, 1.0, 15.0), between(edit rng, 1.0, 15.0))
  var ring = match map.kind {
    :stereographic => circle(map.center, bearing, 180.0 - near)
    :orthographic => {
      circle(map.center, bearing, 90.0 - near) + circle(map.center, bearing, 90.0 + far).reversed()
    }
    :mercator | :conic => positions_of([
      (middle + 180.0 - near, 0.0),
      (middle, 90.0 - far),
      (middle - 180.0 + near, 0.0),
      (middle, far - 90.0),
    ])
  }

  for _ in 0..=rng.below(3) {
    at = rng.below(ring.size)
    turn = match map.kind {
      :stereographic => Position(middle + 180.0, -map.center.latitude)
      :orthographic => travel(ring[at], between(edit rng, 0.0, 360.0), 30.0)
      :mercator | :conic => Position(bearing, 90.0.copysign(ring[at].latitude))
    }

    ring = ring[..at + 1] + [turn] + ring[at..]
  }

  if rng.below(2) == 0 { ring.reverse() }
  start = rng.below(ring.size)
  ring[start..] + ring[..start]
}

// It ends where it starts, which is at the bearing.
fn circle(center: Position, bearing: F64, radius: F64) -> List<Position> {
  List.filled_by(13, i => travel(center, bearing + 30.0 * F64(i), radius))
}

test "the outside of no rings follows the true edge of the map" (seed: u32) {
  set_time_limit(120s)
  var rng = random.new(seed)
  map = any_map(edit rng, each(Kind.all))
  tolerance = any_tolerance(edit rng, map)
  edge = map.project_area([], tolerance, :outside).rings[0].map(vertex => vertex.point)
  for _ in 0..8 {
    expect is_within([edge + [edge[0]]], map.project(any_last_place(edit rng, map)), tolerance)
  }
}

// A place that's only just visible, or is on the seam.
fn any_last_place(edit rng: random.Rng, map: Projection) -> Position {
  (angle, sign) = (between(edit rng, -180.0, 180.0), if rng.below(2) == 0 { 1.0 } else { -1.0 })
  match map.kind {
    :orthographic => travel(map.center, angle, 90.0 - 1e-9)
    :stereographic => travel(map.center, angle, 179.999 - 1e-11)
    :mercator | :conic if rng.below(2) == 0 => Position(angle, sign * (89.999 - 1e-11))
    :mercator | :conic => Position(map.center.longitude + sign * (180.0 - 1e-11), angle * 0.499)
  }
}

// It goes once around its hub, in either direction, and so never crosses itself.
fn any_star(edit rng: random.Rng, hub: Position) -> List<Position> {
  (count, turn) = (4 + rng.below(12), if rng.below(2) == 0 { 360.0 } else { -360.0 })
  List.filled_by(count, i => {
    bearing = turn * (F64(i) + between(edit rng, 0.0, 0.9)) / F64(count)
    travel(hub, bearing, between(edit rng, 1.0, 120.0))
  })
}

// `invert` reaches a little further toward a singularity than the map does.
fn place_at(map: Projection, point: Point) -> Position? {
  place = map.invert(point) catch _ { return none }
  if map.obstacle(place) is none { place } else { none }
}

// Half of these are centered on round numbers, so that a ring on the grid runs along their edge.
fn any_map(edit rng: random.Rng, kind: Kind) -> Projection {
  if rng.below(2) == 0 { return any_stretched_projection(edit rng, kind) }
  Projection(kind, on_grid(edit rng)) catch _ { Projection(kind, Position(0.0, 0.0)) }
}

fn on_grid(edit rng: random.Rng) -> Position {
  Position(45.0 * F64(rng.below(17) - 8), 45.0 * F64(rng.below(5) - 2))
}

// It starts anywhere and runs either way, and may have repeats and other positions on its sides.
fn any_world_box(edit rng: random.Rng) -> List<Position> {
  corners = positions_of([(-180.0, -90.0), (180.0, -90.0), (180.0, 90.0), (-180.0, 90.0)])
  var ring = List<Position>()
  for side, corner in corners {
    ring.push(corner)
    for _ in 0..rng.below(4) {
      other = any_position(edit rng)
      ring.push(match rng.below(4) {
        0 => ring[ring.size - 1]
        _ if side % 2 == 0 => Position(other.longitude, corner.latitude)
        else => Position(corner.longitude, other.latitude)
      })
    }
  }

  if rng.below(2) == 0 { ring.reverse() }
  start = rng.below(ring.size)
  ring[start..] + ring[..start + rng.below(2)]
}

// It may be short, cross itself, double back, follow a whole meridian, have ends that are nearly
// opposite, or be the world's box or nearly that, but no edge is refused.
fn any_ring(edit rng: random.Rng, center: Position) -> List<Position> {
  ring = if rng.below(8) == 0 { any_box_or_near_miss(edit rng) } else { any_walk(edit rng, center) }
  for i, from in ring {
    to = ring[(i + 1) % ring.size]
    if from.longitude != to.longitude and degrees_between(from, to) > 179.9999989 {
      return any_ring(edit rng, center)
    }
  }

  ring
}

fn any_box_or_near_miss(edit rng: random.Rng) -> List<Position> {
  var ring = any_world_box(edit rng)
  at = rng.below(ring.size)
  match rng.below(4) {
    0 => ring[at] = any_position(edit rng)
    1 => ring.append(copy ring)
    else => {}
  }

  ring
}

fn any_walk(edit rng: random.Rng, center: Position) -> List<Position> {
  (style, hub) = (rng.below(4), awkward_position(edit rng, center))
  reach = if rng.below(2) == 0 { 90.0 } else { 10.0.pow(between(edit rng, -4.0, 2.0)) }
  var ring = List<Position>()
  for _ in 0..=rng.below(8) {
    position = match style {
      0 => on_grid(edit rng)
      1 => travel(hub, between(edit rng, 0.0, 360.0), between(edit rng, 0.0, reach))
      else => awkward_position(edit rng, center)
    }

    ring.push(position)
    match rng.below(8) {
      0 => ring.push(Position(position.longitude, -position.latitude))
      1 => ring.push(ring[rng.below(ring.size)])
      2 => ring.push(
        travel(
          position,
          between(edit rng, 0.0, 360.0),
          180.0 - 10.0.pow(between(edit rng, -5.9, 0.0)),
        )
      )
      else => {}
    }
  }

  ring
}

// The stereographic's edge is so long that a fine tolerance would take minutes to compare.
fn any_tolerance(edit rng: random.Rng, map: Projection) -> F64 {
  finest = if map.kind == :stereographic { -0.5 } else { -4.0 }
  10.0.pow(between(edit rng, finest, finest + 3.0))
}

// A point that's anywhere on the map, or beside a vertex, and then may be off the map.
fn any_probe(edit rng: random.Rng, map: Projection, area: Area, tolerance: F64) -> Point {
  if area.rings.is_empty() or rng.below(2) == 0 {
    place =
      travel(any_position(edit rng), between(edit rng, 0.0, 360.0), between(edit rng, 0.0, 30.0))
    return map.project(place) catch _ { any_probe(edit rng, map, area, tolerance) }
  }

  ring = area.rings[rng.below(area.rings.size)]
  near = ring[rng.below(ring.size)].point
  (angle, distance) =
    (between(edit rng, 0.0, 7.0), tolerance * 10.0.pow(between(edit rng, 0.0, 2.0)))
  Point { x: near.x + distance * angle.cos(), y: near.y + distance * angle.sin() }
}

// The borders and the edge are drawn ten times as finely, and that tenth is allowed for.
fn is_near_a_border(
  map: Projection,
  rings: [List<Position>],
  point: Point,
  tolerance: F64,
) -> Bool {
  edge = map.project_area([], tolerance / 10.0, :outside).rings[0].map(vertex => vertex.point)
  borders = borders_of(map, rings, tolerance / 10.0) + [edge + [edge[0]]]
  is_within(borders, point, 1.1 * tolerance)
    or rings.any(ring => is_within_rounding(map, ring, point, tolerance))
}

// README.md lets rounding move an edge whose ends are d degrees short of opposite by 1e-13 / d
// radii. The model's own edge sways as much, and the stereographic stretches that far beyond the
// tolerance.
fn is_within_rounding(map: Projection, ring: [Position], point: Point, tolerance: F64) -> Bool {
  stretch = map.distortion(place_at(map, point) else return false).max_scale
  for i, from in ring {
    to = ring[(i + 1) % ring.size]
    lack = 180.0 - degrees_between(from, to)
    if from.longitude == to.longitude or lack > 1.0 { continue }

    edge = borders_of(map, [[from, to]], tolerance / 10.0)
    if is_within(edge, point, 1.1 * tolerance + stretch * 1e-13 / lack) { return true }
  }

  false
}

fn borders_of(map: Projection, rings: [List<Position>], tolerance: F64) -> Polylines {
  pieces = rings.flat_map(ring => map.project_line(ring + [ring[0]], tolerance).pieces)
  pieces.map(piece => piece.map(vertex => vertex.point))
}
