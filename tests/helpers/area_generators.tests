// Generates maps, tolerances and rings for areas, which lean toward the map's edge.

import projections { Area, Kind, Point, Position, Projection }
import random
import ./generators { any_position, any_stretched_projection, awkward_position, between }
import ./known_places { positions_of }
import ./plain_geometry { degrees_between, travel }

// Half of these are centered on round numbers, so that a ring on the grid runs along their edge.
pub fn any_area_map(edit rng: random.Rng, kind: Kind) -> Projection {
  if rng.below(2) == 0 { return any_stretched_projection(edit rng, kind) }
  Projection(kind, on_grid(edit rng)) catch _ { Projection(kind, Position(0.0, 0.0)) }
}

fn on_grid(edit rng: random.Rng) -> Position {
  Position(45.0 * F64(rng.below(17) - 8), 45.0 * F64(rng.below(5) - 2))
}

// The stereographic's edge is so long that a fine tolerance would take minutes to compare.
pub fn any_area_tolerance(edit rng: random.Rng, map: Projection) -> F64 {
  finest = if map.kind == :stereographic { -0.5 } else { -4.0 }
  10.0.pow(between(edit rng, finest, finest + 3.0))
}

// It may be short, cross itself, double back, follow a whole meridian, have ends that are nearly
// opposite, or be the world's box or nearly that, but no edge is refused.
pub fn any_ring(edit rng: random.Rng, center: Position) -> List<Position> {
  ring = if rng.below(8) == 0 { any_box_or_near_miss(edit rng) } else { any_walk(edit rng, center) }
  for i, from in ring {
    to = ring[(i + 1) % ring.size]
    if from.longitude != to.longitude and degrees_between(from, to) > 179.9999989 {
      return any_ring(edit rng, center)
    }
  }

  ring
}

fn any_walk(edit rng: random.Rng, center: Position) -> List<Position> {
  (style, hub) = (rng.below(4), awkward_position(edit rng, center))
  reach = if rng.below(2) == 0 { 90.0 } else { 10.0.pow(between(edit rng, -4.0, 2.0)) }
  var ring = List<Position>()
  for _ in 0..=rng.below(8) {
    position = match style {
      0 => on_grid(edit rng)
      1 => travel(hub, between(edit rng, 0.0, 360.0), between(edit rng, 0.0, reach))
      else => awkward_position(edit rng, center)
    }

    ring.push(position)
    match rng.below(8) {
      0 => ring.push(Position(position.longitude, -position.latitude))
      1 => ring.push(ring[rng.below(ring.size)])
      2 => ring.push(
        travel(
          position,
          between(edit rng, 0.0, 360.0),
          180.0 - 10.0.pow(between(edit rng, -5.9, 0.0)),
        )
      )
      else => {}
    }
  }

  ring
}

fn any_box_or_near_miss(edit rng: random.Rng) -> List<Position> {
  var ring = any_world_box(edit rng)
  at = rng.below(ring.size)
  match rng.below(4) {
    0 => ring[at] = any_position(edit rng)
    1 => ring.append(copy ring)
    else => {}
  }

  ring
}

// It starts anywhere and runs either way, and may have repeats and other positions on its sides.
pub fn any_world_box(edit rng: random.Rng) -> List<Position> {
  corners = positions_of([(-180.0, -90.0), (180.0, -90.0), (180.0, 90.0), (-180.0, 90.0)])
  var ring = List<Position>()
  for side, corner in corners {
    ring.push(corner)
    for _ in 0..rng.below(4) {
      other = any_position(edit rng)
      ring.push(match rng.below(4) {
        0 => ring[ring.size - 1]
        _ if side % 2 == 0 => Position(other.longitude, corner.latitude)
        else => Position(corner.longitude, other.latitude)
      })
    }
  }

  if rng.below(2) == 0 { ring.reverse() }
  start = rng.below(ring.size)
  ring[start..] + ring[..start + rng.below(2)]
}

// It goes once around its hub, in either direction, and so never crosses itself.
pub fn any_star(edit rng: random.Rng, hub: Position) -> List<Position> {
  (count, turn) = (4 + rng.below(12), if rng.below(2) == 0 { 360.0 } else { -360.0 })
  List.filled_by(count, i => {
    bearing = turn * (F64(i) + between(edit rng, 0.0, 0.9)) / F64(count)
    travel(hub, bearing, between(edit rng, 1.0, 120.0))
  })
}

// It encloses the map's whole edge, and runs off the map and back, once or more.
pub fn any_ring_around_the_edge(edit rng: random.Rng, map: Projection) -> List<Position> {
  (middle, bearing) = (map.center.longitude, between(edit rng, 0.0, 360.0))
  (near, far) = (between(edit rng, 1.0, 15.0), between(edit rng, 1.0, 15.0))
  var ring = match map.kind {
    :stereographic => circle(map.center, bearing, 180.0 - near)
    :orthographic => {
      circle(map.center, bearing, 90.0 - near) + circle(map.center, bearing, 90.0 + far).reversed()
    }
    :mercator | :conic => positions_of([
      (middle + 180.0 - near, 0.0),
      (middle, 90.0 - far),
      (middle - 180.0 + near, 0.0),
      (middle, far - 90.0),
    ])
  }

  for _ in 0..=rng.below(3) {
    at = rng.below(ring.size)
    turn = match map.kind {
      :stereographic => Position(middle + 180.0, -map.center.latitude)
      :orthographic => travel(ring[at], between(edit rng, 0.0, 360.0), 30.0)
      :mercator | :conic => Position(bearing, 90.0.copysign(ring[at].latitude))
    }

    ring = ring[..at + 1] + [turn] + ring[at..]
  }

  if rng.below(2) == 0 { ring.reverse() }
  start = rng.below(ring.size)
  ring[start..] + ring[..start]
}

// It ends where it starts, which is at the bearing.
fn circle(center: Position, bearing: F64, radius: F64) -> List<Position> {
  List.filled_by(13, i => travel(center, bearing + 30.0 * F64(i), radius))
}

// A place that's only just visible, or is on the seam.
pub fn any_last_place(edit rng: random.Rng, map: Projection) -> Position {
  (angle, sign) = (between(edit rng, -180.0, 180.0), if rng.below(2) == 0 { 1.0 } else { -1.0 })
  match map.kind {
    :orthographic => travel(map.center, angle, 90.0 - 1e-9)
    :stereographic => travel(map.center, angle, 179.999 - 1e-11)
    :mercator | :conic if rng.below(2) == 0 => Position(angle, sign * (89.999 - 1e-11))
    :mercator | :conic => Position(map.center.longitude + sign * (180.0 - 1e-11), angle * 0.499)
  }
}

// A point that's anywhere on the map, or beside a vertex, and then may be off the map.
pub fn any_probe(edit rng: random.Rng, map: Projection, area: Area, tolerance: F64) -> Point {
  if area.rings.is_empty() or rng.below(2) == 0 {
    place =
      travel(any_position(edit rng), between(edit rng, 0.0, 360.0), between(edit rng, 0.0, 30.0))
    return map.project(place) catch _ { any_probe(edit rng, map, area, tolerance) }
  }

  ring = area.rings[rng.below(area.rings.size)]
  near = ring[rng.below(ring.size)].point
  (angle, distance) =
    (between(edit rng, 0.0, 7.0), tolerance * 10.0.pow(between(edit rng, 0.0, 2.0)))
  Point { x: near.x + distance * angle.cos(), y: near.y + distance * angle.sin() }
}
