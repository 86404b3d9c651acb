// Generates edges, lines and their tolerances, which lean toward the places where lines are cut.

import projections { Kind, Position, Projection }
import random
import ./generators { any_stretched_projection, awkward_position, between }
import ./line_checks { drawn_points }
import ./plain_geometry { degrees_between, travel }

// Half of these edges pass through an awkward position, and the rest join two.
pub fn awkward_edge(edit rng: random.Rng, center: Position) -> (Position, Position) {
  position = awkward_position(edit rng, center)
  if rng.below(2) == 0 { return (position, awkward_position(edit rng, center)) }

  bearing = if rng.below(4) == 0 { 0.0 } else { between(edit rng, 0.0, 360.0) }
  ahead = 89.0 * 10.0.pow(between(edit rng, -5.0, 0.0))
  (travel(position, bearing, -between(edit rng, 0.0, 89.0)), travel(position, bearing, ahead))
}

// No edge of it has opposite ends, unless it's a meridian.
pub fn awkward_line(edit rng: random.Rng, center: Position) -> List<Position> {
  var positions = List<Position>()
  for _ in 0..12 {
    next = awkward_position(edit rng, center)
    if positions.last() is some(last) and degrees_between(last, next) > 179.99999 { continue }
    positions.push(next)
    if next.latitude.abs() > 89.0 and rng.below(2) == 0 {
      positions.push(Position(next.longitude, -next.latitude))
    }
  }

  positions
}

// A line that reaches far out gets a tolerance to match, or comparing it would take minutes.
pub fn any_line_tolerance(edit rng: random.Rng, map: Projection, positions: [Position]) -> F64 {
  var tolerance = 10.0.pow(between(edit rng, -4.0, 0.0))
  for piece in drawn_points(map.project_line(positions, 1.0)) {
    for point in piece { tolerance = max(tolerance, 1e-4 * point.x.hypot(point.y)) }
  }

  tolerance
}

// Half of the azimuthal maps have both poles on or near their horizon, or their far point on or
// near the equator.
pub fn any_meridian_map(edit rng: random.Rng, kind: Kind) -> Projection {
  map = any_stretched_projection(edit rng, kind)
  if kind is :mercator | :conic or rng.below(2) == 0 { return map }

  latitude = between(edit rng, -1.0, 1.0) * 10.0.pow(between(edit rng, -15.0, -2.0))
  Projection(kind, Position(map.center.longitude, latitude))
}

// The ends of a meridian, in either order. Each is at its pole, or up to a degree short of it.
pub fn whole_meridian(edit rng: random.Rng, center: Position) -> (Position, Position) {
  longitude = awkward_position(edit rng, center).longitude
  side = if rng.below(2) == 0 { 1.0 } else { -1.0 }
  ends = [side, -side].map(sign => {
    lack = if rng.below(2) == 0 { 0.0 } else { 10.0.pow(between(edit rng, -14.0, 0.0)) }
    Position(longitude, sign * (90.0 - lack))
  })

  (ends[0], ends[1])
}
