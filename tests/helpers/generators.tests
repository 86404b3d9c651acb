// Generates the positions and maps that all kinds of tests use. They lean toward awkward ones.

import projections { Kind, Position, Projection }
import random
import ./plain_geometry { travel }

// The angles at which formulas have special cases.
const special_longitudes = [0.0, 90.0, -90.0, 180.0, -180.0, 30.0, -150.0, 10.1, -169.9]
const special_latitudes = [0.0, 90.0, -90.0, 89.999, -89.999, 45.0, -45.0, 80.0, -80.0]

pub fn between(edit rng: random.Rng, low: F64, high: F64) -> F64 {
  low + rng.float() * (high - low)
}

// A small number of either sign, whose order of magnitude is anything from 1e-14 to 1.
fn nudge(edit rng: random.Rng) -> F64 {
  between(edit rng, -1.0, 1.0) * 10.0.pow(between(edit rng, -14.0, 0.0))
}

// An angle from -limit to limit, which is often special or nearly so.
fn any_angle(edit rng: random.Rng, special: [F64], limit: F64) -> F64 {
  chosen = special[rng.below(special.size)]
  match rng.below(4) {
    0 => chosen
    1 => (chosen + nudge(edit rng)).clamp(-limit, limit)
    else => between(edit rng, -limit, limit)
  }
}

pub fn any_position(edit rng: random.Rng) -> Position {
  longitude = any_angle(edit rng, special_longitudes, 180.0)
  Position(longitude, any_angle(edit rng, special_latitudes, 90.0))
}

pub fn any_places(edit rng: random.Rng, count: Int) -> List<Position> {
  List.filled_by(count, _ => any_position(edit rng))
}

// A position that's often on or near the horizon, the seam or the far point of a map.
pub fn awkward_position(edit rng: random.Rng, center: Position) -> Position {
  offset = if rng.below(3) == 0 { 0.0 } else { nudge(edit rng) }
  bearing = between(edit rng, 0.0, 360.0)
  match rng.below(8) {
    0 => travel(center, bearing, 90.0 + offset)
    1 => travel(center, bearing, 180.0 + offset)
    2 => travel(center, bearing, 179.999 + offset)
    3 => Position(center.longitude + 180.0 + offset, any_position(edit rng).latitude)
    else => any_position(edit rng)
  }
}

pub fn any_kind(edit rng: random.Rng) -> Kind { Kind.all[rng.below(4)] }

pub fn any_projection(edit rng: random.Rng, kind: Kind) -> Projection {
  loop {
    center = any_position(edit rng)
    if kind == :conic and rng.below(2) == 0 {
      (first, second) = (any_position(edit rng).latitude, any_position(edit rng).latitude)
      return Projection.conic(center, first, second) catch _ { continue }
    }

    return Projection(kind, center) catch _ { continue }
  }
}

// Half of these conics have parallels near opposite poles, which makes a map very tall and narrow.
pub fn any_stretched_projection(edit rng: random.Rng, kind: Kind) -> Projection {
  map = any_projection(edit rng, kind)
  if kind != :conic or rng.below(2) == 0 { return map }

  south = 10.0.pow(between(edit rng, -2.99, -1.0)) - 90.0
  north = 90.0 - 10.0.pow(between(edit rng, -2.99, -1.0))
  Projection.conic(map.center, south, north)
}
