// An edge of a line or a ring, as it lies on the globe.

import ./vector { Vector }

// Two places count as opposite if they're within this many degrees of it. Any closer, rounding
// would decide which way the edge between them goes.
const opposite_slack = 1e-6

// The shorter arc of the great circle through two places. They can only be opposite if it follows a
// meridian from near one pole to near the other, and then `equator` is where that crosses the
// equator.
pub data Arc { from: Vector, to: Vector, equator: Vector? = none }

// The arc between two places that are on this one. It keeps the meridian's `equator`, which is
// between them if they're over 90 degrees apart.
pub fn Arc.part(self, from: Vector, to: Vector) -> Arc { Arc { ..self, from, to } }

pub fn are_opposite(from: Vector, to: Vector) -> Bool {
  from.plus(to).length() < opposite_slack.to_radians()
}
