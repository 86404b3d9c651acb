// Recognizes the box around the world, which is how files give an ocean.

import ../geometry/position { Position }

// Whether a ring goes once around the box from (-180, -90) to (180, 90), and never leaves its
// sides. On the globe such a ring only runs up the date line and back, so this has to go by its
// longitudes and latitudes.
pub fn is_world_box(ring: [Position]) -> Bool {
  // Each lap crosses the equator on the east side, and doubling back there cancels out.
  var laps = 0
  for index, from in ring {
    to = ring[(index + 1) % ring.size]
    if not is_along_a_side(from, to) { return false }
    if from.longitude == 180.0 { laps += Int(to.latitude > 0.0) - Int(from.latitude > 0.0) }
  }

  laps.abs() == 1
}

fn is_along_a_side(from: Position, to: Position) -> Bool {
  (from.longitude == to.longitude and from.longitude.abs() == 180.0)
    or (from.latitude == to.latitude and from.latitude.abs() == 90.0)
}
