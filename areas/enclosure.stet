// Decides which side of a ring it encloses. That's a matter of the globe alone, and not of a map.
//
// A ring's *winding* at a place goes up by one on crossing to the ring's left, so its two sides are
// the places where that's odd and where it's even. Areas here are shares of the globe, and count
// each place as often as its winding says.

import math { tau }
import ../geometry/arc { Arc }
import ../geometry/vector { Vector, north_pole, south_pole }

// Two sides count as equal if they differ by less than this.
const tie = 1e-9

// A ring that's at least this far inside a hemisphere, in radii, is nowhere near a tie.
const hemisphere_margin = 1e-6

// The area inside a ring, if the winding is even on the side that it doesn't enclose. It's negative
// for a ring that runs clockwise.
pub fn enclosed_area(ring: [Arc]) -> F64 {
  // The place opposite the apex has a winding of 0, and is on the larger side however often the
  // ring crosses itself.
  if hemisphere_of(ring) is some(apex) { return ring.sum(arc => area_from(apex, arc)) }

  left = ring.sum(arc => parts_sum(arc, area_to_north)).floor_mod(1.0)
  if left - (1.0 - left) < tie { left } else { left - 1.0 }
}

// The center of mass of a ring's positions, if they're all less than 90 degrees from it.
fn hemisphere_of(ring: [Arc]) -> Vector? {
  var total = Vector { x: 0.0, y: 0.0, z: 0.0 }
  for arc in ring { total = total.plus(arc.from) }

  center = try total.direction()
  if ring.all(arc => arc.from.dot(center) > hemisphere_margin) { center } else { none }
}

// The area of the triangle that an arc makes with an apex, which is negative if the apex is on its
// right. The arc has to keep clear of the place opposite the apex.
pub fn area_from(apex: Vector, arc: Arc) -> F64 {
  parts_sum(arc, (from, to) => triangle(apex, from, to))
}

// Adds up a measure over parts that are at most 90 degrees long.
fn parts_sum(arc: Arc, measure: fn(Vector, Vector) -> F64) -> F64 {
  if arc.from.dot(arc.to) >= 0.0 { return measure(arc.from, arc.to) }

  split = arc.equator else arc.from.halfway_to(arc.to)
  measure(arc.from, split) + measure(split, arc.to)
}

// The triangle that a short arc makes with the north pole, give or take whole globes. In the south
// it's worked out from the other pole, so that the arc may touch either one.
fn area_to_north(from: Vector, to: Vector) -> F64 {
  if from.z + to.z >= 0.0 { return triangle(north_pole, from, to) }
  triangle(south_pole, from, to) + (to.longitude() - from.longitude()) / tau
}

// This is Van Oosterom and Strackee's formula, in a form that keeps its digits far from the apex.
fn triangle(apex: Vector, from: Vector, to: Vector) -> F64 {
  (start, end) = (from.plus(apex), to.plus(apex))
  apex.dot(start.cross(end)).atan2(start.dot(end)) / tau
}
