// A slow model of which places a ring encloses. It knows nothing of maps, and finds the smaller
// side by counting places all over the globe.

import math { pi }
import projections { Position }
import ./plain_geometry { Xyz, mix, xyz }

const sample_count = 200

// Counting is only trusted where it finds less than this share of the globe.
const clear_share = 0.42

// Any place will do that no drawn position lines up with.
const apex: Xyz = [0.3147192801, -0.5719283746, 0.7575280512]

// `is_flipped` says that the ring encloses the places where its winding is even.
pub data Model { corners: List<Xyz>, is_flipped: Bool }

// Returns none if the sides are too nearly equal to count, or the ring is past README.md's limit
// for one that crosses itself.
pub fn model_of(ring: [Position]) -> Model? {
  if outlines_the_world(ring) { return Model { corners: [], is_flipped: true } }

  var corners = List<Xyz>()
  for i, position in ring {
    corners.push(xyz(position))
    next = ring[(i + 1) % ring.size]
    if next.longitude == position.longitude and next.latitude * position.latitude < 0.0 {
      corners.push(xyz(Position(position.longitude, 0.0)))
    }
  }

  windings = List.filled_by(sample_count, i => winding(corners, sample(i)))
  outside = windings.sorted()[sample_count / 2]
  wound = windings.sum(turns => (turns - outside).abs())
  if F64(wound) < clear_share * F64(sample_count) {
    return Model { corners, is_flipped: outside % 2 != 0 }
  }

  var total: Xyz = [0.0; 3]
  for position in ring { total = mix(total, 1.0, xyz(position), 1.0) }
  if not ring.all(position => dot(xyz(position), total) > 0.001) { return none }
  Model { corners, is_flipped: winding(corners, mix(total, -1.0, apex, 1e-5)) % 2 != 0 }
}

// Plotted by longitude and latitude, the ring keeps to the frame of the plot, and has its area.
fn outlines_the_world(ring: [Position]) -> Bool {
  var twice = 0.0
  for i, a in ring {
    b = ring[(i + 1) % ring.size]
    if not sides_at(a).any(side => sides_at(b).has(side)) { return false }
    twice += a.longitude * b.latitude - a.latitude * b.longitude
  }

  (twice.abs() / 2.0).is_near(360.0 * 180.0, 1.0)
}

fn sides_at(position: Position) -> List<Int> {
  (x, y) = (position.longitude, position.latitude)
  is_on = [x == -180.0, x == 180.0, y == -90.0, y == 90.0]
  [0, 1, 2, 3].filter(side => is_on[side])
}

pub fn Model.encloses(self, place: Position) -> Bool {
  (winding(@corners, xyz(place)) % 2 != 0) != @is_flipped
}

// Counts the triangles from the apex to each edge that hold a place. Clockwise ones count as -1.
fn winding(corners: [Xyz], place: Xyz) -> Int {
  var total = 0
  for i, a in corners {
    b = corners[(i + 1) % corners.size]
    (first, second) = (volume(apex, a, place), volume(b, apex, place))
    if (first > 0.0) != (second > 0.0) { continue }

    // Taking the difference first keeps the digits of a short edge.
    along = mix(b, 1.0, a, -1.0)
    (turn, third) = (volume(a, along, apex), volume(a, along, place))
    if first > 0.0 and turn > 0.0 and third > 0.0 { total += 1 }
    if first <= 0.0 and turn < 0.0 and third < 0.0 { total -= 1 }
  }

  total
}

// These are spread evenly, along a Fibonacci spiral.
fn sample(index: Int) -> Xyz {
  z = (2.0 * F64(index) + 1.0) / F64(sample_count) - 1.0
  (radius, angle) = ((1.0 - z * z).sqrt(), 0.1 + F64(index) * pi * (3.0 - 5.0.sqrt()))
  [radius * angle.cos(), radius * angle.sin(), z]
}

fn dot(a: Xyz, b: Xyz) -> F64 { a[0] * b[0] + a[1] * b[1] + a[2] * b[2] }

fn volume(a: Xyz, b: Xyz, c: Xyz) -> F64 {
  dot([a[1] * b[2] - a[2] * b[1], a[2] * b[0] - a[0] * b[2], a[0] * b[1] - a[1] * b[0]], c)
}
