// A slow model of a drawn edge. It projects many positions along the edge one by one, and knows
// nothing of horizons, seams or singularities.

import projections { Point, Position, Projection }
import ./plain_geometry { Polylines, degrees_between, gap, halfway, mix, position_at, xyz }

data Edge { map: Projection, from: Position, to: Position, accuracy: F64 }

// The stretches of an edge that are visible, and that don't jump across the map.
pub fn trace_edge(map: Projection, from: Position, to: Position, accuracy: F64) -> Polylines {
  edge = Edge { map, from, to, accuracy }
  var runs: Polylines = [[]]
  if edge.point_at(0.0) is some(point) { runs[0].push(point) }
  for step in 0..128 {
    edge.walk(edit runs, F64(step) / 128.0, F64(step + 1) / 128.0)
  }

  runs.filter(run => not run.is_empty())
}

fn Edge.point_at(self, share: F64) -> Point? {
  angle = max(degrees_between(@from, @to).to_radians(), 1e-9)
  inside = mix(xyz(@from), ((1.0 - share) * angle).sin(), xyz(@to), (share * angle).sin())
  position = if share == 0.0 { @from } else if share == 1.0 { @to } else { position_at(inside) }
  @map.project(position) catch _ { return none }
}

// Adds the points after `low`, up to and including `high`.
fn Edge.walk(self, edit runs: Polylines, low: F64, high: F64) {
  middle = (low + high) / 2.0
  end = @point_at(high)
  is_even = match (@point_at(low), @point_at(middle), end) {
    (some(a), some(b), some(c)) => gap(b, halfway(a, c)) <= @accuracy
    (none, none, none) => true
    else => false
  }

  if not is_even and high - low > 1e-13 {
    @walk(edit runs, low, middle)
    return @walk(edit runs, middle, high)
  }

  if not is_even { runs.push([]) }
  if end is some(point) { runs[runs.size - 1].push(point) }
}
