// An area as it's drawn on a map.

import ../geometry/point { Point }
import ../lines/clip { Boundary }

// Where a vertex came from. An original has the index of its ring, and then its index in that ring.
// Bends and cuts are the ones that a line gets, and the rest close a ring along the map's edge.
pub type AreaSource = original(Int, Int) | bend | cut(Boundary) | map_edge

pub data AreaVertex { point: Point, source: AreaSource }
