// An area as it's drawn on a map.

import ../formulas/formula { Obstacle }
import ../geometry/point { Point }
import ../lines/clip { Boundary }

// Where a vertex came from. An original has the index of its ring, and then its index in that ring.
// Bends and cuts are the ones that a line gets, and the rest close a ring along the map's edge.
pub type AreaSource = original(Int, Int) | bend | cut(Boundary) | map_edge

pub data AreaVertex { point: Point, source: AreaSource }

// A position that has no coordinates, and the reason.
pub data AreaOmission { ring: Int, index: Int, obstacle: Obstacle }

// Join the last vertex of each ring to its first, and fill all the rings together by the even-odd
// rule. No ring is empty, but one may enclose nothing.
pub data Area { rings: List<List<AreaVertex>>, omitted: List<AreaOmission> }

// How often a vertex is in some rings. The claims about areas are written in terms of this.
pub spec fn times_in(rings: [List<AreaVertex>], vertex: AreaVertex) -> Int {
  rings.sum(ring => ring.count_of(vertex))
}
