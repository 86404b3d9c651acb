// Reads a projected area as a program that fills it would.

import projections { Area, AreaVertex, Point, Projection }
import ./known_places { positions_of }
import ./plain_geometry { gap }

// The even-odd rule, by a ray that runs east from the point.
pub fn is_filled(area: Area, point: Point) -> Bool {
  var crossings = 0
  for ring in area.rings {
    var a = ring[ring.size - 1].point
    for vertex in ring {
      b = vertex.point
      if (a.y > point.y) != (b.y > point.y) {
        if a.x + (point.y - a.y) / (b.y - a.y) * (b.x - a.x) > point.x { crossings += 1 }
      }

      a = b
    }
  }

  crossings % 2 == 1
}

// Says for each place whether the point that it projects to is filled.
pub fn fills(map: Projection, area: Area, places: [(F64, F64)]) -> List<Bool> {
  positions_of(places).map(place => is_filled(area, map.project(place)))
}

// The size of a ring that doesn't cross itself, in square radii.
pub fn measure(ring: [AreaVertex]) -> F64 {
  var twice = 0.0
  for i, vertex in ring {
    next = ring[(i + 1) % ring.size].point
    twice += vertex.point.x * next.y - vertex.point.y * next.x
  }

  twice.abs() / 2.0
}

pub fn length_along_the_edge(ring: [AreaVertex]) -> F64 {
  var length = 0.0
  for i, from in ring {
    to = ring[(i + 1) % ring.size]
    if from.source == :map_edge or to.source == :map_edge { length += gap(from.point, to.point) }
  }

  length
}

// Lists each ring's vertices, as in "seam 0.3 0.0 seam edge | 1.0". Bends are left out, and "edge"
// stands for one or more vertices of the map's edge.
pub fn sketch(area: Area) -> Text {
  rings = area.rings.map(ring => {
    var words = List<Text>()
    for vertex in ring {
      match vertex.source {
        :original(given, index) => words.push("{given}.{index}")
        :bend => {}
        :cut(boundary) => words.push(boundary.name)
        :map_edge => if words.last() != "edge" { words.push("edge") }
      }
    }

    words.join(" ")
  })

  rings.join(" | ")
}
