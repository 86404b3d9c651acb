// Compares a projected area with the slow model of its rings, and with the lines that they give.

import projections { AreaSource, AreaVertex, Point, Position, Projection, Side }
import random
import ./area_generators { any_probe }
import ./area_readers { is_filled }
import ./enclosure_model { Model }
import ./plain_geometry { Polylines, degrees_between, is_within }

// Expects that points are filled exactly when the models put their places in the area, unless
// they're near a border.
pub fn check_fill(
  edit rng: random.Rng,
  map: Projection,
  rings: [List<Position>],
  models: [Model],
  tolerance: F64,
  side: Side,
) {
  area = map.project_area(rings, tolerance, side)
  for _ in 0..24 {
    point = any_probe(edit rng, map, area, tolerance)
    place = place_at(map, point)
    is_in_area = place is some(on_map)
      and (models.count(model => model.encloses(on_map)) % 2 == 1) == (side == :inside)

    expect is_filled(area, point) == is_in_area or is_near_a_border(map, rings, point, tolerance)
  }
}

// `invert` reaches a little further toward a singularity than the map does.
pub fn place_at(map: Projection, point: Point) -> Position? {
  place = map.invert(point) catch _ { return none }
  if map.obstacle(place) is none { place } else { none }
}

// The borders and the edge are drawn ten times as finely, and that tenth is allowed for.
pub fn is_near_a_border(
  map: Projection,
  rings: [List<Position>],
  point: Point,
  tolerance: F64,
) -> Bool {
  edge = map.project_area([], tolerance / 10.0, :outside).rings[0].map(vertex => vertex.point)
  borders = borders_of(map, rings, tolerance / 10.0) + [edge + [edge[0]]]
  is_within(borders, point, 1.1 * tolerance)
    or rings.any(ring => is_within_rounding(map, ring, point, tolerance))
}

// README.md lets rounding move an edge whose ends are d degrees short of opposite by 1e-13 / d
// radii. The model's own edge sways as much, and the stereographic stretches that far beyond the
// tolerance.
fn is_within_rounding(map: Projection, ring: [Position], point: Point, tolerance: F64) -> Bool {
  stretch = map.distortion(place_at(map, point) else return false).max_scale
  for i, from in ring {
    to = ring[(i + 1) % ring.size]
    lack = 180.0 - degrees_between(from, to)
    if from.longitude == to.longitude or lack > 1.0 { continue }

    edge = borders_of(map, [[from, to]], tolerance / 10.0)
    if is_within(edge, point, 1.1 * tolerance + stretch * 1e-13 / lack) { return true }
  }

  false
}

pub fn borders_of(map: Projection, rings: [List<Position>], tolerance: F64) -> Polylines {
  pieces = rings.flat_map(ring => map.project_line(ring + [ring[0]], tolerance).pieces)
  pieces.map(piece => piece.map(vertex => vertex.point))
}

// Expects that two positions with only bends between them are the ends of one of the given edges.
pub fn check_order(vertices: [AreaVertex], rings: [List<Position>]) {
  sources = vertices.map(vertex => vertex.source).filter(source => source != :bend)
  for i, source in sources {
    next = sources[(i + 1) % sources.size]
    if source is :original(ring, index) and next is :original(_, _) {
      expect next == :original(ring, (index + 1) % rings[ring].size)
    }
  }
}

// What a ring gives as a line that comes back to its start, with the two ends joined there.
pub fn pieces_of(
  map: Projection,
  ring: Int,
  positions: [Position],
  tolerance: F64,
) -> List<List<AreaVertex>> {
  var pieces = map.project_line(positions + [positions[0]], tolerance).pieces
  if map.obstacle(positions[0]) is none {
    _ = pieces[pieces.size - 1].pop()
    if pieces.size > 1 {
      pieces = pieces[1..pieces.size - 1] + [pieces[pieces.size - 1] + pieces[0]]
    }
  }

  pieces.map(piece => piece.map(vertex => {
    source: AreaSource = match vertex.source {
      :original(index) => :original(ring, index)
      :bend => :bend
      :cut(boundary) => :cut(boundary)
    }

    AreaVertex { point: vertex.point, source }
  }))
}
