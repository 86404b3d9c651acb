// Areas whose results are known.

import math { pi }
import projections { AreaOmission, AreaVertex, Kind, Obstacle, Point, Position, Projection, Side }
import ./helpers/area_readers { fills, measure, sketch }
import ./helpers/known_places { positions_of }
import ./helpers/plain_geometry { halfway }
import ./helpers/point_checks { check_points }

const triangle = [(0.0, 0.0), (60.0, 0.0), (0.0, 60.0)]
const polar_square = [(-135.0, -70.0), (-45.0, -70.0), (45.0, -70.0), (135.0, -70.0)]
const world_box = [(-180.0, -90.0), (180.0, -90.0), (180.0, 90.0), (-180.0, 90.0)]

fn map_at(kind: Kind, longitude: F64 = 0.0, latitude: F64 = 0.0) -> Projection {
  Projection(kind, Position(longitude, latitude))
}

// The points of a ring, apart from its bends.
fn corners(ring: [AreaVertex]) -> List<Point> {
  ring.filter(vertex => vertex.source != :bend).map(vertex => vertex.point)
}

fn omissions(indexes: [Int], obstacle: Obstacle) -> List<AreaOmission> {
  indexes.map(index => AreaOmission { ring: 0, index, obstacle })
}

test "a lake is left out of its land, whichever way each runs and whichever is first" {
  map = map_at(:orthographic)
  var rings: List<List<Position>> = [
    positions_of(triangle),
    positions_of([(10.0, 10.0), (20.0, 10.0), (10.0, 20.0)]),
  ]
  area = map.project_area(rings)
  expect sketch(area) == "0.0 0.1 0.2 | 1.0 1.1 1.2"
  check_points(corners(area.rings[0]), [(0.0, 0.0), (0.866025, 0.0), (0.0, 0.866025)])

  for edit ring in rings {
    if each(false, true) { ring.reverse() }
  }

  if each(false, true) { rings.reverse() }
  places = [(30.0, 10.0), (12.0, 12.0), (-10.0, 10.0)]
  expect fills(map, map.project_area(rings), places) == [true, false, false]
  expect fills(map, map.project_area(rings, side: :outside), places) == [false, true, true]
}

test "a ring across the seam is two rings" {
  map = map_at(:mercator)
  area = map.project_area([
    positions_of([(170.0, -10.0), (-170.0, -10.0), (-170.0, 10.0), (170.0, 10.0)]),
  ])
  expect sketch(area) == "seam 0.1 0.2 seam | seam 0.3 0.0 seam"
  east = [(3.141593, 0.178104), (2.967060, 0.175426), (2.967060, -0.175426), (3.141593, -0.178104)]
  check_points(corners(area.rings[1]), east)
  check_points(corners(area.rings[0]), east.reversed().map(((x, y)) => (-x, y)))
  expect fills(map, area, [(175.0, 0.0), (-175.0, 0.0), (0.0, 0.0)]) == [true, true, false]
}

const polar_places = [(0.0, -85.0), (179.0, -85.0), (-179.0, -85.0), (0.0, -60.0)]

test "a ring around a pole is closed along the bottom of Mercator" {
  map = map_at(:mercator)
  area = map.project_area([positions_of(polar_square)])
  expect sketch(area) == "seam 0.0 0.1 0.2 0.3 seam edge"
  on_edge = area.rings[0].filter(vertex => vertex.source is :cut(_) | :map_edge)
  check_points(corners(on_edge), [
    (-3.141593, -2.066566),
    (3.141593, -2.066566),
    (3.141593, -11.649129),
    (-3.141593, -11.649129),
  ])

  expect fills(map, area, polar_places) == [true, true, true, false]
}

test "a ring that runs down to the pole and back encloses nothing extra" {
  map = map_at(:mercator, each(0.0, 150.0))
  coast = positions_of([-180.0, -90.0, 0.0, 90.0, 180.0].map(longitude => (longitude, -70.0)))
  area = map.project_area([coast + positions_of([(180.0, -90.0), (-180.0, -90.0)])])
  expect fills(map, area, polar_places) == [true, true, true, false]
  expect area.omitted == omissions([5, 6], :singularity)
}

test "a ring around the stereographic's far point is filled out to the map's edge" {
  map = map_at(:stereographic, 0.0, 90.0)
  area = map.project_area([positions_of(polar_square)])
  expect sketch(area) == "0.0 0.1 0.2 0.3 | edge"
  check_points(corners(area.rings[0][..1]), [(-8.020404, 8.020404)])
  expect area.rings[1].all(vertex => vertex.point.x.hypot(vertex.point.y).is_near(229183.1, 0.05))
  expect fills(map, area, [(0.0, -85.0), (0.0, 0.0)]) == [true, false]
  expect sketch(map.project_area([positions_of(polar_square)], side: :outside)) == "0.0 0.1 0.2 0.3"
}

test "contours that are closed through the far point don't each carry the map's edge" {
  (map, count) = (map_at(:stereographic, 0.0, 90.0), each(100, 101))
  contours = List.filled_by(count, ring => {
    coast = List.filled_by(37, i => Position(10.0 * F64(i) - 180.0, -60.0 - F64(ring) / 10.0))
    coast + positions_of([(180.0, -90.0), (-180.0, -90.0)])
  })

  area = map.project_area(contours)
  expect area.rings.sum(ring => ring.size) < 125_000
  expect fills(map, area, [(10.0, -60.05), (10.0, -80.0), (10.0, 0.0)])
    == [true, count == 101, false]
}

test "a ring that leaves out less than a 40,000th of the map's edge shares the area's outline" {
  (width, expected) = each(
    (0.0089, "singularity 0.1 0.2 0.3 0.4 singularity | edge"),
    (0.0091, "singularity 0.1 0.2 0.3 0.4 singularity edge"),
  )

  map = map_at(:stereographic, 0.0, 90.0)
  coast = positions_of([10.0, 130.0, -110.0, 10.0 - width].map(longitude => (longitude, -60.0)))
  area = map.project_area([[Position(0.0, -90.0)] + coast], 100.0)
  expect sketch(area) == expected
  expect fills(map, area, [(50.0, -85.0), (50.0, 0.0)]) == [true, false]
}

test "a hidden ring gives no rings, and its outside is the whole disk" {
  map = map_at(:orthographic, 0.0, 90.0)
  area = map.project_area([positions_of(polar_square)])
  expect area.rings.is_empty() and area.omitted == omissions([0, 1, 2, 3], :hidden_side)

  sea = map.project_area([positions_of(polar_square)], side: :outside)
  expect sketch(sea) == "edge"
  expect sea.rings[0].all(vertex => vertex.point.x.hypot(vertex.point.y).is_near(1.0, 1e-15))
}

test "a time zone is filled, even where none of its positions is visible" {
  zone = positions_of([(60.0, -90.0), (60.0, 90.0), (120.0, 90.0), (120.0, -90.0)])
  flat = map_at(:mercator).project_area([zone])
  expect flat.rings.size == 1 and flat.omitted == omissions([0, 1, 2, 3], :singularity)
  (west, east, top) = (1.047198, 2.094395, 11.649129)
  check_points(corners(flat.rings[0]), [(west, -top), (west, top), (east, top), (east, -top)])

  globe = map_at(:orthographic)
  area = globe.project_area([zone])
  expect area.omitted.is_empty()
  expect fills(globe, area, [(75.0, 0.0), (45.0, 0.0)]) == [true, false]
  expect area.rings.sum(ring => measure(ring)).is_near(0.210, 0.005)
}

test "a time zone that's partly behind the western horizon is filled up to it" {
  globe = map_at(:orthographic)
  zone = positions_of([(-150.0, -90.0), (-150.0, 90.0), (-60.0, 90.0), (-60.0, -90.0)])
  area = globe.project_area([zone])
  expect area.omitted.is_empty()
  expect fills(globe, area, [(-75.0, 0.0), (-45.0, 0.0)]) == [true, false]
  expect area.rings.sum(ring => measure(ring)).is_near(0.210, 0.005)
}

test "the equator encloses the side on its left" {
  map = map_at(:mercator)
  equator = positions_of([(0.0, 0.0), (90.0, 0.0), (180.0, 0.0), (-90.0, 0.0)])
  places = [(10.0, 45.0), (10.0, -45.0)]
  expect fills(map, map.project_area([equator]), places) == [true, false]
  expect fills(map, map.project_area([equator.reversed()]), places) == [false, true]
}

test "a bow tie fills both of its wings" {
  map = map_at(:orthographic)
  area = map.project_area([positions_of([(0.0, 0.0), (20.0, 20.0), (20.0, 0.0), (0.0, 20.0)])])
  places = [(3.0, 10.0), (17.0, 10.0), (10.0, 3.0), (-30.0, 0.0)]
  expect fills(map, area, places) == [true, true, false, false]
}

fn albers() -> Projection { Projection.conic(Position(-96.0, 23.0), 29.5, 45.5) }

test "no rings give no rings, and their outside is the whole map" {
  expect albers().project_area([]).rings.is_empty()

  whole = albers().project_area([], side: :outside)
  expect sketch(whole) == "edge" and whole.rings[0].all(vertex => vertex.source == :map_edge)
  expect measure(whole.rings[0]).is_near(12.566, 0.02)
}

test "the world's box encloses the whole globe" {
  (map, side) = (
    each(albers(), map_at(:mercator), map_at(:stereographic), map_at(:orthographic)),
    each(Side.all),
  )
  expect fills(map, map.project_area([positions_of(world_box)], side: side), [(10.0, 45.0)])
    == [side == :inside]
}

test "the world's box with an island as a hole fills the sea" {
  map = map_at(each(Kind.mercator, Kind.orthographic))
  longer = positions_of([
    (180.0, 90.0),
    (-180.0, 90.0),
    (-180.0, 0.0),
    (-180.0, -90.0),
    (0.0, -90.0),
    (180.0, -90.0),
    (180.0, 90.0),
  ])

  box = each(positions_of(world_box), positions_of(world_box).reversed(), longer)
  area = map.project_area([box, positions_of([(0.0, 0.0), (20.0, 0.0), (10.0, 20.0)])])
  expect fills(map, area, [(-40.0, 0.0), (10.0, 5.0)]) == [true, false]
}

test "the world's box is the whole map, and a second one takes it away" {
  (map, box) = (albers(), positions_of(world_box))
  expect map.project_area([box]).rings.sum(ring => measure(ring)).is_near(12.566, 0.02)
  expect fills(map, map.project_area([box, box]), [(10.0, 45.0)]) == [false]
}

test "the world's box may double back along a side, and its longitudes are wrapped" {
  map = map_at(:mercator)
  doubled = positions_of(world_box[..2] + [(180.0, 30.0), (180.0, -30.0)] + world_box[2..])
  wrapped = positions_of([(-180.0, -90.0), (540.0, -90.0), (540.0, 90.0), (-180.0, 90.0)])
  expect fills(map, map.project_area([each(doubled, wrapped)]), [(10.0, 45.0)]) == [true]
}

test "a box that's over 180 degrees wide fills the other side of the world" {
  map = map_at(:mercator)
  box = positions_of([(-100.0, -10.0), (100.0, -10.0), (100.0, 10.0), (-100.0, 10.0)])
  expect fills(map, map.project_area([box]), [(170.0, 0.0), (170.0, 40.0), (0.0, 0.0)])
    == [true, true, false]
}

test "a ring that isn't quite the world's box encloses its smaller side" {
  (map, box) = (map_at(each(Kind.all)), positions_of(world_box))
  ring = each(
    positions_of([(-180.0, -23.0), (180.0, -23.0), (180.0, 23.0), (-180.0, 23.0)]),
    positions_of([(-180.0, -90.0), (180.0, -90.0), (180.0, 89.9), (-180.0, 89.9)]),
    positions_of([(-179.9, -90.0), (180.0, -90.0), (180.0, 90.0), (-179.9, 90.0)]),
    positions_of([(0.0, -90.0), (360.0, -90.0), (360.0, 90.0), (0.0, 90.0)]),
    box[..2] + [Position(179.99999999999997, 58.0)] + box[2..],
    box + box,
    box + box.reversed(),
    box + [Position(-170.0, 0.0)],
    box[..3] + [Position(-180.0, 0.0)],
    box[..3] + [Position(180.0, 0.0), box[3]],
  )

  expect fills(map, map.project_area([ring], 0.1), [(10.0, 45.0), (10.0, 0.0)]) == [false, false]
}

test "a ring of fewer than three positions encloses nothing, and keeps them" {
  (map, pair) = (albers(), positions_of([(-100.0, 30.0), (-90.0, 40.0)]))
  area = map.project_area([pair, [], copy pair[..1]])
  expect sketch(area) == "0.0 0.1 | 2.0"
  expect area.rings.all(ring => measure(ring) < 1e-15)
}

test "an area is refused for an edge that could go any way, even the closing one" {
  map = map_at(each(Kind.all))
  ring = positions_of([(10.0, 20.0), (50.0, 0.0), (-170.0, -20.0)])
  expect map.project_area([positions_of(triangle), ring]) fails :opposite_ends(1, 2)
  expect map.project_area([[], [], [ring[0], ring[2]], ring]) fails :opposite_ends(2, 0)
}

test "an area is refused for its tolerance, even if it has no rings" {
  map = map_at(each(Kind.all))
  expect map.project_area([], each(0.0, -1.0, 9e-10, F64.nan())) fails :bad_tolerance(_)
}

test "an area's tolerance is 0.001, and its side is the inside, unless others are given" {
  rings: List<List<Position>> = [positions_of(polar_square)]
  expect albers().project_area(rings) == albers().project_area(rings, 0.001, :inside)
}

test "the map's edge meets a very fine tolerance" {
  rings = map_at(:orthographic).project_area([], 1e-8, :outside).rings
  expect rings.size == 1

  for i, vertex in rings[0] {
    middle = halfway(vertex.point, rings[0][(i + 1) % rings[0].size].point)
    expect middle.x.hypot(middle.y).is_near(1.0, 1e-8)
  }
}

test "a border meets a very fine tolerance, with the points of its line" {
  (map, ring) = (map_at(:orthographic), positions_of(triangle))
  rings = map.project_area([ring], 1e-8).rings
  expect rings.size == 1 and measure(rings[0]).is_near(0.51050416, 2e-8)

  line = map.project_line(ring + [ring[0]], 1e-8).pieces[0].map(vertex => vertex.point)
  expect rings[0].map(vertex => vertex.point) == line[..line.size - 1]
}

test "a first position that's repeated at the end is a position like any other" {
  ring = positions_of(triangle) + [Position(0.0, 0.0)]
  expect sketch(map_at(:mercator).project_area([ring])) == "0.0 0.1 0.2 0.3"
  expect map_at(:orthographic, 180.0).project_area([ring]).omitted
    == omissions([0, 1, 2, 3], :hidden_side)
}

test "positions on the seam aren't joined as if they were neighbors" {
  ring = positions_of([(170.0, 0.0), (180.0, -10.0), (-170.0, 0.0), (180.0, 10.0)])
  expect sketch(map_at(:mercator).project_area([ring])) == "seam 0.2 seam | 0.3 0.0 0.1 edge"
}

test "the teeth of a comb come back as separate rings, from any start and in either direction" {
  // Its back is beyond the seam or the horizon, and three teeth reach over.
  (kind, edge, count) =
    each((Kind.mercator, 180.0, 4), (:conic, 180.0, 4), (:orthographic, 90.0, 3))
  var comb = List<Position>()
  for south in [-30.0, -5.0, 20.0] {
    comb.append(positions_of([
      (edge + 10.0, south),
      (edge - 10.0, south + 5.0),
      (edge + 10.0, south + 10.0),
    ]))
  }

  comb.push(Position(edge + 40.0, 0.0))
  if each(false, true) { comb.reverse() }
  start = each(0..10)
  area = map_at(kind).project_area([comb[start..] + comb[..start]])
  expect area.rings.size == count
  expect area.rings.count(ring => ring.count(vertex => vertex.source is :cut(_)) == 2) == 3
}

test "sides count as equal if they differ by less than a billionth of the globe" {
  // Lowering one of four corners by r radians moves 2r square radii from the south to the north.
  (difference, fills_north) =
    each((-0.99e-9, true), (0.99e-9, true), (-1.01e-9, true), (1.01e-9, false))
  corner = Position(45.0, -(difference * pi).to_degrees())
  ring = [corner] + positions_of([(135.0, 0.0), (-135.0, 0.0), (-45.0, 0.0)])
  map = map_at(each(Kind.all), 10.0, 10.0)
  places = [(10.0, 45.0), (10.0, -45.0)]
  expect fills(map, map.project_area([ring], 0.1), places) == [fills_north, not fills_north]

  // Reversed, the south is on its left.
  fills_south = difference > -1e-9
  expect fills(map, map.project_area([ring.reversed()], 0.1), places)
    == [not fills_south, fills_south]
}

test "a ring along the whole horizon fills the disk or leaves it empty" {
  map = map_at(:orthographic, 0.0, 90.0)
  equator = positions_of([(0.0, 0.0), (120.0, 0.0), (-120.0, 0.0)])
  expect fills(map, map.project_area([equator]), [(10.0, 45.0)]) == [true]
  expect fills(map, map.project_area([equator.reversed()]), [(10.0, 45.0)]) == [false]
}

test "half of the globe may be bounded by the seam, the horizon or the far point's meridian" {
  (map, west) = (map_at(each(Kind.all)), each(0.0, 90.0, -90.0, -180.0, 180.0))
  ring = positions_of([(west, 90.0), (west, -90.0), (west + 180.0, -90.0), (west + 180.0, 90.0)])
  expect fills(map, map.project_area([ring], 0.1), [(30.0, 10.0), (-30.0, 10.0)])
    == [30.0, -30.0].map(longitude => (longitude - west).floor_mod(360.0) < 180.0)
}

test "a ring that winds around a large cap many times encloses it only if they're odd" {
  (map, laps) = (map_at(each(Kind.all), 0.0, 20.0), each(1..=6))
  ring = List.filled_by(12 * laps, i => Position(30.0 * F64(i), 10.0))
  expect fills(map, map.project_area([ring], 0.1), [(5.0, 60.0), (5.0, -30.0)])
    == [laps % 2 == 1, false]
}

test "a sliver between ends that are only just short of opposite encloses nothing else" {
  map = map_at(each(Kind.all), each(0.0, 100.0), each(0.0, 40.0))
  (from, to) = each(((0.0, 0.0), (179.999998, 0.0)), ((0.0, -90.0), (90.0, 89.999998)))
  expect fills(map, map.project_area([positions_of([from, to])], 0.01), [(50.0, 30.0)]) == [false]
}

test "a ring of two positions is refused exactly when a line would refuse its edge" {
  map = map_at(each(Kind.all))
  opposite = positions_of(each([(10.0, 20.0), (-170.0, -20.0)], [(0.0, 90.0), (30.0, -90.0)]))
  expect map.project_line(opposite) fails :opposite_ends(0)
  expect map.project_area([opposite]) fails :opposite_ends(0, 0)

  meridian = positions_of([(30.0, 90.0), (30.0, -90.0)])
  expect map.project_line(meridian) succeeds
  expect map.project_area([meridian]) succeeds
}

test "parts that the ring's own border joins along the map's edge are filled, and keep its order" {
  // Two teeth reach over the seam, and the border runs along it from one to the other.
  map = map_at(:mercator)
  teeth = [
    (180.0, -30.0),
    (170.0, -20.0),
    (180.0, -10.0),
    (180.0, 10.0),
    (170.0, 20.0),
    (180.0, 30.0),
  ]
  area = map.project_area([positions_of(teeth + [(-160.0, 0.0)])])
  expect sketch(area).contains("0.1 0.2 0.3 0.4")
  expect fills(map, area, [(175.0, -20.0), (175.0, 20.0), (179.0, 0.0), (-170.0, 0.0)])
    == [true, true, false, true]
}
