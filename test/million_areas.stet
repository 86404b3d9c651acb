// Fills areas of a million short edges, in one ring and in ten thousand. It prints the times, and
// doesn't judge them, since machines differ.

import projections { Kind, Position, Projection }

const count = 1_000_000

// A wavy coast around the north pole, which crosses every seam and horizon.
fn coast() -> List<Position> {
  List.filled_by(count, i => {
    longitude = 0.0001 + 360.0 * F64(i) / F64(count)
    Position(longitude, 30.0 + 10.0 * (50.0 * longitude).to_radians().sin())
  })
}

// Every edge of this comb crosses a meridian, so it has half a million teeth.
fn comb(longitude: F64) -> List<Position> {
  teeth = List.filled_by(count, i => {
    Position(longitude + if i % 2 == 0 { 0.01 } else { -0.01 }, 10.0 + 50.0 * F64(i) / F64(count))
  })

  teeth + [Position(longitude + 1.0, 60.0), Position(longitude + 1.0, 10.0)]
}

// A hundred rows of a hundred. One column is across the seam, and two are across the horizon.
fn islands() -> List<List<Position>> {
  List.filled_by(10_000, island => {
    (longitude, latitude) = (3.6 * F64(island % 100), 1.6 * F64(island / 100) - 79.2)
    List.filled_by(100, i => {
      angle = (1.8 + 3.6 * F64(i)).to_radians()
      Position(longitude + 0.5 * angle.cos(), latitude + 0.5 * angle.sin())
    })
  })
}

// The world's box, with a million positions on its east side, in the northern hemisphere.
fn world_box() -> List<Position> {
  east = List.filled_by(count, i => Position(180.0, 10.0 + 70.0 * F64(i) / F64(count)))
  [Position(-180.0, 90.0), Position(-180.0, -90.0), Position(180.0, -90.0)]
    + east
    + [Position(180.0, 90.0)]
}

// Ten thousand circles around the stereographic's far point, which each run to it and back.
fn contours() -> List<List<Position>> {
  List.filled_by(10_000, contour => {
    radius = 30.0 + 0.001 * F64(contour)
    circle = List.filled_by(100, i => {
      angle = (360.0 * F64(i % 99) / 99.0).to_radians()
      Position(180.0 + radius * angle.cos(), radius * angle.sin())
    })

    circle + [Position(180.0, 0.0)]
  })
}

fn fill(name: Str, kind: Kind, rings: [List<Position>], expected_rings: Int) {
  start = Clock.monotonic()
  area = Projection(kind, Position(0.0, 0.0)).project_area(rings)
  Console.print("{name}, {kind.name}: {Clock.monotonic() - start}")

  originals = area.rings.sum(ring => ring.count(vertex => vertex.source is :original(_, _)))
  if originals + area.omitted.size != rings.sum(ring => ring.size) { panic("a vertex was lost") }
  if area.rings.size != expected_rings { panic("the area has {area.rings.size} rings") }
}

fn main() {
  for (kind, edge, comb_rings, island_rings) in [
    (Kind.mercator, 180.0, 500_001, 10_100),
    (:conic, 180.0, 500_001, 10_100),
    (:stereographic, 180.0, 1, 10_000),
    (:orthographic, 90.0, 500_000, 5_100),
  ] {
    fill("coast", kind, [coast()], 1)
    fill("comb", kind, [comb(edge)], comb_rings)
    fill("islands", kind, islands(), island_rings)
  }

  fill("ocean", :mercator, [world_box()], 3)

  // Each has its own ring, and the outside of an even number adds the one outline.
  area = Projection(:stereographic, Position(0.0, 0.0)).project_area(contours(), side: :outside)
  edge = area.rings.sum(ring => ring.count(vertex => vertex.source == :map_edge))
  if area.rings.size != 10_001 or edge > 2 * 65_536 { panic("the area has {edge} edge vertices") }
}
