// Runs the largest input that README.md mentions: a line of a million vertices, and a ranking of as
// many places. It prints the times, and doesn't judge them, since machines differ.

import projections { Favorite, Kind, Position, Projection }

const count = 1_000_000

// A hundred turns from near one pole to near the other, which cross every seam and horizon.
fn spiral() -> List<Position> {
  var positions = List<Position>()
  for i in 0..count {
    share = F64(i) / F64(count)
    positions.push(Position(0.01 + 36_000.0 * share, 160.0 * share - 80.0))
  }

  positions
}

fn main() {
  positions = spiral()
  for (kind, pieces) in [
    (Kind.mercator, 101),
    (:conic, 101),
    (:stereographic, 1),
    (:orthographic, 101),
  ] {
    start = Clock.monotonic()
    line = Projection(kind, Position(0.0, 0.0)).project_line(positions)
    Console.print("{kind.name}: {Clock.monotonic() - start}")

    originals = line.pieces.sum(piece => piece.count(vertex => vertex.source is :original(_)))
    if originals + line.omitted.size != count { panic("a vertex was lost") }
    if line.pieces.size != pieces { panic("the line has {line.pieces.size} pieces") }
  }

  start = Clock.monotonic()
  ranked = projections.rank(positions)
  Console.print("rank: {Clock.monotonic() - start}")
  if ranked[3].projection.kind != :orthographic { panic("a map that hides half isn't last") }

  restart = Clock.monotonic()
  favored = projections.rank(positions, favorite: Favorite(:stereographic, 10.0))
  Console.print("rank with a favorite: {Clock.monotonic() - restart}")
  if favored[0].projection.kind != :stereographic { panic("the favorite isn't first") }
}
