// Maps that draw neighboring places at their opposite edges.

import projections { Favorite, Position, Projection, Rating, rank_among }
import ./filling { ring_of }

fn fiji() -> List<Position> {
  ring_of([(177.0, -17.0), (178.5, -18.0), (-179.0, -16.5), (-178.5, -19.0)])
}

fn names(ratings: [Rating]) -> List<Text> {
  ratings.map(rating => "{rating.projection.kind.name} {rating.projection.center.longitude}")
}

test "a map that tears Fiji ranks below those that don't, even as the favorite" {
  (near, far) = (Position(180.0, -17.5), Position(0.0, -17.5))
  candidates = [Projection(:stereographic, near), Projection(:conic, far), Projection(:conic, near)]
  ranked = rank_among(candidates, fiji(), favorite: each(none, some(Favorite(:conic, 1.0))))
  expect names(ranked) == ["conic 180", "stereographic 180", "conic 0"]
  expect ranked[0].errors?.overall == 0.000190579 and ranked[2].errors?.overall == 0.000190579
}

test "a map that tears the places still ranks above one that omits some" {
  candidates = [
    Projection(:orthographic, Position(88.0, 0.0)),
    Projection(:conic, Position(0.0, -17.5)),
  ]
  ranked = rank_among(candidates, fiji())
  expect names(ranked) == ["conic 0", "orthographic 88"] and ranked[1].omitted.size == 3
}
