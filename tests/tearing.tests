// Maps that draw neighboring places at their opposite edges.

import projections { Favorite, Goal, Kind, Position, Projection, rank_among }
import random
import ./helpers/known_places { fiji, positions_of }
import ./helpers/ranking_generators { any_contest, any_margin }
import ./helpers/ranking_models { slowly_tears }
import ./helpers/rating_readers { centers, kinds }

test "a map that tears Fiji ranks below those that don't, even as the favorite" {
  (near, far) = (Position(180.0, -17.5), Position(0.0, -17.5))
  candidates = [Projection(:stereographic, near), Projection(:conic, far), Projection(:conic, near)]
  ranked = rank_among(candidates, fiji(), favorite: each(none, some(Favorite(:conic, 1.0))))
  expect kinds(ranked) == [:conic, :stereographic, :conic] and centers(ranked) == [near, near, far]
  expect ranked.map(rating => rating.tears) == [false, false, true]
  expect ranked[0].errors?.overall == 0.000190579 and ranked[2].errors?.overall == 0.000190579
}

test "a favorite that tears still passes a rival that tears" {
  (near, far) = (Position(180.0, -17.5), Position(0.0, -17.5))
  candidates = [
    Projection(:stereographic, near),
    Projection(:conic, far),
    Projection(:mercator, far),
  ]
  plain = rank_among(candidates, fiji())
  expect kinds(plain) == [:stereographic, :conic, :mercator]
  expect plain.map(rating => rating.tears) == [false, true, true]
  expect plain.filter_map(rating => rating.errors?.overall)
    == [0.000378453, 0.000190579, 0.005434978]

  expect kinds(rank_among(candidates, fiji(), favorite: Favorite(:mercator, 0.005))) == kinds(plain)
  expect kinds(rank_among(candidates, fiji(), favorite: Favorite(:mercator, 0.01)))
    == [:stereographic, :mercator, :conic]
}

test "a map that tears the places still ranks above one that omits some" {
  candidates = [
    Projection(:orthographic, Position(88.0, 0.0)),
    Projection(:conic, Position(0.0, -17.5)),
  ]
  ranked = rank_among(candidates, fiji())
  expect kinds(ranked) == [:conic, :orthographic] and ranked[1].omitted.size == 3
}

fn tears(kind: Kind, coordinates: [(F64, F64)], middle: F64 = 0.0) -> Bool {
  Projection(kind, Position(middle, 0.0)).rate(positions_of(coordinates)).tears
}

test "a map tears its places at a gap of over 180 degrees between those that it shows" {
  kind = each(Kind.all)
  has_seam = kind is :mercator | :conic
  expect tears(kind, [(170.0, 0.0), (-180.0, 0.0)]) == has_seam
  expect tears(kind, [(-91.0, 0.0), (90.0, 0.0)]) == has_seam
  expect tears(kind, [(-170.0, 0.0), (0.0, 90.0), (170.0, 0.0)]) == has_seam
  expect not tears(kind, [(170.0, 0.0), (180.0, 0.0)])
  expect not tears(kind, [(-90.0, 0.0), (90.0, 0.0)])
  expect not tears(kind, [(-120.0, 0.0), (0.0, 0.0), (120.0, 0.0)])
  expect not tears(kind, []) and not tears(kind, [(-170.0, 90.0), (170.0, 90.0)])
}

test "a gap is taken to nine decimal places" {
  expect not tears(:mercator, [(-90.0, 0.0), (90.0000000004, 0.0)])
  expect tears(:mercator, [(-90.0, 0.0), (90.0000000006, 0.0)])
}

test "a place on the seam counts on the edge where it's drawn" {
  expect not tears(:mercator, [(350.0, 0.0), (360.0, 0.0)], 180.0)
  expect tears(:mercator, [(350.0, 0.0), (0.0, 0.0)], 180.0)
  expect tears(:mercator, [(0.0, 0.0), (360.0, 0.0)], 180.0)
}

test "a rating says that its map tears exactly when the slow model does" (seed: u32) {
  var rng = random.new(seed)
  (candidates, places) = any_contest(edit rng)
  for map in candidates { expect map.rate(places).tears == slowly_tears(map, places) }
}

test "of maps that omit as many places, none that tears them ranks above one that doesn't" (
  seed: u32,
  goal: Goal,
  kind: Kind,
) {
  var rng = random.new(seed)
  (candidates, places) = any_contest(edit rng)
  margin = any_margin(edit rng, rank_among(candidates, places), goal)
  ranked = rank_among(candidates, places, goal, each(none, some(Favorite(kind, margin))))
  expect ranked
    .map(rating => (rating.omitted.size, slowly_tears(rating.projection, places)))
    .is_sorted()
}
