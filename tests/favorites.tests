// Rankings with a favorite, whose results are known.

import projections { BadMargin, Favorite, Goal, Kind, Position, Projection, rank, rank_among }
import ./helpers/known_places { channel, indonesia, positions_of }
import ./helpers/rating_readers { centers, kinds }

test "a favorite that's within the margin comes first, and keeps its error" {
  plain = rank(indonesia())
  expect kinds(plain) == [:mercator, :conic, :stereographic, :orthographic]
  expect plain[0].errors?.overall == 0.001469614 and plain[1].errors?.overall == 0.001965037

  ranked = rank(indonesia(), favorite: Favorite(:conic, 0.0005))
  expect kinds(ranked) == [:conic, :mercator, :stereographic, :orthographic]
  expect ranked[0].errors?.overall == 0.001965037

  unmoved = each(Favorite(:conic, 0.0004), Favorite(:mercator, 1.0))
  expect kinds(rank(indonesia(), favorite: unmoved)) == kinds(plain)
}

test "a favorite can go from last to first" {
  plain = rank(channel())
  expect kinds(plain) == [:conic, :stereographic, :orthographic, :mercator]
  expect plain.filter_map(rating => rating.errors?.overall)
    == [0.000043411, 0.000270746, 0.000382968, 0.012852868]

  expect kinds(rank(channel(), favorite: Favorite(:mercator, 0.02)))
    == [:mercator, :conic, :stereographic, :orthographic]
  expect kinds(rank(channel(), favorite: Favorite(:mercator, 0.01))) == kinds(plain)
}

test "the difference is taken to nine decimal places, and the margin isn't rounded" {
  enough = each(0.000227335, 0.0002273351)
  expect kinds(rank(channel(), favorite: Favorite(:stereographic, enough)))
    == [:stereographic, :conic, :orthographic, :mercator]

  too_little = each(0.000227334, 0.0002273349)
  expect kinds(rank(channel(), favorite: Favorite(:stereographic, too_little)))
    == [:conic, :stereographic, :orthographic, :mercator]
}

test "a favorite wins a tie for the goal, and its margin for angles is in degrees" {
  plain = rank(channel(), :angle)
  expect kinds(plain) == [:stereographic, :mercator, :conic, :orthographic]
  expect plain[..3].filter_map(rating => rating.errors?.angle_degrees) == [0.0, 0.0, 0.004974530]

  expect kinds(rank(channel(), :angle, Favorite(:mercator, each(0.0, -0.0))))
    == [:mercator, :stereographic, :conic, :orthographic]
  expect kinds(rank(channel(), :angle, Favorite(:conic, 0.005)))
    == [:conic, :stereographic, :mercator, :orthographic]
  expect kinds(rank(channel(), :angle, Favorite(:conic, 0.004))) == kinds(plain)
}

test "several maps of the favorite kind go ahead together, and there needn't be any" {
  (on_equator, north) = (Position(115.0, 0.0), Position(115.0, 3.0))
  candidates = [
    Projection(:mercator, on_equator),
    Projection(:stereographic, on_equator),
    Projection(:mercator, north),
    Projection.conic(on_equator, -5.0, 5.0),
  ]

  plain =
    rank_among(candidates, indonesia(), favorite: each(none, some(Favorite(:orthographic, 0.005))))
  expect kinds(plain) == [:conic, :mercator, :mercator, :stereographic]
  expect centers(plain[1..3]) == [north, on_equator]

  // The widest margins swamp the errors that they're taken from.
  margin = each(0.005, 1e20, F64.max_value())
  ranked = rank_among(candidates, indonesia(), favorite: Favorite(:mercator, margin))
  expect kinds(ranked) == [:mercator, :mercator, :conic, :stereographic]
  expect centers(ranked[..2]) == [north, on_equator]
}

test "a favorite that shows no place neither gains nor loses" {
  favorite = Favorite(each(Kind.mercator, Kind.conic), each(0.0, 1.0, F64.max_value()))
  candidates = [Projection(:conic, Position(0.0, 45.0)), Projection(:mercator, Position(0.0, 0.0))]
  (pole, goal) = ([Position(0.0, 90.0)], each(Goal.all))
  expect kinds(rank_among(candidates, pole, goal, favorite)) == [:conic, :mercator]
  expect kinds(rank_among(candidates, [], goal, favorite)) == [:conic, :mercator]
  expect rank_among([], pole, goal, favorite).is_empty()
}

test "a margin that's negative or isn't finite is refused" {
  margin = each(-0.001, -1e-300, F64.nan(), F64.infinity(), -F64.infinity())
  expect Favorite(each(Kind.all), margin) fails BadMargin { .. }
}

test "a favorite doesn't win by hiding a place, but passes those that hide as many" {
  places = positions_of([(0.0, -90.0), (0.0, -70.0), (120.0, -65.0), (-120.0, -75.0)])
  expect kinds(rank(places))[2..] == [:conic, :mercator]

  ranked = rank(places, favorite: Favorite(:mercator, 1.0))
  expect kinds(ranked) == kinds(rank(places))[..2] + [:mercator, :conic]
  expect ranked.map(rating => rating.omitted.size) == [0, 0, 1, 1]
}

test "a favorite that's too far behind the winner stands as it would without that map" {
  favorite = Favorite(:mercator, 0.0127)
  ranked = rank(channel(), favorite: favorite)
  expect kinds(ranked) == [:conic, :mercator, :stereographic, :orthographic]

  others = rank(channel())[1..].map(rating => rating.projection)
  expect kinds(rank_among(others, channel(), favorite: favorite)) == kinds(ranked[1..])
}

test "no margin makes up for a place on the horizon" {
  candidates = Kind.all.map(kind => Projection(kind, Position(0.0, 0.0)))
  favorite = Favorite(:orthographic, each(1000.0, F64.max_value()))
  ranked = rank_among(candidates, [Position(90.0, 50.0)], each(Goal.overall, Goal.area), favorite)
  expect kinds(ranked)[3] == :orthographic
}
