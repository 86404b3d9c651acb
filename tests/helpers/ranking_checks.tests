// Checks that the tests of rankings share.

import projections { Favorite, Goal, Position, Projection, rank_among }
import ./rating_readers { described }

// Expects that without any one of the candidates, the rest keep their order and their ratings.
pub fn check_removing_each(
  candidates: [Projection],
  places: [Position],
  goal: Goal,
  favorite: Favorite?,
) {
  ranked = described(rank_among(candidates, places, goal, favorite))
  names = described(candidates.map(map => map.rate(places)))
  for removed in names {
    var others = List<Projection>()
    for i, map in candidates {
      if names[i] != removed { others.push(map) }
    }

    expect described(rank_among(others, places, goal, favorite))
      == ranked.filter(name => name != removed)
  }
}
