// Rankings with a favorite, on generated places and candidates.

import projections { Favorite, Goal, Kind, Rating, rank, rank_among }
import random
import ./helpers/ranking_checks { check_removing_each }
import ./helpers/ranking_generators { any_contest, any_margin }
import ./helpers/ranking_models { slow_ranking }
import ./helpers/rating_readers { described }

test "a ranking with a favorite is the slow model's" (seed: u32, goal: Goal, kind: Kind) {
  var rng = random.new(seed)
  (candidates, places) = any_contest(edit rng)
  plain = rank_among(candidates, places, goal)
  for _ in 0..8 {
    favorite = Favorite(kind, any_margin(edit rng, plain, goal))
    expect described(rank_among(candidates, places, goal, favorite))
      == described(slow_ranking(plain, goal, favorite))
  }

  fitted = rank(places, goal) catch _ { return }
  favorite = Favorite(kind, any_margin(edit rng, fitted, goal))
  expect described(rank(places, goal, favorite)) == described(slow_ranking(fitted, goal, favorite))
}

test "a favorite's maps keep their ratings and their order, and so do the rest" (
  seed: u32,
  goal: Goal,
  kind: Kind,
) {
  var rng = random.new(seed)
  (candidates, places) = any_contest(edit rng)
  plain = rank_among(candidates, places, goal)
  ranked = rank_among(candidates, places, goal, Favorite(kind, any_margin(edit rng, plain, goal)))
  for is_mine in [true, false] {
    expect described(ranked.filter(rating => (rating.projection.kind == kind) == is_mine))
      == described(plain.filter(rating => (rating.projection.kind == kind) == is_mine))
  }
}

test "naming a favorite or widening its margin never moves it down" (
  seed: u32,
  goal: Goal,
  kind: Kind,
) {
  var rng = random.new(seed)
  (candidates, places) = any_contest(edit rng)
  plain = rank_among(candidates, places, goal)
  var before = indexes_of(kind, plain)
  for margin in List.filled_by(8, _ => any_margin(edit rng, plain, goal)).sorted() {
    after = indexes_of(kind, rank_among(candidates, places, goal, Favorite(kind, margin)))
    expect after.size == before.size
    for i, index in after { expect index <= before[i] }
    before = after
  }
}

fn indexes_of(kind: Kind, ratings: [Rating]) -> List<Int> {
  List.filled_by(ratings.size, i => i).filter(i => ratings[i].projection.kind == kind)
}

test "with a favorite, adding or removing a candidate never reorders the others" (
  seed: u32,
  goal: Goal,
  kind: Kind,
) {
  var rng = random.new(seed)
  (candidates, places) = any_contest(edit rng)
  favorite = Favorite(kind, any_margin(edit rng, rank_among(candidates, places, goal), goal))
  check_removing_each(candidates, places, goal, favorite)
}
