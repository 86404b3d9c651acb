// Rankings with a favorite, on generated places and candidates.

import projections { Favorite, Goal, Kind, Position, Projection, Rating, rank, rank_among }
import random
import ./helpers/generators { any_position, any_projection, between }
import ./helpers/plain_geometry { travel }

// The places are often close together, so that most maps show them all. The candidates often share
// a latitude, so that many tie, and one may be there twice.
pub fn any_contest(edit rng: random.Rng) -> (List<Projection>, List<Position>) {
  middle = any_position(edit rng)
  is_local = rng.below(2) == 0
  places = List.filled_by(rng.below(5), _ => {
    if not is_local { return any_position(edit rng) }
    travel(middle, between(edit rng, 0.0, 360.0), between(edit rng, 0.0, 10.0))
  })

  candidates = List.filled_by(8, _ => {
    kind = Kind.all[rng.below(4)]
    if rng.below(2) == 0 { return any_projection(edit rng, kind) }
    Projection(kind, Position(F64(rng.below(4)) * 90.0, middle.latitude.clamp(-89.0, 89.0)))
  })

  (candidates, places)
}

// It's often the difference between two of the errors, or just to one side of that.
pub fn any_margin(edit rng: random.Rng, ratings: [Rating], goal: Goal) -> F64 {
  errors = ratings.filter_map(rating => error_of(rating, goal)).filter(error => error.is_finite())
  if errors.is_empty() or rng.below(4) == 0 {
    return [0.0, 5e-324, 0.01, 1.0, 180.0, 1e20, F64.max_value()][rng.below(7)]
  }

  gap = difference(errors[rng.below(errors.size)], errors[rng.below(errors.size)])
  (gap + [0.0, 0.0, 1e-9, 4e-10, 1e-14][rng.below(5)]).abs()
}

fn error_of(rating: Rating, goal: Goal) -> F64? {
  errors = try rating.errors
  match goal {
    :overall => errors.overall
    :area => errors.area
    :angle => errors.angle_degrees
  }
}

// This rounds by printing, so that it shares no arithmetic with the package.
fn difference(error: F64, other: F64) -> F64 {
  if not (error - other).is_finite() { return error - other }
  (error - other).to_fixed(9).to_float() else panic("it's a number")
}

// The ticket's rule for first place, applied again and again to the maps that are left.
fn slow_ranking(plain: [Rating], goal: Goal, favorite: Favorite) -> List<Rating> {
  var left = copy plain, ranked = List<Rating>()
  while not left.is_empty() {
    winner = left[0]
    close = left.find_where(rating => {
      (some(error), some(best)) = (error_of(rating, goal), error_of(winner, goal)) else return false
      rating.projection.kind == favorite.kind
        and rating.omitted.size == winner.omitted.size
        and rating.tears == winner.tears
        and difference(error, best) <= favorite.margin
    })

    ranked.push(left.remove(close else 0))
  }

  ranked
}

// All that a caller can read of each rating.
fn described(ratings: [Rating]) -> List<Text> {
  ratings.map(rating => {
    map = rating.projection
    parallels = map.parallels.map(pair => "{pair}") else ""
    errors = rating.errors.map(each_error => "{each_error}") else ""
    name = "{map.kind} {map.center.longitude} {map.center.latitude} {parallels}"
    "{name} {rating.omitted} {rating.tears} {errors}"
  })
}

test "a ranking with a favorite is the slow model's" (seed: u32, goal: Goal, kind: Kind) {
  var rng = random.new(seed)
  (candidates, places) = any_contest(edit rng)
  plain = rank_among(candidates, places, goal)
  for _ in 0..8 {
    favorite = Favorite(kind, any_margin(edit rng, plain, goal))
    expect described(rank_among(candidates, places, goal, favorite))
      == described(slow_ranking(plain, goal, favorite))
  }

  fitted = rank(places, goal) catch _ { return }
  favorite = Favorite(kind, any_margin(edit rng, fitted, goal))
  expect described(rank(places, goal, favorite)) == described(slow_ranking(fitted, goal, favorite))
}

test "a favorite's maps keep their ratings and their order, and so do the rest" (
  seed: u32,
  goal: Goal,
  kind: Kind,
) {
  var rng = random.new(seed)
  (candidates, places) = any_contest(edit rng)
  plain = rank_among(candidates, places, goal)
  ranked = rank_among(candidates, places, goal, Favorite(kind, any_margin(edit rng, plain, goal)))
  for is_mine in [true, false] {
    expect described(ranked.filter(rating => (rating.projection.kind == kind) == is_mine))
      == described(plain.filter(rating => (rating.projection.kind == kind) == is_mine))
  }
}

test "naming a favorite or widening its margin never moves it down" (
  seed: u32,
  goal: Goal,
  kind: Kind,
) {
  var rng = random.new(seed)
  (candidates, places) = any_contest(edit rng)
  plain = rank_among(candidates, places, goal)
  var before = indexes_of(kind, plain)
  for margin in List.filled_by(8, _ => any_margin(edit rng, plain, goal)).sorted() {
    after = indexes_of(kind, rank_among(candidates, places, goal, Favorite(kind, margin)))
    expect after.size == before.size
    for i, index in after { expect index <= before[i] }
    before = after
  }
}

fn indexes_of(kind: Kind, ratings: [Rating]) -> List<Int> {
  List.filled_by(ratings.size, i => i).filter(i => ratings[i].projection.kind == kind)
}

test "with a favorite, adding or removing a candidate never reorders the others" (
  seed: u32,
  goal: Goal,
  kind: Kind,
) {
  var rng = random.new(seed)
  (candidates, places) = any_contest(edit rng)
  favorite = Favorite(kind, any_margin(edit rng, rank_among(candidates, places, goal), goal))
  ranked = described(rank_among(candidates, places, goal, favorite))
  names = described(candidates.map(map => map.rate(places)))
  for removed in names {
    var others = List<Projection>()
    for i, map in candidates {
      if names[i] != removed { others.push(map) }
    }

    expect described(rank_among(others, places, goal, favorite))
      == ranked.filter(name => name != removed)
  }
}
