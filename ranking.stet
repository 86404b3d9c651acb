// Puts projections in order, by how well they show a set of places.

part of projections

// What a map should keep true. `overall` weighs the stretch in every direction, so it covers both.
pub type Goal = overall | area | angle

// Fits one projection of each kind to the places, and returns the best first, as `rank_among` does.
pub fn rank(places: [Position], goal: Goal = :overall, favorite: Favorite? = none) -> List<Rating>
    fails NoPlaces {
  claim fails == places.is_empty()
  claim if succeeds {
    result.size == 4 and every kind: Kind { result.any(rating => rating.projection.kind == kind) }
  }

  // No projection wins by leaving places out, or by a goal other than the one that was asked for.
  claim if succeeds {
    every i in 1..result.size { result[i - 1].omitted.size <= result[i].omitted.size }
  }

  claim if succeeds { is_untorn_first(result) }
  claim if succeeds { is_least_distorted_first(result, goal, favorite) }
  claim if succeeds and favorite is some(usual) { keeps_to_margin(result, goal, usual) }

  // What's ranked is the fitted maps, as they show all of these places.
  claim if succeeds {
    every rating in result {
      identical(rating, Projection.fitted(rating.projection.kind, places).rate(places))
    }
  }

  rank_among(Kind.all.map(kind => Projection.fitted(kind, places)), places, goal, favorite)
}

// Rates your own projections, and returns the best first. This is the whole order, in which each
// line only settles the ties that those above it leave:
// 1. The map that omits the fewest places.
// 2. One that doesn't tear them.
// 3. The lowest error for your goal, except that a map of your favorite kind passes any of another
//    kind that it's within the margin of.
// 4. The lowest overall error.
// 5. The order that you gave.
pub fn rank_among(
  candidates: [Projection],
  places: [Position],
  goal: Goal = :overall,
  favorite: Favorite? = none,
) -> List<Rating> {
  claim is_permutation(result, candidates.map(candidate => candidate.rate(places)))

  // No projection wins by leaving places out.
  claim every i in 1..result.size { result[i - 1].omitted.size <= result[i].omitted.size }
  claim is_untorn_first(result)
  claim is_least_distorted_first(result, goal, favorite)
  claim if favorite is some(usual) { keeps_to_margin(result, goal, usual) }

  // Sorts are stable, so this goes by lines 3 to 5 first, and then by lines 1 and 2. One sort won't
  // do, since a key that has a NaN anywhere in it goes last. That no error is NaN is only tested,
  // so lines 1 and 2 could no longer be proved.
  by_error = candidates
    .map(candidate => candidate.rate(places))
    .sorted_by(rating => rating.error_key(goal, favorite))

  // The claims' order holds of any two after the first sort, and the second keeps it for ties.
  prove every later in 0..by_error.size {
    every earlier in 0..later {
      not is_due_ahead(by_error[later], by_error[earlier], goal, favorite)
    }
  } by {
    scores_follow_the_rules(by_error[later], by_error[earlier], goal, favorite)
  }

  by_error.sorted_by(rating => (rating.omitted.size, rating.tears))
}

// Lines 3 and 4 of the order. A very wide margin rounds its kind's scores to the same number, so
// the error itself comes next.
fn Rating.error_key(self, goal: Goal, favorite: Favorite?) -> (F64, F64, F64) {
  (@score(goal, favorite), @error_in(goal), @error_in(:overall))
}

// The error for the goal, less a favorite's head start. It doesn't depend on the winner, or
// removing that map could reorder the others. A map with no errors scores infinity, whatever its
// kind.
fn Rating.score(self, goal: Goal, favorite: Favorite?) -> F64 {
  error = @error_in(goal)
  if favorite is some(usual) and usual.kind == @projection.kind {
    error - usual.head_start()
  } else {
    error
  }
}

fn Rating.error_in(self, goal: Goal) -> F64 {
  errors = @errors else return F64.infinity()
  match goal {
    :overall => errors.overall
    :area => errors.area
    :angle => errors.angle_degrees
  }
}
