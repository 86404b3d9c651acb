// Compares projections by how well they show a set of places.

part of projections

// What a map should keep true. `overall` weighs the stretch in every direction, so it covers both.
pub type Goal = overall | area | angle

// Rates your own projections, and returns the best first. One that omits fewer places always comes
// first, and then one that doesn't tear them. Ties go by the goal's error, then the overall error,
// and then the order that you gave. Of those that omit as many and tear alike, a map of your
// favorite kind passes any that it's within the margin of.
pub fn rank_among(
  candidates: [Projection],
  places: [Position],
  goal: Goal = :overall,
  favorite: Favorite? = none,
) -> List<Rating> {
  claim is_permutation(result, candidates.map(candidate => candidate.rate(places)))

  // No projection wins by leaving places out.
  claim every i in 1..result.size { result[i - 1].omitted.size <= result[i].omitted.size }
  claim is_untorn_first(result)
  claim is_least_distorted_first(result, goal, favorite)
  claim if favorite is some(usual) { keeps_to_margin(result, goal, usual) }

  // Sorts are stable, so the first one settles the second's ties.
  by_error = candidates
    .map(candidate => candidate.rate(places))
    .sorted_by(
      rating => (rating.score(goal, favorite), rating.error_in(goal), rating.error_in(:overall))
    )

  // The claims' order holds of any two after the first sort, and the second keeps it for ties.
  prove every later in 0..by_error.size {
    every earlier in 0..later {
      not is_due_ahead(by_error[later], by_error[earlier], goal, favorite)
    }
  } by {
    scores_follow_the_rules(by_error[later], by_error[earlier], goal, favorite)
  }

  by_error.sorted_by(rating => (rating.omitted.size, rating.tears))
}

// The lower is the better. It doesn't depend on the winner, or removing that map could reorder the
// others. A map with no errors scores infinity, whatever its kind.
fn Rating.score(self, goal: Goal, favorite: Favorite?) -> F64 {
  error = @error_in(goal)
  if favorite is some(usual) and usual.kind == @projection.kind {
    error - usual.head_start()
  } else {
    error
  }
}

fn Rating.error_in(self, goal: Goal) -> F64 {
  errors = @errors else return F64.infinity()
  match goal {
    :overall => errors.overall
    :area => errors.area
    :angle => errors.angle_degrees
  }
}
