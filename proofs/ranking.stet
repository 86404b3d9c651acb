// For the proof of `rank_among`: sorting by score gives the order that its claims ask for.

part of projections

spec fn is_due_ahead(rating: Rating, other: Rating, goal: Goal, favorite: Favorite?) -> Bool {
  (is_less_distorted(rating, other, goal) and not is_favored_over(other, rating, favorite))
    or (favorite is some(usual) and wins_by_margin(rating, other, goal, usual))
}

proof fn scores_follow_the_rules(rating: Rating, other: Rating, goal: Goal, favorite: Favorite?) {
  claim if is_less_distorted(rating, other, goal) and not is_favored_over(other, rating, favorite) {
    rating.score(goal, favorite) <= other.score(goal, favorite)
  }

  claim if favorite is some(usual) and wins_by_margin(rating, other, goal, usual) {
    rating.score(goal, favorite) < other.score(goal, favorite)
  }

  if favorite is some(usual) {
    head_start_is_the_margin(usual, rating.error_in(goal), other.error_in(goal))
    head_start_is_the_margin(usual, other.error_in(goal), rating.error_in(goal))
  }
}

proof fn head_start_is_the_margin(favorite: Favorite, error: F64, rival: F64) {
  spec is_in_range = are_moderate(error, rival, favorite.margin)
  spec score = error - favorite.head_start()

  claim if is_in_range and error <= rival { score < rival }
  claim if is_in_range and error - rival <= favorite.margin - 1e-9 { score < rival }
  claim if is_in_range and error - rival >= favorite.margin + 1e-9 { score > rival }
}
