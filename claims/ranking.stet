// The definitions that `rank` and `rank_among` state their claims with.

part of projections

// Of any two that omit as many places, the earlier only tears them if the later does too.
spec fn is_untorn_first(ratings: [Rating]) -> Bool {
  every later in 0..ratings.size {
    every earlier in 0..later {
      ratings[earlier].omitted.size != ratings[later].omitted.size
        or not ratings[earlier].tears
        or ratings[later].tears
    }
  }
}

// They omit as many places, and both tear them or neither does.
spec fn are_peers(rating: Rating, other: Rating) -> Bool {
  rating.omitted.size == other.omitted.size and rating.tears == other.tears
}

// Of any two peers, the later isn't the less distorted, unless only the earlier is of the favorite
// kind.
spec fn is_least_distorted_first(ratings: [Rating], goal: Goal, favorite: Favorite?) -> Bool {
  every later in 0..ratings.size {
    every earlier in 0..later {
      not are_peers(ratings[earlier], ratings[later])
        or is_favored_over(ratings[earlier], ratings[later], favorite)
        or not is_less_distorted(ratings[later], ratings[earlier], goal)
    }
  }
}

spec fn is_favored_over(rating: Rating, other: Rating, favorite: Favorite?) -> Bool {
  usual = favorite else return false
  rating.projection.kind == usual.kind and other.projection.kind != usual.kind
}

spec fn is_less_distorted(rating: Rating, other: Rating, goal: Goal) -> Bool {
  (some(mine), some(theirs)) = (rating.errors, other.errors) else return false

  // A NaN has no place in an order. That no error is one is only tested.
  if mine.overall.is_nan() { return false }

  (my_error, their_error) = (stated_error(mine, goal), stated_error(theirs, goal))
  my_error < their_error or (my_error == their_error and mine.overall < theirs.overall)
}

// Of any two peers, the later has no right to be ahead by the margin.
spec fn keeps_to_margin(ratings: [Rating], goal: Goal, favorite: Favorite) -> Bool {
  every later in 0..ratings.size {
    every earlier in 0..later {
      not are_peers(ratings[earlier], ratings[later])
        or not wins_by_margin(ratings[later], ratings[earlier], goal, favorite)
    }
  }
}

// Just one of the two is of the favorite kind, and the margin clearly puts `rating` ahead. What
// happens within a billionth of the margin is only tested.
spec fn wins_by_margin(rating: Rating, other: Rating, goal: Goal, favorite: Favorite) -> Bool {
  (some(mine), some(theirs)) = (rating.errors, other.errors) else return false
  (my_error, their_error) = (stated_error(mine, goal), stated_error(theirs, goal))

  if mine.overall.is_nan() or not are_moderate(my_error, their_error, favorite.margin) {
    return false
  }

  if is_favored_over(rating, other, favorite) {
    my_error <= their_error or my_error - their_error <= favorite.margin - 1e-9
  } else {
    is_favored_over(other, rating, favorite) and their_error - my_error >= favorite.margin + 1e-9
  }
}

// A proof about rounding needs a range, so larger numbers are left to the tests.
spec fn are_moderate(error: F64, other: F64, margin: F64) -> Bool {
  0.0 <= error <= 1000.0 and 0.0 <= other <= 1000.0 and margin <= 1000.0
}

// This doesn't call `error_in`, so that a slip there can't change the claims too.
spec fn stated_error(errors: Errors, goal: Goal) -> F64 {
  match goal {
    :overall => errors.overall
    :area => errors.area
    :angle => errors.angle_degrees
  }
}
