// Compares projections by how well they show a set of places.

part of projections

// What a map should keep true. `overall` weighs the stretch in every direction, so it covers both.
pub type Goal = overall | area | angle

// Each is a root mean square over the places that a projection shows, to nine decimal places, so 0
// is perfect. A place on the orthographic's horizon is squashed flat, which makes `overall` and
// `area` infinite.
pub data Errors {
  // Of the logarithms of the largest and smallest scales, which is the Airy-Kavrayskiy measure.
  // 0.01 means that lengths are typically 1% off.
  overall: F64,
  // Of the logarithm of the area scale, so that doubling an area is as bad as halving it.
  area: F64,
  angle_degrees: F64,
}

pub data Rating {
  projection: Projection,
  omitted: List<Omission>,
  // Whether the seam parts the places that are shown. It does if, from the map's west edge to its
  // east, there's a gap of over 180 degrees of longitude between one place and the next.
  tears: Bool,
  // This is none if the projection shows none of the places.
  errors: Errors?,
}

// Measures how well a projection shows some places.
pub fn Projection.rate(self, places: [Position]) -> Rating {
  claim identical(result.projection, self) and result.omitted == @omissions(places)
  claim (result.errors is none) == (result.omitted.size == places.size)
  claim result.tears == (@kind is :mercator | :conic and @has_wide_gap(places))

  var omitted = List<Omission>(), lengths = 0.0, areas = 0.0, angles = 0.0
  var gap = MiddleGap {}
  for index, place in places {
    // This is what the lemma after the loop starts from.
    invariant @has_middle_gap(places[..index], gap)

    stretch = @distortion(place) catch obstacle {
      omitted.push(Omission { index, obstacle })
      continue
    }

    lengths += (stretch.max_scale.ln().powi(2) + stretch.min_scale.ln().powi(2)) / 2.0
    areas += stretch.area_scale.ln().powi(2)
    angles += stretch.angle_degrees.powi(2)
    gap.narrow_to(degrees_east(place, @center))
  }

  proof only_the_middle_gap_can_tear(self, places, gap)
  tears = @formula.has_seam() and gap.is_a_tear()
  if omitted.size == places.size {
    return Rating { projection: self, omitted, tears, errors: none }
  }

  shown = F64(places.size - omitted.size)
  errors = Errors {
    overall: typical_error(lengths, shown),
    area: typical_error(areas, shown),
    angle_degrees: typical_error(angles, shown),
  }

  Rating { projection: self, omitted, tears, errors }
}

// The nearest places on each side of the middle meridian, in degrees east of it. No other gap can
// be wider than half of the map.
data MiddleGap { west: F64? = none, east: F64? = none }

fn MiddleGap.narrow_to(edit self, degrees: F64) {
  if degrees < 0.0 {
    @west = max(@west else degrees, degrees)
  } else {
    @east = min(@east else degrees, degrees)
  }
}

fn MiddleGap.is_a_tear(self) -> Bool {
  (some(west), some(east)) = (@west, @east) else return false
  (east - west).round_to(9) > 180.0
}

// The last digits are dropped so that maps which distort alike tie. Otherwise a perfect map whose
// angles came out 1e-14 off would lose to any conformal one, however much that swells the places.
fn typical_error(sum_of_squares: F64, count: F64) -> F64 {
  ((sum_of_squares / count).sqrt() * 1e9).round() / 1e9
}

// A kind of map to stay with, unless another's error is lower by more than the margin.
pub type Favorite { pub readonly kind: Kind, pub readonly margin: F64 }
  where margin.is_finite() and margin >= 0.0

pub data BadMargin { margin: F64 }

pub BadMargin is Shown {
  fn text(self) -> Text {
    "the margin {@margin} isn't a finite number that's at least 0"
  }
}

// The margin is in the units of the goal's error, so it's in degrees for angles.
pub fn Favorite.new(kind: Kind, margin: F64) -> Favorite fails BadMargin {
  claim succeeds == (0.0 <= margin < F64.infinity())
  claim if succeeds { result.kind == kind and identical(result.margin, margin) }

  if not (margin.is_finite() and margin >= 0.0) { fail BadMargin { margin } }
  Favorite { kind, margin }
}

// How much a ranking takes off the error of a map of this kind. Errors differ by whole billionths,
// so this is the most of those that fit in the margin, and half of one more. That half wins a tie,
// and is far more than the subtraction can lose to rounding.
fn Favorite.head_start(self) -> F64 {
  claim result.is_finite() and result >= 0.0
  claim if @margin <= 1000.0 { result >= 4e-10 and (result - @margin).abs() <= 6e-10 }

  // A margin this wide has no ninth decimal place, and counting its billionths could overflow.
  if @margin >= 1e7 { return @margin }

  nearest = (@margin * 1e9).round()
  billionths = if nearest / 1e9 <= @margin { nearest } else { nearest - 1.0 }
  (billionths + 0.5) / 1e9
}

// Rates your own projections, and returns the best first. One that omits fewer places always comes
// first, and then one that doesn't tear them. Ties go by the goal's error, then the overall error,
// and then the order that you gave. Of those that omit as many and tear alike, a map of your
// favorite kind passes any that it's within the margin of.
pub fn rank_among(
  candidates: [Projection],
  places: [Position],
  goal: Goal = :overall,
  favorite: Favorite? = none,
) -> List<Rating> {
  claim is_permutation(result, candidates.map(candidate => candidate.rate(places)))

  // No projection wins by leaving places out.
  claim every i in 1..result.size { result[i - 1].omitted.size <= result[i].omitted.size }
  claim is_untorn_first(result)
  claim is_least_distorted_first(result, goal, favorite)
  claim if favorite is some(usual) { keeps_to_margin(result, goal, usual) }

  // Sorts are stable, so the first one settles the second's ties.
  by_error = candidates
    .map(candidate => candidate.rate(places))
    .sorted_by(
      rating => (rating.score(goal, favorite), rating.error_in(goal), rating.error_in(:overall))
    )

  // The claims' order holds of any two after the first sort, and the second keeps it for ties.
  prove every later in 0..by_error.size {
    every earlier in 0..later {
      not is_due_ahead(by_error[later], by_error[earlier], goal, favorite)
    }
  } by {
    scores_follow_the_rules(by_error[later], by_error[earlier], goal, favorite)
  }

  by_error.sorted_by(rating => (rating.omitted.size, rating.tears))
}

// The lower is the better. It doesn't depend on the winner, or removing that map could reorder the
// others. A map with no errors scores infinity, whatever its kind.
fn Rating.score(self, goal: Goal, favorite: Favorite?) -> F64 {
  error = @error_in(goal)
  if favorite is some(usual) and usual.kind == @projection.kind {
    error - usual.head_start()
  } else {
    error
  }
}

fn Rating.error_in(self, goal: Goal) -> F64 {
  errors = @errors else return F64.infinity()
  match goal {
    :overall => errors.overall
    :area => errors.area
    :angle => errors.angle_degrees
  }
}

// The claims about rankings are written in terms of these definitions.

// Two places that are shown are over 180 degrees apart on the map, with none shown between them.
spec fn Projection.has_wide_gap(self, places: [Position]) -> Bool {
  any west in places {
    any east in places {
      @obstacle(west) is none
        and @obstacle(east) is none
        and (degrees_east(east, @center) - degrees_east(west, @center)).round_to(9) > 180.0
        and every other in places {
          @obstacle(other) is not none
            or not (degrees_east(west, @center)
              < degrees_east(other, @center)
              < degrees_east(east, @center))
        }
    }
  }
}

// Of any two that omit as many places, the earlier only tears them if the later does too.
spec fn is_untorn_first(ratings: [Rating]) -> Bool {
  every later in 0..ratings.size {
    every earlier in 0..later {
      ratings[earlier].omitted.size != ratings[later].omitted.size
        or not ratings[earlier].tears
        or ratings[later].tears
    }
  }
}

// They omit as many places, and both tear them or neither does.
spec fn are_peers(rating: Rating, other: Rating) -> Bool {
  rating.omitted.size == other.omitted.size and rating.tears == other.tears
}

// Of any two peers, the later isn't the less distorted, unless only the earlier is of the favorite
// kind.
spec fn is_least_distorted_first(ratings: [Rating], goal: Goal, favorite: Favorite?) -> Bool {
  every later in 0..ratings.size {
    every earlier in 0..later {
      not are_peers(ratings[earlier], ratings[later])
        or is_favored_over(ratings[earlier], ratings[later], favorite)
        or not is_less_distorted(ratings[later], ratings[earlier], goal)
    }
  }
}

spec fn is_favored_over(rating: Rating, other: Rating, favorite: Favorite?) -> Bool {
  usual = favorite else return false
  rating.projection.kind == usual.kind and other.projection.kind != usual.kind
}

spec fn is_less_distorted(rating: Rating, other: Rating, goal: Goal) -> Bool {
  (some(mine), some(theirs)) = (rating.errors, other.errors) else return false

  // A NaN has no place in an order. That no error is one is only tested.
  if mine.overall.is_nan() { return false }

  (my_error, their_error) = (stated_error(mine, goal), stated_error(theirs, goal))
  my_error < their_error or (my_error == their_error and mine.overall < theirs.overall)
}

// Of any two peers, the later has no right to be ahead by the margin.
spec fn keeps_to_margin(ratings: [Rating], goal: Goal, favorite: Favorite) -> Bool {
  every later in 0..ratings.size {
    every earlier in 0..later {
      not are_peers(ratings[earlier], ratings[later])
        or not wins_by_margin(ratings[later], ratings[earlier], goal, favorite)
    }
  }
}

// Just one of the two is of the favorite kind, and the margin clearly puts `rating` ahead. What
// happens within a billionth of the margin is only tested.
spec fn wins_by_margin(rating: Rating, other: Rating, goal: Goal, favorite: Favorite) -> Bool {
  (some(mine), some(theirs)) = (rating.errors, other.errors) else return false
  (my_error, their_error) = (stated_error(mine, goal), stated_error(theirs, goal))

  if mine.overall.is_nan() or not are_moderate(my_error, their_error, favorite.margin) {
    return false
  }

  if is_favored_over(rating, other, favorite) {
    my_error <= their_error or my_error - their_error <= favorite.margin - 1e-9
  } else {
    is_favored_over(other, rating, favorite) and their_error - my_error >= favorite.margin + 1e-9
  }
}

// A proof about rounding needs a range, so larger numbers are left to the tests.
spec fn are_moderate(error: F64, other: F64, margin: F64) -> Bool {
  0.0 <= error <= 1000.0 and 0.0 <= other <= 1000.0 and margin <= 1000.0
}

// This doesn't call `error_in`, so that a slip there can't change the claims too.
spec fn stated_error(errors: Errors, goal: Goal) -> F64 {
  match goal {
    :overall => errors.overall
    :area => errors.area
    :angle => errors.angle_degrees
  }
}

// The rest is for the proofs of `rate` and `rank_among`.

// Each end of the gap is a place that's shown, and no other on its side is nearer to the middle.
spec fn Projection.has_middle_gap(self, places: [Position], gap: MiddleGap) -> Bool {
  is_west_shown =
    gap.west is none or (gap.west is some(west) and west < 0.0 and @shows_one_at(places, west))
  is_east_shown =
    gap.east is none or (gap.east is some(east) and east >= 0.0 and @shows_one_at(places, east))
  is_west_shown and is_east_shown and every place in places {
    @obstacle(place) is not none
      or (gap.west is some(west) and degrees_east(place, @center) <= west)
      or (gap.east is some(east) and east <= degrees_east(place, @center))
  }
}

spec fn Projection.shows_one_at(self, places: [Position], degrees: F64) -> Bool {
  any place in places {
    @obstacle(place) is none and degrees_east(place, @center) == degrees
  }
}

proof fn only_the_middle_gap_can_tear(map: Projection, places: [Position], gap: MiddleGap) {
  require map.has_middle_gap(places, gap)
  claim gap.is_a_tear() == map.has_wide_gap(places)

  prove every west in places {
    every east in places {
      if (degrees_east(east, map.center) - degrees_east(west, map.center)).round_to(9) > 180.0 {
        degrees_east(west, map.center) < 0.0 < degrees_east(east, map.center)
      }
    }
  } by {
    a_wide_gap_spans_the_middle(degrees_east(west, map.center), degrees_east(east, map.center))
  }
}

proof fn a_wide_gap_spans_the_middle(west: F64, east: F64) {
  require -180.0 <= west <= 180.0, -180.0 <= east <= 180.0
  claim if (east - west).round_to(9) > 180.0 { west < 0.0 < east }
}

spec fn is_due_ahead(rating: Rating, other: Rating, goal: Goal, favorite: Favorite?) -> Bool {
  (is_less_distorted(rating, other, goal) and not is_favored_over(other, rating, favorite))
    or (favorite is some(usual) and wins_by_margin(rating, other, goal, usual))
}

proof fn scores_follow_the_rules(rating: Rating, other: Rating, goal: Goal, favorite: Favorite?) {
  claim if is_less_distorted(rating, other, goal) and not is_favored_over(other, rating, favorite) {
    rating.score(goal, favorite) <= other.score(goal, favorite)
  }

  claim if favorite is some(usual) and wins_by_margin(rating, other, goal, usual) {
    rating.score(goal, favorite) < other.score(goal, favorite)
  }

  if favorite is some(usual) {
    head_start_is_the_margin(usual, rating.error_in(goal), other.error_in(goal))
    head_start_is_the_margin(usual, other.error_in(goal), rating.error_in(goal))
  }
}

proof fn head_start_is_the_margin(favorite: Favorite, error: F64, rival: F64) {
  spec is_in_range = are_moderate(error, rival, favorite.margin)
  spec score = error - favorite.head_start()

  claim if is_in_range and error <= rival { score < rival }
  claim if is_in_range and error - rival <= favorite.margin - 1e-9 { score < rival }
  claim if is_in_range and error - rival >= favorite.margin + 1e-9 { score > rival }
}
