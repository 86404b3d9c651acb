// Generates candidates, contests and margins for rankings.

import projections { Goal, Kind, Position, Projection, Rating }
import random
import ./generators { any_kind, any_position, any_projection, between }
import ./plain_geometry { travel }
import ./rating_readers { difference, error_of }

pub fn any_candidates(edit rng: random.Rng, count: Int) -> List<Projection> {
  List.filled_by(count, _ => any_projection(edit rng, any_kind(edit rng)))
}

pub fn any_of_each_kind(edit rng: random.Rng, count: Int) -> List<Projection> {
  Kind.all.flat_map(kind => List.filled_by(count, _ => any_projection(edit rng, kind)))
}

// Sharing a latitude makes many of these tie. Their longitudes rise, and so say where each one was
// in the list.
pub fn any_on_one_parallel(edit rng: random.Rng) -> List<Projection> {
  latitude = any_position(edit rng).latitude.clamp(-89.0, 89.0)
  List.filled_by(12, i => Projection(any_kind(edit rng), Position(F64(i) * 15.0, latitude)))
}

// It's centered on the place, or has a standard parallel through it.
pub fn any_perfect_at(edit rng: random.Rng, place: Position) -> Projection {
  if rng.below(2) == 0 { return Projection(any_kind(edit rng), place) }
  Projection.conic(any_position(edit rng), place.latitude, any_position(edit rng).latitude)
}

// The places are often close together, so that most maps show them all. The candidates often share
// a latitude, so that many tie, and one may be there twice.
pub fn any_contest(edit rng: random.Rng) -> (List<Projection>, List<Position>) {
  middle = any_position(edit rng)
  is_local = rng.below(2) == 0
  places = List.filled_by(rng.below(5), _ => {
    if not is_local { return any_position(edit rng) }
    travel(middle, between(edit rng, 0.0, 360.0), between(edit rng, 0.0, 10.0))
  })

  candidates = List.filled_by(8, _ => {
    kind = any_kind(edit rng)
    if rng.below(2) == 0 { return any_projection(edit rng, kind) }
    Projection(kind, Position(F64(rng.below(4)) * 90.0, middle.latitude.clamp(-89.0, 89.0)))
  })

  (candidates, places)
}

// It's often the difference between two of the errors, or just to one side of that.
pub fn any_margin(edit rng: random.Rng, ratings: [Rating], goal: Goal) -> F64 {
  errors = ratings.filter_map(rating => error_of(rating, goal)).filter(error => error.is_finite())
  if errors.is_empty() or rng.below(4) == 0 {
    return [0.0, 5e-324, 0.01, 1.0, 180.0, 1e20, F64.max_value()][rng.below(7)]
  }

  gap = difference(errors[rng.below(errors.size)], errors[rng.below(errors.size)])
  (gap + [0.0, 0.0, 1e-9, 4e-10, 1e-14][rng.below(5)]).abs()
}
