// The kind of map that a ranking prefers, and by how much.

part of projections

// A kind of map to stay with, unless another's error is lower by more than the margin.
pub type Favorite { pub readonly kind: Kind, pub readonly margin: F64 }
  where margin.is_finite() and margin >= 0.0

pub data BadMargin { margin: F64 }

pub BadMargin is Shown {
  fn text(self) -> Text {
    "the margin {@margin} isn't a finite number that's at least 0"
  }
}

// The margin is in the units of the goal's error, so it's in degrees for angles.
pub fn Favorite.new(kind: Kind, margin: F64) -> Favorite fails BadMargin {
  claim succeeds == (0.0 <= margin < F64.infinity())
  claim if succeeds { result.kind == kind and identical(result.margin, margin) }

  if not (margin.is_finite() and margin >= 0.0) { fail BadMargin { margin } }
  Favorite { kind, margin }
}

// How much a ranking takes off the error of a map of this kind. Errors differ by whole billionths,
// so this is the most of those that fit in the margin, and half of one more. That half wins a tie,
// and is far more than the subtraction can lose to rounding.
fn Favorite.head_start(self) -> F64 {
  claim result.is_finite() and result >= 0.0
  claim if @margin <= 1000.0 { result >= 4e-10 and (result - @margin).abs() <= 6e-10 }

  // A margin this wide has no ninth decimal place, and counting its billionths could overflow.
  if @margin >= 1e7 { return @margin }

  nearest = (@margin * 1e9).round()
  billionths = if nearest / 1e9 <= @margin { nearest } else { nearest - 1.0 }
  (billionths + 0.5) / 1e9
}
