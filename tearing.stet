// Finds out whether a map's seam tears a set of places apart, in one pass and without sorting them.

part of projections

// The nearest places on each side of the middle meridian, in degrees east of it. No other gap can
// be wider than half of the map.
data MiddleGap { west: F64? = none, east: F64? = none }

fn MiddleGap.narrow_to(edit self, degrees: F64) {
  if degrees < 0.0 {
    @west = max(@west else degrees, degrees)
  } else {
    @east = min(@east else degrees, degrees)
  }
}

fn MiddleGap.is_a_tear(self) -> Bool {
  (some(west), some(east)) = (@west, @east) else return false
  (east - west).round_to(9) > 180.0
}
