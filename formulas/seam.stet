// The meridian opposite the center, where a cylinder or a cone is cut open to lie flat.

// Rounding can put a point that's on the seam this many degrees beyond it.
const seam_slack = 1e-7

// Converts an angle from the middle meridian to degrees, or returns none if it's beyond the seam.
pub fn longitude_on_map(radians: F64) -> F64? {
  degrees = radians.to_degrees()
  if degrees.abs() <= 180.0 + seam_slack { degrees.clamp(-180.0, 180.0) } else { none }
}
