// How a map stretches the neighborhood of a place.

// A tiny circle on the globe is drawn as an ellipse, which is known as Tissot's indicatrix.
pub data Distortion {
  // How many times longer a length is drawn, in the directions that stretch most and least.
  max_scale: F64,
  min_scale: F64,
  // How many times larger an area is drawn. It's 1 where areas are true.
  area_scale: F64,
  // The most that any angle is changed, in degrees. It's 0 where shapes are true.
  angle_degrees: F64,
}

// Takes the scales along the ellipse's two axes, in either order.
pub fn along_axes(first: F64, second: F64) -> Distortion {
  Distortion {
    max_scale: max(first, second),
    min_scale: min(first, second),
    area_scale: first * second,
    angle_degrees: 2.0 * ((first - second).abs() / (first + second)).asin().to_degrees(),
  }
}
