// Measures how well one projection shows a set of places.

part of projections

// Each is a root mean square over the places that a projection shows, to nine decimal places, so 0
// is perfect. A place on the orthographic's horizon is squashed flat, which makes `overall` and
// `area` infinite.
pub data Errors {
  // Of the logarithms of the largest and smallest scales, which is the Airy-Kavrayskiy measure.
  // 0.01 means that lengths are typically 1% off.
  overall: F64,
  // Of the logarithm of the area scale, so that doubling an area is as bad as halving it.
  area: F64,
  angle_degrees: F64,
}

pub data Rating {
  projection: Projection,
  omitted: List<Omission>,
  // Whether the seam parts the places that are shown. It does if, from the map's west edge to its
  // east, there's a gap of over 180 degrees of longitude between one place and the next.
  tears: Bool,
  // This is none if the projection shows none of the places.
  errors: Errors?,
}

// Measures how well a projection shows some places.
pub fn Projection.rate(self, places: [Position]) -> Rating {
  claim identical(result.projection, self) and result.omitted == @omissions(places)
  claim (result.errors is none) == (result.omitted.size == places.size)
  claim result.tears == (@kind is :mercator | :conic and @has_wide_gap(places))

  var omitted = List<Omission>(), lengths = 0.0, areas = 0.0, angles = 0.0
  var gap = MiddleGap {}
  for index, place in places {
    // This is what the lemma after the loop starts from.
    invariant @has_middle_gap(places[..index], gap)

    stretch = @distortion(place) catch obstacle {
      omitted.push(Omission { index, obstacle })
      continue
    }

    lengths += (stretch.max_scale.ln().powi(2) + stretch.min_scale.ln().powi(2)) / 2.0
    areas += stretch.area_scale.ln().powi(2)
    angles += stretch.angle_degrees.powi(2)
    gap.narrow_to(degrees_east(place, @center))
  }

  proof only_the_middle_gap_can_tear(self, places, gap)
  tears = @formula.has_seam() and gap.is_a_tear()
  if omitted.size == places.size {
    return Rating { projection: self, omitted, tears, errors: none }
  }

  shown = F64(places.size - omitted.size)
  errors = Errors {
    overall: typical_error(lengths, shown),
    area: typical_error(areas, shown),
    angle_degrees: typical_error(angles, shown),
  }

  Rating { projection: self, omitted, tears, errors }
}

// The last digits are dropped so that maps which distort alike tie. Otherwise a perfect map whose
// angles came out 1e-14 off would lose to any conformal one, however much that swells the places.
fn typical_error(sum_of_squares: F64, count: F64) -> F64 {
  ((sum_of_squares / count).sqrt() * 1e9).round() / 1e9
}
