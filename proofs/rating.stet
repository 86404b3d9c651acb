// For the proof of `rate`: the one gap that it keeps is the only one that can tear the places.

part of projections

// Each end of the gap is a place that's shown, and no other on its side is nearer to the middle.
spec fn Projection.has_middle_gap(self, places: [Position], gap: MiddleGap) -> Bool {
  is_west_shown =
    gap.west is none or (gap.west is some(west) and west < 0.0 and @shows_one_at(places, west))
  is_east_shown =
    gap.east is none or (gap.east is some(east) and east >= 0.0 and @shows_one_at(places, east))
  is_west_shown and is_east_shown and every place in places {
    @obstacle(place) is not none
      or (gap.west is some(west) and degrees_east(place, @center) <= west)
      or (gap.east is some(east) and east <= degrees_east(place, @center))
  }
}

spec fn Projection.shows_one_at(self, places: [Position], degrees: F64) -> Bool {
  any place in places {
    @obstacle(place) is none and degrees_east(place, @center) == degrees
  }
}

proof fn only_the_middle_gap_can_tear(map: Projection, places: [Position], gap: MiddleGap) {
  require map.has_middle_gap(places, gap)
  claim gap.is_a_tear() == map.has_wide_gap(places)

  prove every west in places {
    every east in places {
      if (degrees_east(east, map.center) - degrees_east(west, map.center)).round_to(9) > 180.0 {
        degrees_east(west, map.center) < 0.0 < degrees_east(east, map.center)
      }
    }
  } by {
    a_wide_gap_spans_the_middle(degrees_east(west, map.center), degrees_east(east, map.center))
  }
}

proof fn a_wide_gap_spans_the_middle(west: F64, east: F64) {
  require -180.0 <= west <= 180.0, -180.0 <= east <= 180.0
  claim if (east - west).round_to(9) > 180.0 { west < 0.0 < east }
}
