// The definition that `rate` states its claim about tearing with.

part of projections

// Two places that are shown are over 180 degrees apart on the map, with none shown between them.
spec fn Projection.has_wide_gap(self, places: [Position]) -> Bool {
  any west in places {
    any east in places {
      @obstacle(west) is none
        and @obstacle(east) is none
        and (degrees_east(east, @center) - degrees_east(west, @center)).round_to(9) > 180.0
        and every other in places {
          @obstacle(other) is not none
            or not (degrees_east(west, @center)
              < degrees_east(other, @center)
              < degrees_east(east, @center))
        }
    }
  }
}
