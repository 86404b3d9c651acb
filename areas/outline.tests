import ../formulas/azimuthal { Orthographic, Stereographic }
import ../formulas/conic { Conic }
import ../formulas/mercator { Mercator }

// The last three conics are nearly a disk, the same upside down, and very narrow.
fn formulas() -> List<Formula> {
  center = Vector.at(0.0, 23.0)
  conics = [(29.5, 45.5), (89.999, 89.999), (-89.999, -89.999), (-89.999, 89.999)].map(
    ((first, second)) => Formula.conic(Conic(center, Vector.at(0.0, first), Vector.at(0.0, second)))
  )

  others: List<Formula> = [
    :mercator(Mercator(center)),
    :stereographic(Stereographic { center }),
    :orthographic(Orthographic { center }),
  ]

  others + conics
}

test "Mercator's edge is its four corners, and a stretch of it may run either way or pass the start" {
  outline = Outline(formulas()[0], 1e-9)
  corners = outline.whole()
  expect corners.map(corner => (corner.point.x > 0.0, corner.point.y > 0.0))
    == [(false, false), (true, false), (true, true), (false, true)]

  expect outline.between(0.5, 2.5) == [corners[1], corners[2]]
  expect outline.between(2.5, 0.5) == [corners[2], corners[1]]
  expect outline.between(3.5, 5.5) == [corners[0], corners[1]]
  expect outline.between(1.0, 2.0).is_empty() and outline.between(1.5, 1.5).is_empty()
}

test "a point of the edge is found at its own mark" {
  formula = formulas()[each(0..7)]
  outline = Outline(formula, 1.0)
  for side in 0..4 {
    for share in [0.001, 0.3, 0.5, 0.999] {
      expect outline.mark_of(point_at(formula, side, share)).is_near(F64(side) + share, 1e-9)
    }
  }
}

test "every step of the edge is within the tolerance" {
  (formula, tolerance) = (formulas()[each(0..7)], each(1e-9, 1e-6, 1e-3, 0.3, F64.infinity()))
  outline = Outline(formula, tolerance)
  for side, steps in outline.steps {
    for step in [0, steps / 3, steps - 1] {
      (start, end) = (outline.vertex(side, step).point, outline.vertex(side, step + 1).point)
      for tenth in 1..10 {
        point = point_at(formula, side, (F64(step) + F64(tenth) / 10.0) / F64(steps))
        expect point.distance_to_segment(start, end) <= max(tolerance, formula.far_rounding(point))
      }
    }
  }
}
