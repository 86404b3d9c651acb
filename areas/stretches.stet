// Measures which stretches of a map's edge a ring encloses.
//
// Each piece of a ring enters and leaves the map at its edge. Those ends divide the edge into
// stretches that are in turn enclosed and not, so the one thing to find out is which are which.

import ../formulas/formula { Formula }
import ../geometry/arc { Arc }
import ../geometry/vector { Vector, north_pole }
import ../lines/clip { spans_of }
import ./enclosure { area_from, enclosed_area }
import ./outline { lap }

// A ring that leaves out less than this much of the edge, in marks, counts as enclosing all of it.
// That's far more than rounding can put between the way off the map and the same way back, and
// about one step of the stereographic's edge at the default tolerance.
const sliver = 1e-4

// Where a piece enters the map, or leaves it.
pub data PieceEnd { piece: Int, is_exit: Bool, mark: F64 }

// The ends are in the order of their marks, and each stretch has the index of the end that it leads
// up to. So stretch 0 is the one that passes mark 0, and if there are no ends, it's the whole edge.
pub type Stretches { ends: List<PieceEnd>, is_zero_enclosed: Bool }

pub fn Stretches.new(formula: Formula, ring: [Arc], take ends: List<PieceEnd>) -> Stretches {
  ends.sort_by(end => end.mark)
  is_zero_enclosed = encloses_mark_zero(formula, ring, ends)
  Stretches { ends, is_zero_enclosed }
}

// Whether the ring encloses all of the edge, or leaves out only a sliver.
pub fn Stretches.encloses_whole_edge(self) -> Bool {
  var left_out = 0.0
  for stretch in 0..@count() {
    if not @is_enclosed(stretch) { left_out += @length(stretch) }
  }

  left_out < sliver
}

// The ends in their order for one lap, which starts after the widest stretch that's enclosed, or
// the widest that isn't. A very narrow one may only be there because rounding swapped two ends.
pub fn Stretches.ends_after_widest(self, is_enclosed: Bool) -> List<PieceEnd> {
  var start = 0, widest = -F64.infinity()
  for stretch in 0..@count() {
    if @is_enclosed(stretch) == is_enclosed and @length(stretch) > widest {
      start = stretch
      widest = @length(stretch)
    }
  }

  @ends[start..] + @ends[..start].map(end => PieceEnd { ..end, mark: end.mark + lap })
}

fn Stretches.count(self) -> Int { max(@ends.size, 1) }

fn Stretches.is_enclosed(self, stretch: Int) -> Bool { (stretch % 2 == 0) == @is_zero_enclosed }

// In marks.
fn Stretches.length(self, stretch: Int) -> F64 {
  last = @ends.last() else return lap
  @ends[stretch].mark - if stretch == 0 { last.mark - lap } else { @ends[stretch - 1].mark }
}

// Whether the ring encloses the stretch of the edge that passes mark 0.
//
// Testing the place at that mark would fail for a ring that passes through it, as the box around
// the world does. So this closes the pieces as if it weren't enclosed, and measures them. They're
// then out by a whole number of globes, which is the winding there, and rounding is far too small
// to matter.
fn encloses_mark_zero(formula: Formula, ring: [Arc], ends: [PieceEnd]) -> Bool {
  along_arcs = ring.sum(arc => area_along(formula, arc))
  along_edge =
    ends.sum(end => area_to_mark(formula, end.mark) * if end.is_exit { -1.0 } else { 1.0 })
  (enclosed_area(ring) - along_arcs - along_edge).round().floor_mod(2.0) == 1.0
}

// What's drawn is measured from an apex whose opposite place is off the map.
fn apex_of(formula: Formula) -> Vector {
  match formula {
    :mercator(_) | :conic(_) => north_pole
    :stereographic(map) => map.center
    :orthographic(map) => map.center
  }
}

// What an arc adds to the area. This has to cut it just where the line was cut.
fn area_along(formula: Formula, arc: Arc) -> F64 {
  apex = apex_of(formula)
  var area = 0.0, reached = arc.from
  for span in spans_of(formula, arc) {
    (from, to) = (span.start.place, span.end.place)
    if span.start.cut is not none { area += hidden_area(formula, arc.part(reached, from)) }

    area += area_from(apex, arc.part(from, to))
    reached = to
  }

  if formula.shows(arc.to) { area } else { area + hidden_area(formula, arc.part(reached, arc.to)) }
}

// The orthographic's hidden side is measured from its own middle. The other maps hide too little to
// count.
fn hidden_area(formula: Formula, arc: Arc) -> F64 {
  if formula is :orthographic(map) { area_from(map.center.times(-1.0), arc) } else { 0.0 }
}

// What the edge adds on the way to a mark. A lap adds the whole globe, and on a map with a seam,
// only the south side is far enough from the apex, and across its rays, to add anything.
fn area_to_mark(formula: Formula, mark: F64) -> F64 {
  if formula.has_seam() { min(mark, 1.0) } else { mark / lap }
}
