# Notes

## Open questions about the spec
- **What does a center mean for Mercator and the conic?** Here their axis stays on the poles, so north is up, as on a chart. The center sets the middle meridian, the origin and the latitude where the scale is true. They aren't turned into oblique projections.
- **Is a pole a singularity of the conic?** Here it is, since the conic stretches a pole into an arc. So neither Mercator nor the conic can be centered on a pole.
- **What path does an edge take?** Here it's the shorter arc of the great circle, and not a rhumb line or a parallel.
- **What makes one projection rank above another?** Here it's showing more of the places, and then distorting them less.
- **Should an edge be refused if its ends are too nearly opposite for the tolerance?** Here it's drawn, and can miss rule 4. With ends 0.0000012° short of opposite, one was 2e-8 radii off on the globe, or 13 cm on the Earth, which a map then stretches. The last digit of a longitude moves such a curve about as far, so README.md states the limit.
- **Should two maps that omit different places be compared only on those that both show?** Here each is rated on all that it shows, which can go against rule 6. For (0, 90), (-70, 40), (-120, -60) and (40, 40), the orthographic omits the third and Mercator the first. The orthographic ranks higher, though Mercator has half its error on the two that both show. Comparing in pairs could put three maps in a circle, and only using what all of them show could leave no places.
- **Should an edge from pole to pole be drawn if both ends have the same longitude?** Here it's refused as opposite, and its whole line with it, so the world's bounding box needs a position on the equator in each side.
- **Should a caller be able to read a conic's parallels, or see which candidate a rating is for?** Here a projection shows only its kind and center, and can't be compared with `==`. So a fitted conic's parallels aren't available, and ranked conics with one center can only be told apart by what they draw.

## Rules that must always hold
1. If I project a visible point and invert it, I get my point back, within the stated tolerance.
2. A point on the hidden side or at a singularity gets a reason and no coordinates. Every other point gets finite coordinates.
3. Every visible vertex of my line is in the result, once, in its original order.
4. What's drawn follows my line to within the tolerance that I asked for. It never jumps across the seam, the hidden side or a singularity, and no visible stretch is left out.
5. The stretch that's reported for a place is the stretch that the map really has there.
6. A ranking has each candidate once, and a projection never wins by leaving out the places that it would distort.

## Other rules
- The horizon itself is visible, and a place within 1e-14 radii of it counts as being on it. Its area scale is 0, so a place on it makes a rating's overall and area errors infinite.
- A position that's exactly on the seam is drawn on the east edge if its longitude minus the center's is 180, and on the west edge if that's -180. A line that reaches it from the other side is cut there, which can leave a piece of one vertex.
- An edge whose ends are within 0.000001° of opposite is refused, and its whole line with it. That includes a meridian that's given as just the two poles.
- A conic that's made from a center alone has one standard parallel, the center's. On the equator it's Lambert's equal-area cylinder.
- A center or a standard parallel within 0.001° of a pole counts as being at the pole.
- `invert` refuses a point within 0.00099° of a singularity, and not 0.001°, so that a place that's only just visible comes back.
- `invert` allows for rounding at a map's edge, and for no more: 1e-7° beyond the seam, and under 1e-14 radii outside the orthographic's disk.
- A fitted projection is centered on the places' center of mass, or on the first place if they balance. Mercator and the conic take the places' mean latitude instead, and the conic's parallels follow the one-sixth rule. Those latitudes are kept 0.002° clear of the poles. Fitting doesn't search, so another center may show more of the places.
- A rating's errors are rounded to nine decimal places, and two that are then equal tie. A tie in a ranking goes to the lower overall error, and then to the earlier candidate.
