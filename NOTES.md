# Notes

## Rules that must always hold
1. If I project a visible point and invert it, I get my point back, within the stated tolerance.
2. A point on the hidden side or at a singularity gets a reason and no coordinates. Every other point gets finite coordinates.
3. Every visible vertex of my line is in the result, once, in its original order.
4. What's drawn follows my line to within the tolerance that I asked for, or the limits that README.md states for rounding, far out on a stereographic map and between ends that are nearly opposite. It never jumps across the seam, the hidden side or a singularity, and no visible stretch is left out.
5. The stretch that's reported for a place is the stretch that the map really has there.
6. A ranking has each candidate once. No map ranks above one that omits fewer places, and adding or removing a candidate never changes the order of the others.
7. An edge from pole to pole draws the same curve, within the tolerance, as it would with a position on the equator at its longitude.
8. If I make a conic from the center and the parallels that I read from another, it gives exactly the same coordinates.
9. A point of the map is filled exactly when its place is in my area, and nothing off the map is filled, except within the tolerance of a border or the map's edge. The tolerance has a line's limits, and README.md states the limit on telling the smaller side of a ring that crosses itself.
10. Every visible position of my rings is in the result once, where it projects to, and between cuts they keep my order. Every other one is listed with its reason.
11. A favorite changes only the order. Every map's rating is exactly what it is without one.
12. Naming a favorite, or widening its margin, never moves a map of that kind down.
13. The maps of my favorite kind keep the order that they have without a favorite, and so do all the rest.
14. The world's box with holes fills the same places as the outside of those holes.
15. Of maps that omit as many places, none that tears them ranks above one that doesn't.
16. No Mercator has a lower overall error for my places than the fitted one, short of the limit at the poles.
17. A favorite never passes a map that omits fewer places.
18. A favorite that's too far behind the winner still passes each rival that it's within the margin of, unless rule 15 or 17 forbids it.

## Other rules
- Mercator and the conic keep north up. The center sets the middle meridian, the origin and, unless a conic is given parallels, the latitude where the scale is true.
- A pole is a singularity of the conic, which stretches it into an arc. So neither Mercator nor the conic can be centered on one.
- The horizon itself is visible, and a place within 1e-14 radii of it counts as being on it. Its area scale is 0, so a place on it makes a rating's overall and area errors infinite.
- A position is exactly on the seam if its wrapped longitude minus the center's comes to 180 or -180 in floating point. So 256.1 just misses the seam of a map at 76.1. A line that reaches a position on the seam from the other edge is cut there, which can leave a piece of one vertex.
- `==` compares positions as they read back, so (360, 10) equals (0, 10), though a map may draw them on opposite edges.
- A position that `invert` gives counts as given just as it reads, except that one on the seam keeps to the edge that it came from. A fitted Mercator's or conic's center counts as given as it reads too.
- An edge is the shorter arc of a great circle, and not a rhumb line or a parallel.
- An edge whose ends have the same longitude follows that meridian, even from pole to pole, and is bent and cut like any other. Longitudes are compared after wrapping, so 390 is the same as 30, but -180 isn't the same as 180.
- Any other edge whose ends are within 0.000001° of opposite is refused, and its whole line with it. One whose ends are only nearly opposite is drawn, within the rounding limit that README.md states.
- A ring of two positions is refused if a line would refuse its edge.
- The world's box is judged by its wrapped longitudes. Each of its edges has to run along one side, and may double back there. A ring that goes around it twice isn't the box.
- Parts of a ring that my own border joins along the map's edge may come back as one ring.
- Each of an area's rings is closed by itself, so a lake that's cut comes back as rings of its own, which overlap its land's along the map's edge. The results are in the order of the rings that they came from.
- Where a ring leaves the map at one of my positions, it has no cut, as a line has none. A vertex of the map's edge comes next, at that same point if no other is needed. So two positions with only bends between them are always the ends of one of my edges.
- The whole of the map's edge is in an area at most once, as its last ring. The outside of an area is the same rings, with that one added or taken away. On any map, a ring that encloses all of the edge shares that one, even if it runs off the map and back. So does one that leaves out less than 1/40,000 of the edge, taking each side or quarter as equally long.
- An area's tolerance is judged before its edges, and its failure names the first edge that's at fault.
- A conic's parallels read back in degrees, exactly as they were given and in that order. A fitted conic has the southern one first, and the other three kinds have none.
- A conic that's made from a center alone has the center's latitude as both parallels. On the equator it's Lambert's equal-area cylinder.
- A center or a standard parallel within 0.001° of a pole counts as being at the pole.
- `invert` refuses a point within 0.00099° of a singularity, and not 0.001°, so that a place that's only just visible comes back.
- `invert` allows for rounding at a map's edge, and for no more: 1e-7° beyond the seam, and under 1e-14 radii outside the orthographic's disk.
- A fitted projection is centered on the places' center of mass, or on the first place if they balance. The conic takes the places' mean latitude instead, and its parallels follow the one-sixth rule. Of Mercator's two best latitudes, it takes the one on the side of that mean, which counts omitted places too, or the northern if the mean is 0. If it shows no place, it takes the mean. Those latitudes are kept 0.002° clear of the poles. Fitting doesn't search, so another center may show more of the places.
- A ranking goes by the number of places omitted, then by whether the map tears them, and then by distortion. Each map is rated on all the places that it shows, whatever its rivals show, since that's what its reader will see.
- A rating's errors are rounded to nine decimal places, and two that are then equal tie. A tie in a ranking goes to my favorite kind, then to the lower overall error, and then to the earlier candidate.
- A map of my favorite kind goes ahead of one of another kind that omits as many places and tears alike, exactly when its error for my goal is no more than the margin above that one's. The difference is taken to nine decimal places, and the margin isn't rounded.
- A map that shows none of my places gains nothing from being my favorite, not even in a tie. No margin makes up for an infinite error.
- A margin that's negative or isn't finite is refused when the favorite is made. -0 counts as 0.
