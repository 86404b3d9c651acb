# Notes

## Rules that must always hold
1. If I project a visible point and invert it, I get my point back, within the stated tolerance.
2. A point on the hidden side or at a singularity gets a reason and no coordinates. Every other point gets finite coordinates.
3. The stretch that's reported for a place is the stretch that the map really has there.
4. If I make a conic from the center and the parallels that I read from another, it gives exactly the same coordinates.
5. Every visible position of my line or my rings is in the result once, where it projects to, and every other one is listed with its reason. A line's positions keep my order, and so do a ring's between cuts.
6. What's drawn follows my line to within the tolerance that I asked for, or README.md's limits for rounding. It never jumps across the seam, the hidden side or a singularity, and no visible stretch is left out. An edge from pole to pole draws the same curve, within the tolerance, as it would with a position on the equator at its longitude.
7. A point of the map is filled exactly when its place is in my area, and nothing off the map is filled, except within the tolerance of a border or the map's edge. README.md's limits for rounding and for a ring that crosses itself apply. The world's box with holes fills the same places as the outside of those holes.
8. A ranking has each candidate once, and adding or removing one never changes the order of the others.
9. No map, not even my favorite, ranks above one that omits fewer places, and none that tears them ranks above one that omits as many and doesn't.
10. A favorite changes no rating. The maps of its kind keep the order that they have without it, and so do all the rest.
11. Naming a favorite, or widening its margin, never moves a map of that kind down. It passes each map of another kind that it's within the margin of, however far behind the winner it is, unless rule 9 forbids that.
12. No Mercator has a lower overall error for my places than the fitted one, short of the limit at the poles.

## Other rules
These are the ones that neither SPEC.md nor README.md gives.

### Positions and maps
- Mercator and the conic keep north up. The center sets the middle meridian and, unless a conic is given parallels, the latitude where the scale is true. A conic that's made from a center on the equator is Lambert's equal-area cylinder.
- The horizon itself is visible, and a place within 1e-14 radii of it counts as being on it. Its area scale is 0, so a place on it makes a rating's overall and area errors infinite.
- Longitudes are compared as they read back, both by `==` and to tell whether an edge follows a meridian. So 390 is the same as 30, but -180 isn't the same as 180. (360, 10) equals (0, 10), though a map may draw them on opposite edges.
- A position is exactly on the seam if its wrapped longitude minus the center's comes to 180 or -180.
- A position that `invert` gives counts as given just as it reads, except that one on the seam keeps to the edge that it came from. A fitted Mercator's or conic's center counts as given as it reads too.
- `invert` refuses a point that isn't finite, and one within 0.00099° of a singularity. That isn't 0.001°, so that a place that's only just visible comes back.
- `invert` allows for rounding at a map's edge, and for no more: 1e-7° beyond the seam, and under 1e-14 radii outside the orthographic's disk.

### Lines and areas
- A line that reaches a position on the seam from the other edge is cut there, which can leave a piece of one vertex.
- The tolerance is judged before the edges, and an area's failure names the first edge that's at fault.
- The world's box is judged by its wrapped longitudes. Each of its edges has to run along one side, and may double back there. A ring that goes around it twice isn't the box.
- Each of an area's rings is closed by itself, so a lake that's cut comes back as rings of its own, which overlap its land's along the map's edge. The results are in the order of the rings that they came from.
- Where a ring leaves the map at one of my positions, it has no cut, as a line has none. A vertex of the map's edge comes next, at that same point if no other is needed. So two positions with only bends between them are always the ends of one of my edges.
- If an area has the whole of the map's edge, that's its last ring. The outside of an area is the same rings, with that one added or taken away. On any map, a ring that encloses all of the edge shares that one. So does one that leaves out less than 1/40,000 of the edge, taking each side or quarter as equally long.

### Fitting and ranking
- A fitted projection is centered on the places' center of mass, or on the first place if they balance. The conic takes the places' mean latitude instead, and its parallels follow the one-sixth rule. Fitting doesn't search, so another center may show more of the places.
- Of Mercator's two best latitudes, it takes the one on the side of the mean latitude, which counts omitted places too, or the northern if the mean is 0. If it shows no place, it takes the mean.
- The latitudes of a fitted Mercator or conic, and its parallels, are kept 0.002° clear of the poles.
- A margin isn't rounded, though the difference that it's compared with is. A margin of -0 counts as 0.
- A map that shows none of my places gains nothing from being my favorite, not even in a tie. No margin makes up for an infinite error.
