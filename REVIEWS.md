# Reviews

## 2027-01-07, of commit 5a58575
**No bug was found.**

### What was tried
A built caller was compared with separate models, on input that leans toward the poles, the seam, the horizon and round numbers.
- **Points.** 3 million positions, of which every visible one came back within the stated tolerances. The worst was 0.0000014°. Coordinates and scales at 17,000 of them matched textbook formulas at 50 digits. Inverting points as far out as 1e308 gave a reason.
- **Lines.** 320,000 edges, checked for a visible stretch that's left out or a segment that strays from the curve. These left out edges within 0.006° of opposite and the narrowest conics.
- **Areas.** 150,000 rings that double back, cross themselves or run along the map's edge, and 34,000 sets of grid cells that share borders, against a count of windings.
- **Panics and endless bending.** 40,000 more rings, with those edges and conics, at tolerances from 1e-9 to 1e300. The slowest took 0.6 s.
- **Rankings.** 500,000 with a favorite, against exact decimal arithmetic. They had repeated candidates, no places, and margins of 0, 1e300, an exact difference and a billionth less.
- **Size.** On each kind of map, a ring of a million positions, a million copies of one position, the 64,800 one-degree cells, and 100,000 long edges across the date line. The slowest took 3.2 s.
- README.md's example from another project, and both demos.

### For the owner to decide
Each of these is what README.md or NOTES.md says, but could hurt a user. The first three fill the wrong places with no warning. Positions are (longitude, latitude), and the map is Mercator at (0, 0) unless another is named.
1. **An ocean that's given as the world's box with holes fills the land.** With the rings (-180, -90), (180, -90), (180, 90), (-180, 90) and (0, 0), (20, 0), (10, 20), the island at (10, 5) is filled, and the sea at (-40, 0) isn't. The way around it is to drop the box and pass `side: :outside`.
2. **A band of latitudes may fill the poles, or nothing.** A ring along 60°S and back along 60°N, with a position every degree, fills (10, 70) and not (10, 5), since the band is the larger side. The tropics as the box (-180, -23), (180, -23), (180, 23), (-180, 23) fill nothing.
3. **A large ring that repeats itself can fill the whole map.** Go twice around (0, 10), (120, 10), (-120, 10), and then on to (0, 10) and (0, -50). That only doubles back, so it should enclose nothing, but all 500 places tried were filled. At latitude 20 it's right. This is past README.md's limit for a ring that crosses itself, but nothing tells the caller so.
4. **A ranking's fitted map can be far from the best of its kind.** For (0, 60), (10, 60), (0, -60) and (10, -60), `rank` puts Mercator last, with an error of 0.693, and the winner's is 0.289. Mercator at (5, 60) has an error of 0. So someone who takes the first map, even with a favorite, can miss a much better one.
5. **No margin gets a favorite past a map that omits fewer places.** For (0, 90), (10, 80) and (20, 78), Mercator is third with a margin of 1,000. This is NOTES.md's first open question.
6. **A margin that's worked out from two errors can fall just short.** For the ticket's Channel, `0.000270746 - 0.000043411` is 0.00022733499999999998, which leaves a favorite stereographic second. 0.000227335 puts it first.
7. **Longitudes from 0 to 360 are wrapped before the seam's side is chosen.** On Mercator at (180, 0), the position (360, 10) is drawn on the west edge, and not the east. Also, the edge from (30.1, 90) to (390.1, -90) is refused, since wrapping changes the last digits.

## 2027-01-07, of commit 0c4e327
**No bug was found.** This review looked where the one above didn't.

### What was tried
The caller was in another project, which added the package with `stet add`. Lines and areas were compared with a model in 128-bit floats.
- **Lines.** 330,000 edges at tolerances from 1e-9 to 1, of which 125,000 were from 0.000001° to 0.1° short of opposite, and 220,000 were on conics with both parallels within 1° of a pole. All kept to README.md's limits. The model had to round the parallels to radians as the package does, since on the narrowest conics that alone moves a point by about 1e-7 radii.
- **Areas.** 280,000 rings that don't cross themselves, at 6 million places. They had those edges and conics, or were tiny and lay across the horizon or beside a singularity, or nearly halved the globe. Each filled the right places, and kept its positions' order between cuts.
- **Inverting what's drawn.** All 29 million vertices of 300,000 more areas could be inverted, including cuts and the map's edge.
- **Fitted rankings.** 100,000, whose errors matched textbook formulas. Those formulas weren't used right beside a horizon, a far point or a conic's pole. No order changed when the places were reversed, given twice, mirrored or turned about the axis.
- **Times, changing the map or the tolerance.** Spirals, 10,000 laps of a parallel, rings that jitter across the seam or the horizon, nested caps and fans from a pole. Time kept in step with the size of the result, but see gap 9. Ranking 258,000 candidates on 300 places took 9 s.
- `stet release` passes on a fresh clone.

### For the owner to decide
These follow from what README.md or NOTES.md says, but could hurt a user. The numbers carry on from the list above.

8. **A ranking ignores the seam, so the first map can tear the places apart.** For Fiji, as (177, -17), (178.5, -18), (-179, -16.5) and (-178.5, -19), give `rank_among` the stereographic at (180, -17.5) and the conic at (0, -17.5). The conic wins, 0.00019 to 0.00038, but draws the islands at its two opposite edges, 5 radii apart. It also ties with the conic at (180, -17.5), so whichever was given first wins. Nothing in a rating shows this.
9. **Small areas can give huge results on a stereographic map, in the part that nobody looks at.** A caller can't limit the drawing to a window.
   - Take 1,000 contours around the south pole, each with a position every 10° and closed through (180, -90) and (-180, -90), as Antarctica often is. On the stereographic at (0, 90), they give 66 million vertices and take 2.5 GB. Without those two positions, they give 550,000 and take 30 MB. Each ring gets its own copy of the map's whole edge, which a reader of NOTES.md's "at most once" wouldn't expect.
   - On the stereographic at (0, 89), the 360 triangles (i, -90), (i, -60), (i + 1, -60) give 20 million vertices at a tolerance of 1e-6. Ten times as many narrower ones took 41 s and nearly 10 GB.
10. **A box that's over 180° wide fills the other side of the world, with no warning.** On Mercator at (0, 0), the ring (-100, -10), (100, -10), (100, 10), (-100, 10) fills the Pacific, out to 45° north and south, and not (0, 0). Each edge takes the shorter arc, so a bounding box needs more positions.
11. **The default tolerance is 6 km on the Earth, which is coarse for a sea chart.** On Mercator at (0, 50), the ticket's Channel edge from (-5, 50) to (1.5, 51) gets no bend, and is drawn 5 km from its route. README.md gives the default only as 0.001 radii.
