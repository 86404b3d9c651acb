# Reviews

## 2027-01-07, of commit 5a58575
**No bug was found.**

### What was tried
A built caller was compared with separate models, on input that leans toward the poles, the seam, the horizon and round numbers.
- **Points.** 3 million positions, of which every visible one came back within the stated tolerances. The worst was 0.0000014°. Coordinates and scales at 17,000 of them matched textbook formulas at 50 digits. Inverting points as far out as 1e308 gave a reason.
- **Lines.** 320,000 edges, checked for a visible stretch that's left out or a segment that strays from the curve. These left out edges within 0.006° of opposite and the narrowest conics.
- **Areas.** 150,000 rings that double back, cross themselves or run along the map's edge, and 34,000 sets of grid cells that share borders, against a count of windings.
- **Panics and endless bending.** 40,000 more rings, with those edges and conics, at tolerances from 1e-9 to 1e300. The slowest took 0.6 s.
- **Rankings.** 500,000 with a favorite, against exact decimal arithmetic. They had repeated candidates, no places, and margins of 0, 1e300, an exact difference and a billionth less.
- **Size.** On each kind of map, a ring of a million positions, a million copies of one position, the 64,800 one-degree cells, and 100,000 long edges across the date line. The slowest took 3.2 s.
- README.md's example from another project, and both demos.

### For the owner to decide
Each of these is what README.md or NOTES.md says, but could hurt a user. The first three fill the wrong places with no warning. Positions are (longitude, latitude), and the map is Mercator at (0, 0) unless another is named.
1. **An ocean that's given as the world's box with holes fills the land.** With the rings (-180, -90), (180, -90), (180, 90), (-180, 90) and (0, 0), (20, 0), (10, 20), the island at (10, 5) is filled, and the sea at (-40, 0) isn't. The way around it is to drop the box and pass `side: :outside`.
2. **A band of latitudes may fill the poles, or nothing.** A ring along 60°S and back along 60°N, with a position every degree, fills (10, 70) and not (10, 5), since the band is the larger side. The tropics as the box (-180, -23), (180, -23), (180, 23), (-180, 23) fill nothing.
3. **A large ring that repeats itself can fill the whole map.** Go twice around (0, 10), (120, 10), (-120, 10), and then on to (0, 10) and (0, -50). That only doubles back, so it should enclose nothing, but all 500 places tried were filled. At latitude 20 it's right. This is past README.md's limit for a ring that crosses itself, but nothing tells the caller so.
4. **A ranking's fitted map can be far from the best of its kind.** For (0, 60), (10, 60), (0, -60) and (10, -60), `rank` puts Mercator last, with an error of 0.693, and the winner's is 0.289. Mercator at (5, 60) has an error of 0. So someone who takes the first map, even with a favorite, can miss a much better one.
5. **No margin gets a favorite past a map that omits fewer places.** For (0, 90), (10, 80) and (20, 78), Mercator is third with a margin of 1,000. This is NOTES.md's first open question.
6. **A margin that's worked out from two errors can fall just short.** For the ticket's Channel, `0.000270746 - 0.000043411` is 0.00022733499999999998, which leaves a favorite stereographic second. 0.000227335 puts it first.
7. **Longitudes from 0 to 360 are wrapped before the seam's side is chosen.** On Mercator at (180, 0), the position (360, 10) is drawn on the west edge, and not the east. Also, the edge from (30.1, 90) to (390.1, -90) is refused, since wrapping changes the last digits.
