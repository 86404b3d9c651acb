# projections
This Stet package turns longitudes and latitudes into flat maps that your program can draw. Every flat map distorts the globe, so it also tells you by how much, and which map suits your places best. It treats the globe as a sphere, and has four kinds of map: Mercator, Albers's equal-area conic, the stereographic and the orthographic.

## Choose a map and draw on it
Add the package to your project with `stet add PATH_TO_THIS_FOLDER local/projections`. Then ask `rank` for the map that suits your places, and ask that map where to draw each place, line and area.

```stet
import local/projections { Position }

fn main() {
  // Longitude comes first, and both are in degrees.
  lisbon = Position(-9.14, 38.72)
  helsinki = Position(24.94, 60.17)
  tokyo = Position(139.69, 35.69)
  cities = [lisbon, helsinki, tokyo]

  // This fits a map of each kind to the cities, and returns the best first.
  map = projections.rank(cities)[0].projection
  Console.print("The best map is the {map.kind.name}.")

  for city in cities {
    // A place that the map can't show gets a reason instead of a point.
    point = map.project(city) catch reason {
      Console.print("A city is left out, since {reason}.")
      continue
    }

    Console.print("Put a dot at ({point.x.to_fixed(3)}, {point.y.to_fixed(3)}).")
  }

  // A route is bent to follow the globe, and is cut into pieces where it leaves the map.
  for piece in map.project_line(cities).pieces {
    Console.print("Draw a line through {piece.size} vertices.")
  }

  // An area comes back as closed rings. Fill them all together, by the even-odd rule.
  for ring in map.project_area([cities]).rings {
    Console.print("Fill a ring of {ring.size} vertices.")
  }

  stretch = map.distortion(helsinki)
  Console.print("Angles at Helsinki are off by up to {stretch.angle_degrees.to_fixed(1)} degrees.")
}
```

It prints this:

```text
The best map is the conic.
Put a dot at (-0.686, 0.143).
Put a dot at (-0.179, 0.292).
Put a dot at (1.044, 0.561).
Draw a line through 16 vertices.
Fill a ring of 30 vertices.
Angles at Helsinki are off by up to 1.9 degrees.
```

Each vertex has a `point`, as a city does. The map's center is at (0, 0), where x grows to the east and y to the north. The unit is the sphere's radius, so multiply by 6,371 for kilometers. If you already know which map you want, make it yourself, as in `Projection(:orthographic, lisbon)`.

There are also two demos. `stet run demo/main.stet` chooses a chart for a flight, and `stet run demo/atlas.stet > atlas.svg` draws all four kinds of map, with land and sea.

## What's proved and what's tested
**None of the geometry is proved.** The proofs take the package's word for which places are visible, where they lie on the map, which ends are opposite and how large a map's errors are. Given those, these hold for every call that returns:
- `project` and `distortion` fail exactly when `obstacle` gives a reason, and with that reason.
- Each visible position of a line or an area is in the result once, at the point that `project` gives it. Every other one is listed with its reason. A line keeps its positions in order, and breaks wherever one is left out.
- A position, a standard parallel or a margin is refused exactly when it's out of range. A line or an area is refused exactly when its tolerance isn't at least 1e-9, or an edge has opposite ends with different longitudes.
- A map has the kind, the center and the parallels that you gave it.
- A rating lists exactly the places that its map can't show, and says correctly whether the map tears the rest.
- A ranking has each candidate's own rating once. No map ranks above one that omits fewer places, and of those that omit as many, none that tears them ranks above one that doesn't.
- After that, the lower error comes first, unless your favorite passes it by the margin. This is proved of maps that show a place and have no NaN among their errors. Whether a favorite passes is only proved for errors and margins of up to 1,000, and not where it's behind by the margin, give or take a billionth.

**Take the rest as only tested.** That includes the coordinates, the round trip, distortion, how lines bend and where they're cut, that bending always ends, which points an area fills, and how maps are fitted. The tests compare these with a textbook's examples and with slow models, mostly on generated input that leans toward the poles, the seam and the horizon.

A few facts are checked as the package runs, such as that a fitted center is clear of the poles. Only a bug in the package could fail one of those checks, and it would panic.

## Calls
| Call | What it does | It fails with |
|-|-|-|
| `Position(longitude, latitude)` | Checks a place, and wraps its longitude | `:bad_longitude`, `:bad_latitude` |
| `Projection(kind, center)` | Makes a `:mercator`, `:conic`, `:stereographic` or `:orthographic` map | `:center_at_pole` |
| `Projection.conic(center, first, second)` | Makes a conic with two standard parallels | That, or `:bad_parallel` |
| `Projection.fitted(kind, places)` | Chooses the center and parallels for you | `NoPlaces` |
| `map.kind`, `map.center`, `map.parallels` | Say which map it is. `parallels` is a conic's pair in degrees, and none for the other kinds | |
| `map.project(position)` | Returns a `Point` | `:hidden_side`, `:singularity` |
| `map.obstacle(position)` | Returns that reason, or none if the position is visible | |
| `map.invert(point)` | Returns a `Position` | `:off_map`, `:singularity` |
| `map.distortion(position)` | Returns the largest and smallest scale, the area scale, and the most that an angle changes | As `project` does |
| `map.project_line(positions, tolerance)` | Returns the `pieces` to draw, and the positions that were `omitted`, with reasons | `:opposite_ends`, `:bad_tolerance` |
| `map.project_area(rings, tolerance, side)` | Returns the closed `rings` to fill, and the positions that were `omitted`, with reasons | The same, and `:opposite_ends` has the ring and the index |
| `map.rate(places)` | Returns the places that it omits, whether it `tears` the rest, and its typical errors at them | |
| `Favorite(kind, margin)` | Names a kind of map for a ranking to prefer | `BadMargin` |
| `rank(places, goal, favorite)` | Rates one fitted map of each kind, best first | `NoPlaces` |
| `rank_among(maps, places, goal, favorite)` | The same for your own maps | |

## Rules
NOTES.md has the finer points.

### Positions and maps
- A longitude has to be finite, and a latitude from -90 to 90. A longitude beyond 180 or -180 is wrapped.
- The orthographic hides what's beyond its horizon. The *singularities* are both poles for Mercator and the conic, and for the stereographic, its *far point*, which is opposite the center. A place within 0.001° of one counts as being at it. Mercator and the conic can't have a center or a standard parallel there.
- Mercator and the conic keep the poles as their axis, and their *seam* is the meridian opposite the center. A position that's exactly on it is drawn on the east edge if its longitude is greater than the center's, as you gave them both, and otherwise on the west. So on a map at 180, data from 0 to 360 runs from edge to edge, in lines and areas too. Longitudes still read back wrapped, so pass on the `Position` itself to keep its edge.
- Read a conic's parallels with `if map.parallels is some((first, second))`. They're exactly the two that you gave, in your order, or the center's latitude twice if you gave none. A fitted conic has the southern one first. `Projection.conic(map.center, first, second)` makes the same map again.
- A fitted map is centered on your places by rules of thumb, except that Mercator takes the latitude that gives the lowest overall error for the places that it shows. For places at 60°N and 60°S, that's 60°N.

### Lines
- Each edge is the shorter arc of a great circle, so to draw a parallel, give a position every degree or two.
- An edge whose ends have the same longitude follows that meridian, even from pole to pole, and is bent and cut like any other. Any other edge whose ends are within 0.000001° of opposite is refused, and its whole line with it.
- What's drawn is within `tolerance` of the true curve. That's 0.001 radii by default, and can be as fine as 1e-9.
- Draw each piece by itself. None is empty. A vertex's `source` says whether it's an `:original` (with its index), a `:bend`, or a `:cut` at the horizon, the seam or a singularity.
- A line that comes back to its start is cut like any other, so use `project_area` to fill one.

### Areas
- A ring's last position joins its first. Its edges, including that one, follow the rules for lines, and so does the tolerance.
- A ring encloses the smaller side of the globe, whichever way it runs. If the sides differ by less than a billionth of the globe, it encloses the one on its left, as seen from space.
- A place is in your area if an odd number of your rings enclose it, so lakes and islands can come in any order. Pass `side: :outside` for the rest of the globe. The outside of no rings is the map's outline.
- A ring that doubles back encloses nothing extra, and one of fewer than three positions encloses nothing. A ring of two is still refused if a line would refuse its edge.
- The *world's box* is the one ring that encloses the whole globe, so an ocean can be that box with its islands as holes. It goes once around through (-180, -90), (180, -90), (180, 90) and (-180, 90), with any other positions on its sides. It may start anywhere, run either way and repeat a position.
- Join the last vertex of each ring that you get to its first, and fill them all together by the even-odd rule, which is `fill-rule="evenodd"` in SVG. No ring is empty, but one may enclose nothing. Parts that your own border joins along the map's edge may come back as one ring.
- A vertex's `source` is `:original(ring, index)`, `:bend`, `:cut` or `:map_edge`. Along your own borders, the vertices are those of a line. Stroke a coast with `project_line`, since rings also run along the map's edge, and may overlap there.

### Rankings
1. The map that omits the fewest places comes first.
2. Then comes one that doesn't tear them. Mercator or the conic *tears* your places if, from its west edge to its east, there's a gap of over 180° of longitude between one place that it shows and the next. That's how a map at 0 draws Fiji at its opposite edges. The other kinds never tear.
3. Then comes the lowest error for your goal, which is `:overall` (the default), `:area` or `:angle`.
4. A tie goes to the lower overall error, and then to the earlier candidate.

Each map is rated on all the places that it shows, so two that omit as many may be compared on different places. A map that shows none has no errors. Errors, their differences and gaps are all taken to nine decimal places.

A *favorite* changes only step 3. With `rank(places, favorite: Favorite(:mercator, 0.02))`, a Mercator goes ahead of any other kind's map whose error is no more than 0.02 below its own, even if it's too far behind to pass the winner. So with a margin of 0, your favorite wins a tie. The margin is in the units of the goal's error, which are degrees for `:angle`, and must be finite and at least 0.

## Limits
### Accuracy
- **The default tolerance is about 6 km on the Earth,** so a sea chart needs a finer one. A tolerance of 1e-6 is about 6 m.
- **"Exactly on the seam" is judged in floating point,** so a longitude with decimals can just miss it. On a map at 76.1, the longitude 256.1 misses the seam, and is drawn on the west edge. On a map at 76.125, the longitude 256.125 is on it, and is drawn on the east.
- Inverting a projected position gives one within 0.00001° of it along the globe, which is about a meter. More than 1° from a horizon or a singularity, it's within 1e-9°.
- Far out on a stereographic map, rounding limits the tolerance to about 1e-14 times the square of the distance from the center.
- If an edge's ends have different longitudes and are d degrees short of opposite, rounding can move it by up to 1e-13 / d radii on the globe, which the map then stretches. Add a position between such ends.

### Rings that may not fill what you mean
- **A band or a box that's over 180° wide,** unless it's the world's box, still takes the shorter arcs and the smaller side. The tropics as (-180, -23), (180, -23), (180, 23), (-180, 23) fill nothing, and nor does the box from 0 to 360. A box from -100 to 100 fills the Pacific. Give a position every degree or two along its parallels, and if it covers over half of the globe, split it into narrower boxes.
- **A ring that crosses itself** has sides that alternate at each crossing. The smaller is always found if all its positions are within 89.999° of their center of mass, as they are if it fits in a circle of radius 44°. It's also found if the loops add up to less than half of the globe, each counted as often as the ring goes around it. Any other such ring may have its larger side filled, so split it where it crosses itself.

### Size and speed
- The stereographic's edge is a circle of radius 229,183, and takes 65,536 vertices at the default tolerance. Clip it if your renderer can't draw that far out. An area has a map's whole edge once at most, even if its rings run to the far point and back the same way.
- **Many rings that each reach the stereographic's far point by a wedge can give a very large result at a fine tolerance.** On the stereographic at (0, 89), the 360 triangles (i, -90), (i, -60), (i + 1, -60) give 20 million vertices at a tolerance of 1e-6.
- A line of a million short edges takes under a second, and so does ranking a million places. Long edges need bends, and a million of those can take ten seconds or more at the default tolerance. An area of a million short edges takes about a second, in one ring or ten thousand, or about three if every edge is cut.
