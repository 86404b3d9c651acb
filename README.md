# projections
A Stet package for map projections of a sphere: Mercator, Albers's equal-area conic, stereographic and orthographic. It projects and inverts positions, bends long lines and breaks them at the horizon or seam, closes areas for filling, measures how much each place is stretched, and ranks the projections for a set of places.

Add it to your project with `stet add PATH_TO_THIS_FOLDER local/projections`.

```stet
import local/projections { Favorite, Position, Projection }

fn main() {
  // Longitude comes first, and both are in degrees.
  lisbon = Position(-9.14, 38.72)
  helsinki = Position(24.94, 60.17)
  tokyo = Position(139.69, 35.69)

  globe = Projection(:orthographic, lisbon)
  point = globe.project(helsinki)
  Console.print("{point.x.to_fixed(3)} {point.y.to_fixed(3)}")  // 0.279 0.419
  Console.print(globe.invert(point).latitude.to_fixed(2))  // 60.17
  Console.print(globe.distortion(helsinki).area_scale.to_fixed(2))  // 0.86

  // This prints "the place is on the hidden side of the globe".
  _ = globe.project(tokyo) catch obstacle { Console.print("{obstacle}") }

  // Draw each piece by itself. This route has one, which ends at the horizon.
  for piece in globe.project_line([lisbon, helsinki, tokyo]).pieces {
    Console.print("{piece.size} vertices")  // 10 vertices
  }

  // Fill an area's rings together, by the even-odd rule. This one is closed along the horizon.
  area = globe.project_area([[lisbon, helsinki, tokyo]])
  Console.print("{area.rings.size} ring, {area.omitted.size} omitted")  // 1 ring, 1 omitted

  best = projections.rank([lisbon, helsinki, tokyo])[0]
  Console.print(best.projection.kind.name)  // conic

  // Stay with Mercator, unless another map's error is lower by more than 0.02.
  channel = [Position(-5.0, 50.0), Position(1.5, 51.0), Position(-1.5, 49.5), Position(0.0, 49.5)]
  chart = projections.rank(channel, favorite: Favorite(:mercator, 0.02))[0]
  Console.print(chart.projection.kind.name)  // mercator, though the conic is a little better
}
```

There are two demos. `stet build demo/main.stet -o tmp/flight` builds one that chooses a chart for a flight. `stet build demo/atlas.stet -o tmp/atlas` builds one that draws all four projections, with land and sea, when it's run as `tmp/atlas > tmp/atlas.svg`.

## Calls
| Call | What it does | It fails with |
|-|-|-|
| `Position(longitude, latitude)` | Checks a place, and wraps its longitude | `:bad_longitude`, `:bad_latitude` |
| `Projection(kind, center)` | Makes a `:mercator`, `:conic`, `:stereographic` or `:orthographic` map | `:center_at_pole` |
| `Projection.conic(center, first, second)` | Makes a conic with two standard parallels | That, or `:bad_parallel` |
| `Projection.fitted(kind, places)` | Chooses the center and parallels for you | `NoPlaces` |
| `map.kind`, `map.center`, `map.parallels` | Say which map it is. `parallels` is a conic's pair in degrees, and none for the other kinds | |
| `map.project(position)` | Returns a `Point` | `:hidden_side`, `:singularity` |
| `map.obstacle(position)` | Returns that reason, or none if the position is visible | |
| `map.invert(point)` | Returns a `Position` | `:off_map`, `:singularity` |
| `map.distortion(position)` | Returns the largest and smallest scale, the area scale, and the most that an angle changes | As `project` does |
| `map.project_line(positions, tolerance)` | Returns the `pieces` to draw, and the positions that were `omitted`, with reasons | `:opposite_ends`, `:bad_tolerance` |
| `map.project_area(rings, tolerance, side)` | Returns the closed `rings` to fill, and the positions that were `omitted`, with reasons | The same, and `:opposite_ends` has the ring and the index |
| `map.rate(places)` | Returns the places that it omits, whether it `tears` the rest, and its typical errors at them | |
| `Favorite(kind, margin)` | Names a kind of map for a ranking to prefer | `BadMargin` |
| `rank(places, goal, favorite)` | Rates one fitted map of each kind, best first | `NoPlaces` |
| `rank_among(maps, places, goal, favorite)` | The same for your own maps | |

**Coordinates.** The center is at (0, 0), where x grows to the east and y to the north. The unit is the sphere's radius, so multiply by 6,371 for kilometers. Mercator and the conic keep the poles as their axis, and their seam is the meridian opposite the center. A position that's exactly on it is drawn on the east edge if its longitude is greater than the center's, as you gave them both, and otherwise on the west. So on a map at 180, data from 0 to 360 runs from edge to edge, in lines and areas too. Longitudes still read back wrapped, so pass on the `Position` itself to keep its edge.

**A conic's parallels.** Read them with `if map.parallels is some((first, second))`. They're the two that you gave, in your order, or the center's latitude twice if you gave none. A fitted conic has the southern one first. `Projection.conic(map.center, first, second)` makes the same map again.

**A fitted map** is centered on your places by rules of thumb, except that Mercator takes the latitude that gives the lowest overall error for the places that it shows. That may be far from the places' middle: for places at 60°N and 60°S, it's 60°N.

**What isn't visible.** The orthographic hides what's beyond its horizon. The singularities are both poles for Mercator and the conic, and the point opposite the center for the stereographic. A place within 0.001° of one counts as being at it.

**The round trip.** Inverting a projected position gives one within 0.00001° of it along the globe, which is about a meter. More than 1° from a horizon or singularity, it's within 1e-9°.

**Lines.** Each edge is the shorter arc of a great circle, so to draw a parallel, give a position every degree or two. An edge whose ends have the same longitude follows that meridian, even from pole to pole. Any other with opposite ends is refused. What's drawn is within `tolerance` of the true curve. That's 0.001 radii by default, and can be as fine as 1e-9. Far out on a stereographic map, rounding limits it to about 1e-14 times the square of the distance from the center. If an edge's ends have different longitudes and are d degrees short of opposite, rounding can also move it by up to 1e-13 / d radii on the globe, which the map then stretches, so add a position between such ends. Each vertex's `source` says whether it's an `:original` (with its index), a `:bend`, or a `:cut` at the horizon, the seam or a singularity. A line that comes back to its start is cut like any other, so use `project_area` to fill one.

**Areas.** A ring's last position joins its first, and its edges and the tolerance follow the rules for lines, with the same limits. It encloses the smaller side of the globe, whichever way it runs. If the sides differ by less than a billionth of the globe, it encloses the one on its left, as seen from space. A place is in your area if an odd number of your rings enclose it, so lakes and islands can come in any order. Pass `side: :outside` for the rest of the globe.
- Join the last vertex of each ring that you get to its first, and fill them all together by the even-odd rule, which is `fill-rule="evenodd"` in SVG. No ring is empty, but one may enclose nothing. Parts that your own border joins along the map's edge may come back as one ring.
- A vertex's `source` is `:original(ring, index)`, `:bend`, `:cut` or `:map_edge`. Along your own borders, the vertices are those of a line. Stroke a coast with `project_line`, since rings also run along the map's edge, and may overlap there.
- A ring that doubles back encloses nothing extra, and one of fewer than three positions encloses nothing. A ring of two positions is still refused if a line would refuse its edge. The outside of no rings is the map's outline.
- The world's box is the one ring that encloses the whole globe, so an ocean can be that box with its islands as holes. It goes once around through (-180, -90), (180, -90), (180, 90) and (-180, 90), with any other positions on its sides. It may start anywhere, run either way and repeat a position.
- **Any other band or box that's over 180° wide may not fill what you mean,** since each edge takes the shorter arc and each ring the smaller side. The tropics as (-180, -23), (180, -23), (180, 23), (-180, 23) fill nothing, and nor does the box from 0 to 360. A box from -100 to 100 fills the Pacific. Give a position every degree or two along its parallels, and if it covers over half of the globe, split it into narrower boxes.
- The stereographic's edge is a circle of radius 229,183, and takes 65,536 vertices at the default tolerance. Clip it if your renderer can't draw that far out. An area has a map's whole edge once at most, even if its rings run to the far point and back the same way.

**A ring that crosses itself** has sides that alternate at each crossing, and there's a limit on telling which is smaller. It's always right if all the ring's positions are within 89.999° of their center of mass, as they are if the ring fits in a circle of radius 44°. It's also right if its loops add up to less than half of the globe, each counted as often as the ring goes around it. Any other such ring may have its larger side filled, so split it where it crosses itself.

**Ranking.** The map that omits the fewest places comes first, then one that doesn't tear them, and then the least distorted. The goal is `:overall` (the default), `:area` or `:angle`. Each map is rated on the places that it shows, so two that omit as many may be compared on different places. Adding or removing a candidate never changes the order of the others.

Mercator or the conic **tears** your places if, from its west edge to its east, there's a gap of over 180° of longitude between one place that it shows and the next. That's how a map at 0 draws Fiji at its opposite edges. The gap is taken to nine decimal places, and the other kinds never tear.

**A favorite** is optional. A map of its kind goes ahead of any other kind's whose error for your goal is no more than the margin below its own, so it comes first if it's that close to the winner. The margin is in the units of that error, which are degrees for `:angle`, and must be finite and at least 0. The difference is taken to nine decimal places, so with a margin of 0, your favorite wins a tie.
- It never passes a map that omits fewer places, and gains nothing if it shows none of them. If it tears them, it never passes one that omits as many and doesn't.
- If it's too far behind the winner, it still passes the other maps that it's close to.
- Ratings don't change. Your kind's maps keep their order among themselves, and so do the rest.

A line of a million short edges takes under a second, and so does ranking a million places. Long edges need bends, and a million of those can take ten seconds or more at the default tolerance. An area of a million short edges takes about a second, in one ring or ten thousand, or about three if every edge is cut.

## What's proved
These hold for every call that returns. **None of the geometry is proved.** The rules take the package's word for which places are visible, where they're drawn, which ends are opposite and how large a map's errors are. Those are only tested, and so are the round trip, a line's curve and which points an area fills.

**Positions and points**
- A position is accepted exactly when its longitude is finite and its latitude is from -90 to 90. One that's in range is kept as it is. Wrapping a longitude is only tested.
- A projection has the kind and the center that you gave it. Which centers are refused is only tested.
- Only a conic has parallels. They're exactly the two that you gave, in your order, or the center's latitude twice. They're refused exactly when one isn't from -89.999 to 89.999.
- A conic that you make from another's center and parallels is identical to it. That making it is never refused is only tested.
- `project` and `distortion` fail exactly when `obstacle` gives a reason, and with that reason. It's `:hidden_side` on the orthographic, and `:singularity` on the others.
- `invert` refuses a point that isn't finite. Which other points it refuses is only tested.

**Lines and areas**
- Each visible position is in the result once, as an `:original` vertex at the point that `project` gives it. Every other one is left out, and listed with its reason. No piece or ring is empty.
- A line's positions keep their order. That a ring's do, between cuts, is only tested.
- A line breaks wherever one of its positions is left out. That it also breaks at the seam, or at a singularity between two visible positions, is only tested.
- Each edge of a line is drawn with the tolerance that you gave. That the drawing meets it is only tested.
- A line or an area is refused exactly when its tolerance isn't at least 1e-9, or an edge has opposite ends with different longitudes. A ring's closing edge counts too. The failure says which it was, and names an edge that's at fault. That an area's failure names the first is only tested.

**Rankings**
- A rating lists exactly the places that its map can't show. It has errors unless the map shows none.
- A rating says that its map tears exactly when it's Mercator or the conic, and has a gap of over 180° between one place that it shows and the next. How far east of the center each place is, and so which edge gets one on the seam, is only tested.
- `rank_among` has each candidate once. `rank` has the fitted map of each kind, and fails only if you give it no places. Which center and parallels a fitted map gets is only tested, and so is that its southern parallel is first.
- Each rating is the one that `rate` gives for all of your places, with or without a favorite.
- No map ranks above one that omits fewer places, not even your favorite.
- Of maps that omit as many, none that tears your places ranks above one that doesn't, not even your favorite.
- Of two maps that omit as many and tear alike (both do, or neither does), the one with the lower error for your goal comes first, and in a tie, the one with the lower overall error. The only exception is that a map of your favorite kind may pass one of another kind.
- Your favorite is ahead of another kind's map that omits as many and tears alike if its error is no more than the margin above that map's, and behind it otherwise. This is only tested where an error or the margin is over 1,000, or your favorite is worse by the margin, give or take a billionth.
- The proofs of the last two rules assume that both maps have errors, and that none is NaN. That no error is NaN is only tested, and so is the order of maps that show none of your places.
- A margin is refused exactly when it's negative or isn't finite. A favorite has the kind and the margin that you gave it.

## What's only tested
All the trigonometry is, mostly on generated input that leans toward the poles, the seam and the horizon.
- The coordinates, against Snyder's worked examples, and the round trip's tolerance.
- Which places are hidden or singular, against plain spherical geometry, and both sides of the horizon and of each map's edge.
- Which edge gets a position on the seam, alone and in lines and areas, and that nothing off the seam depends on how a longitude was given.
- Bending and breaking, against a slow model that projects a line point by point. Edges along the horizon or the seam are compared with the rim of the disk or the straight meridian instead. Fine tolerances and very narrow conics are checked at positions along an edge. That bending always finishes isn't proved either.
- That an edge from pole to pole follows its meridian, against positions along it and against the same line with a position on the equator.
- That a line is drawn just as its edges are one by one, and that each cut is on the boundary that it names.
- Which points an area fills, against a slow model that counts places all over the globe, and which side a ring encloses in a tie. That the world's box with holes fills the same places as the outside of those holes.
- That an area's borders are the pieces of its lines, that its outline follows the map's edge, and that a ring which doesn't cross itself gets no bridge along that edge. That rings which leave the map and come back the same way share one copy of the edge.
- Distortion, against the stretch of a tiny projected cross.
- A ranking's errors, that maps which distort alike tie, that a full tie keeps your order, that adding or removing a candidate doesn't reorder the others, and the fitted centers and parallels. That no Mercator has a lower overall error than the fitted one, against rivals near it and far from it.
- Which maps tear your places, against a slow model that sorts them from west to east.
- A ranking with a favorite, against a slow model that picks one winner at a time, with margins at and beside the differences between errors. That naming a favorite or widening its margin never moves it down, and that its maps and the rest each keep exactly the order that they had.
- The tolerances and limits that this page and NOTES.md state, and the example's output. Scripts run a million vertices, edges and places, but don't judge their times.

## What's checked at run time
That each `Position` is in range is checked as it's made, and so is that a fitted center and its parallels are clear of the poles, and that each point where an area meets the seam or a pole can be inverted. Only a bug in the package could fail one of those checks, and it would panic.
