// Chooses a projection for a flight's chart, and shows what it does to each stop and to the route.

import projections { Position, Projection, Rating }

data Stop { name: Text, position: Position }

fn print_rating(rating: Rating) {
  name = rating.projection.kind.name.pad_end(15)
  errors = rating.errors else return Console.print("  {name}shows none of them")
  Console.print("  {name}{rating.omitted.size} omitted, overall error {errors.overall.to_fixed(3)}")
}

fn print_parallels(map: Projection) {
  (first, second) = map.parallels else return
  Console.print("    standard parallels {first.to_fixed(4)} and {second.to_fixed(4)} degrees")
}

fn print_stop(map: Projection, stop: Stop) {
  name = stop.name.pad_end(15)
  point = map.project(stop.position) catch obstacle { return Console.print("  {name}{obstacle}") }
  stretch = map.distortion(stop.position)
  at = "({point.x.to_fixed(3)}, {point.y.to_fixed(3)})".pad_end(18)
  Console.print(
    "  {name}{at}area x{stretch.area_scale.to_fixed(2)}, angles off by {stretch.angle_degrees.to_fixed(1)} degrees"
  )
}

fn print_chart(map: Projection, stops: [Stop]) {
  for stop in stops { print_stop(map, stop) }

  route = map.project_line(stops.map(stop => stop.position))
  for piece in route.pieces {
    Console.print("  A piece of the route has {piece.size} vertices.")
  }
}

fn main() {
  stops = [
    Stop { name: "Lisbon", position: Position(-9.14, 38.72) },
    Stop { name: "Helsinki", position: Position(24.94, 60.17) },
    Stop { name: "Tokyo", position: Position(139.69, 35.69) },
    Stop { name: "Vancouver", position: Position(-123.12, 49.28) },
  ]

  ranked = projections.rank(stops.map(stop => stop.position))
  Console.print("The projections, best first:")
  for rating in ranked {
    print_rating(rating)
    print_parallels(rating.projection)
  }

  Console.print("On the best one:")
  print_chart(ranked[0].projection, stops)

  Console.print("On a globe that's seen from above Lisbon:")
  print_chart(Projection(:orthographic, stops[0].position), stops)
}
