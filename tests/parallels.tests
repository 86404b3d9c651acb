import projections { Kind, Position, Projection, rank, rank_among }
import random
import ./helpers/generators { any_places, any_projection, awkward_position }

test "a conic has the parallels that it was given, in that order" {
  (first, second) = each((45.5, 29.5), (29.5, 45.5), (0.1, -89.999))
  expect Projection.conic(Position(-96.0, 23.0), first, second).parallels == (first, second)
}

test "a conic that's made from a center has its latitude twice, and other kinds have none" {
  center = Position(-96.0, 23.0)
  expect Projection(:conic, center).parallels == (23.0, 23.0)

  kind = each(Kind.mercator, Kind.stereographic, Kind.orthographic)
  expect Projection(kind, center).parallels is none
  expect Projection.fitted(kind, [center]).parallels is none
}

fn three_places() -> List<Position> {
  [Position(-120.0, 48.0), Position(-80.0, 24.0), Position(-100.0, 36.0)]
}

test "a ranking's fitted conic has the parallels that it chose, the southern one first" {
  expect rank(three_places()).filter_map(rating => rating.projection.parallels) == [(28.0, 44.0)]

  southern = three_places().map(place => Position(place.longitude, -place.latitude))
  expect Projection.fitted(:conic, southern).parallels == (-44.0, -28.0)
}

test "the parallels say which of two conics with one center won" {
  center = Position(-96.0, 23.0)
  candidates = [Projection.conic(center, 20.0, 60.0), Projection.conic(center, 29.5, 45.5)]
  winner = rank_among(candidates, three_places())[0]
  expect winner.projection.parallels == (29.5, 45.5) and winner.errors?.overall == 0.011460413
}

test "a conic that's made again from what was read gives the same coordinates" (seed: u32) {
  var rng = random.new(seed)
  places = any_places(edit rng, 1 + rng.below(4))
  for map in [any_projection(edit rng, :conic), Projection.fitted(:conic, places)] {
    check_remade(map, List.filled_by(20, _ => awkward_position(edit rng, map.center)))
  }
}

// A center is judged by its distance from the pole and a parallel by its number, so the two could
// differ in the last digit.
test "a conic whose center is as near a pole as it can be can be made again" {
  side = each(1.0, -1.0)
  maps = List.filled_by(9, i => F64.from_bits(89.999.bits() + u64(i) - 4)).filter_map(latitude => {
    some(Projection(:conic, Position(0.0, side * latitude))) catch _ { none }
  })

  expect 0 < maps.size < 9
  for map in maps { check_remade(map, three_places()) }
}

fn check_remade(map: Projection, positions: [Position]) {
  (first, second) = map.parallels else panic("a conic has parallels")
  remade = Projection.conic(map.center, first, second)
  for position in positions {
    expect remade.obstacle(position) == map.obstacle(position)
    if map.obstacle(position) is none { expect remade.project(position) == map.project(position) }
  }
}
