import projections { Goal, Kind, NoPlaces, Position, Projection, rank }
import random
import ./globe { any_position, degrees_between, travel }

fn ring(center: Position, radius: F64) -> List<Position> {
  List.filled_by(12, i => travel(center, F64(i) * 30.0, radius))
}

test "a band along a middle latitude is best on the conic" {
  band = List.filled_by(13, i => Position(F64(i) * 10.0, 45.0 + F64(i % 3)))
  expect rank(band)[0].projection.kind == :conic
}

test "a round region's shapes are best on the stereographic" {
  expect rank(ring(Position(20.0, 50.0), 20.0), :angle)[0].projection.kind == :stereographic
}

test "a band along the equator has its shapes best on Mercator" {
  band = List.filled_by(13, i => Position(F64(i) * 10.0, F64(i % 3) - 1.0))
  expect rank(band, :angle)[0].projection.kind == :mercator
}

test "the goal decides which fitted map is first" {
  chile = [Position(-70.3, -18.5), Position(-70.7, -33.4), Position(-70.9, -53.2)]
  expect rank(chile, :area)[0].projection.kind == :conic
  expect rank(chile, :overall)[0].projection.kind == :stereographic
  expect rank(chile)[0].projection.kind == :stereographic
}

test "a fitted map doesn't win by leaving out the pole" {
  antarctica = [Position(166.7, -77.8), Position(0.0, -90.0), Position(-68.1, -67.6)]
  expect rank(antarctica, each(Goal.all)).map(rating => rating.omitted.size) == [0, 0, 1, 1]

  ranked = rank(antarctica)
  expect ranked.map(rating => rating.projection.kind)
    == [:stereographic, :orthographic, :conic, :mercator]

  // The conic is behind both azimuthals, though its error is the lowest.
  expect ranked.find_min_by(rating => rating.errors?.overall else F64.infinity()) == 2
}

test "places on both sides of the date line are centered on it" {
  map = Projection.fitted(each(Kind.all), [Position(170.0, 0.0), Position(-170.0, 0.0)])
  expect degrees_between(map.center, Position(180.0, 0.0)) < 1e-12
}

test "a ring around a pole centers the azimuthals on the pole, and the others on the ring" {
  places = ring(Position(0.0, 90.0), 10.0)
  kind = each(Kind.all)
  latitude = if kind is :mercator | :conic { 80.0 } else { 90.0 }
  expect Projection.fitted(kind, places).center.latitude.is_near(latitude, 1e-9)
}

test "a fitted conic is true a sixth of the way in from each end" {
  map = Projection.fitted(:conic, [Position(0.0, 60.0), Position(9.0, 30.0), Position(5.0, 33.0)])
  expect map.distortion(Position(0.0, each(35.0, 55.0))).angle_degrees < 1e-12
}

test "a pole is left to the projections that can show it" {
  ranked = rank([Position(0.0, each(90.0, -90.0))])
  expect ranked.map(rating => rating.omitted.size) == [0, 0, 1, 1]
}

test "places that balance each other are centered on the first" {
  places = [Position(10.0, 20.0), Position(-170.0, -20.0)]
  expect Projection.fitted(:orthographic, places).center == places[0]
}

test "there's no ranking for no places" { expect rank([]) fails NoPlaces {} }

test "any places get one projection of each kind, and no error is NaN" (seed: u32, goal: Goal) {
  var rng = random.new(seed), places = List<Position>()
  for _ in 0..=rng.below(5) { places.push(any_position(edit rng)) }

  ranked = rank(places, goal)
  expect Kind.all.all(kind => ranked.count(rating => rating.projection.kind == kind) == 1)
  for errors in ranked.filter_map(rating => rating.errors) {
    expect errors.overall >= 0.0 and errors.area >= 0.0 and errors.angle_degrees >= 0.0
  }
}
