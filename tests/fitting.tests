import projections { Goal, Kind, NoPlaces, Position, Projection, rank }
import random
import ./helpers/generators { any_places, any_position, between }
import ./helpers/known_places { channel, indonesia, positions_of }
import ./helpers/plain_geometry { Xyz, degrees_between, mix, position_at, travel, xyz }
import ./helpers/rating_readers { kinds }

fn ring(center: Position, radius: F64) -> List<Position> {
  List.filled_by(12, i => travel(center, F64(i) * 30.0, radius))
}

test "a band along a middle latitude is best on the conic" {
  band = List.filled_by(13, i => Position(F64(i) * 10.0, 45.0 + F64(i % 3)))
  expect rank(band)[0].projection.kind == :conic
}

test "a round region's shapes are best on the stereographic" {
  expect rank(ring(Position(20.0, 50.0), 20.0), :angle)[0].projection.kind == :stereographic
}

test "a band along the equator has its shapes best on Mercator" {
  band = List.filled_by(13, i => Position(F64(i) * 10.0, F64(i % 3) - 1.0))
  expect rank(band, :angle)[0].projection.kind == :mercator
}

test "the goal decides which fitted map is first" {
  chile = [Position(-70.3, -18.5), Position(-70.7, -33.4), Position(-70.9, -53.2)]
  expect rank(chile, :area)[0].projection.kind == :conic
  expect rank(chile, :overall)[0].projection.kind == :stereographic
  expect rank(chile)[0].projection.kind == :stereographic
}

test "a fitted map doesn't win by leaving out the pole" {
  antarctica = [Position(166.7, -77.8), Position(0.0, -90.0), Position(-68.1, -67.6)]
  expect rank(antarctica, each(Goal.all)).map(rating => rating.omitted.size) == [0, 0, 1, 1]

  ranked = rank(antarctica)
  expect kinds(ranked) == [:stereographic, :orthographic, :conic, :mercator]

  // The conic is behind both azimuthals, though its error is the lowest.
  expect ranked.find_min_by(rating => rating.errors?.overall else F64.infinity()) == 2
}

test "places on both sides of the date line are centered on it" {
  map = Projection.fitted(each(Kind.all), [Position(170.0, 0.0), Position(-170.0, 0.0)])
  expect degrees_between(map.center, Position(180.0, 0.0)) < 1e-12
}

test "a map of the United States is centered on them" {
  corners = [
    Position(-122.3, 47.6),
    Position(-117.2, 32.7),
    Position(-80.2, 25.8),
    Position(-71.1, 42.4),
  ]

  map = Projection.fitted(each(Kind.all), corners)
  expect degrees_between(map.center, Position(-96.7, 39.0)) < 2.0
}

test "for five Pacific ports, the fitted Mercator beats the conic" {
  ports =
    positions_of([(139.7, 35.7), (-122.4, 37.8), (151.2, -33.9), (-71.6, -33.0), (174.8, -36.8)])
  ranked = rank(ports)
  expect kinds(ranked[..2]) == [:mercator, :conic]
  expect ranked[..2].filter_map(rating => rating.errors?.overall) == [0.022047340, 0.111024050]

  center = ranked[0].projection.center
  expect center.longitude.is_near(-168.577556, 5e-7) and center.latitude.is_near(-35.498313, 5e-7)
}

test "places that balance about the equator get the northern Mercator" {
  best = rank(positions_of([(0.0, 60.0), (10.0, 60.0), (0.0, -60.0), (10.0, -60.0)]))[0]
  expect best.projection.kind == :mercator and best.errors?.overall == 0.0
  expect degrees_between(best.projection.center, Position(5.0, 60.0)) < 1e-12
}

test "a fitted Mercator has the best latitude for the places that it shows" {
  arctic = positions_of([(0.0, 90.0), (10.0, 80.0), (20.0, 78.0)])
  (places, index, latitude, omitted, error) = each(
    (indonesia(), 0, -4.873881, 0, 0.001469614),
    (channel(), 3, 50.006693, 0, 0.012852868),
    (arctic, 3, 79.046680, 1, 0.090041071),
  )

  rating = rank(places)[index]
  expect rating.projection.kind == :mercator
  expect rating.projection.center.latitude.is_near(latitude, 5e-7)
  expect rating.omitted.size == omitted and rating.errors?.overall == error
}

test "a place that Mercator omits still has a say in its side of the equator" {
  map = Projection.fitted(:mercator, positions_of([(0.0, -90.0), (10.0, 20.0)]))
  expect map.center.latitude.is_near(-20.0, 1e-12)
}

test "no Mercator has a lower overall error than the fitted one" (seed: u32) {
  var rng = random.new(seed)
  places = any_places(edit rng, 1 + rng.below(8))
  fitted = Projection.fitted(:mercator, places)
  error = fitted.rate(places).errors?.overall else return

  for _ in 0..20 {
    step = between(edit rng, -1.0, 1.0) * 10.0.pow(between(edit rng, -5.0, 1.0))
    for latitude in [fitted.center.latitude + step, any_position(edit rng).latitude] {
      rival = Projection(:mercator, Position(fitted.center.longitude, off_the_poles(latitude)))
      expect error <= (rival.rate(places).errors?.overall else panic("it shows the same places"))
    }
  }
}

test "a fitted map is the one that the rules of thumb give" (seed: u32) {
  var rng = random.new(seed), sum: Xyz = [0.0, 0.0, 0.0]
  places = any_places(edit rng, 1 + rng.below(8))
  for place in places { sum = mix(sum, 1.0, xyz(place), 1.0) }

  // Near the axis, rounding has a say in the longitude. Other tests have such places.
  if sum[0].hypot(sum[1]) < 1e-4 { return }

  kind = each(Kind.all)
  (fitted, expected) =
    (Projection.fitted(kind, places), fit_by_hand(kind, places, position_at(sum)))
  expect degrees_between(fitted.center, expected.center) < 1e-8

  if kind != :conic { return }
  (some(chosen), some(by_hand)) = (fitted.parallels, expected.parallels) else panic("it's a conic")
  expect chosen.0.is_near(by_hand.0, 1e-12) and chosen.1.is_near(by_hand.1, 1e-12)
  expect chosen.0 <= chosen.1

  for latitude in [-60.0, 0.0, 60.0] {
    place = Position(0.0, latitude)
    scale = expected.distortion(place).max_scale
    expect fitted.distortion(place).max_scale.is_near(scale, scale * 1e-8)
  }
}

fn fit_by_hand(kind: Kind, places: [Position], center_of_mass: Position) -> Projection {
  if kind is :stereographic | :orthographic { return Projection(kind, center_of_mass) }

  latitudes = places.map(place => place.latitude).sorted_by(latitude => latitude)
  center = Position(center_of_mass.longitude, off_the_poles(latitudes.sum() / F64(places.size)))
  if kind == :mercator { return mercator_by_hand(places, center) }

  (south, north) = (latitudes[0], latitudes[latitudes.size - 1])
  first = off_the_poles((5.0 * south + north) / 6.0)
  Projection.conic(center, first, off_the_poles((south + 5.0 * north) / 6.0))
}

// The cosine of its latitude is the geometric mean of those of the places that it shows.
fn mercator_by_hand(places: [Position], mean: Position) -> Projection {
  map = Projection(:mercator, mean)
  logarithms = places
    .filter(place => map.obstacle(place) is none)
    .map(place => (-2.0 * (place.latitude / 2.0).to_radians().sin().powi(2)).log1p())
  if logarithms.is_empty() { return map }

  versine = -(logarithms.sum() / F64(logarithms.size)).expm1()
  north = off_the_poles(2.0 * (versine / 2.0).sqrt().asin().to_degrees())

  // Rounding can decide the sign of the mean latitude, so this reads it from the conic.
  is_south = Projection.fitted(:conic, places).center.latitude < 0.0
  Projection(:mercator, Position(mean.longitude, if is_south { -north } else { north }))
}

fn off_the_poles(latitude: F64) -> F64 { latitude.clamp(-89.998, 89.998) }

test "a ring around a pole centers the azimuthals on the pole, and the others on the ring" {
  places = ring(Position(0.0, 90.0), 10.0)
  kind = each(Kind.all)
  latitude = if kind is :mercator | :conic { 80.0 } else { 90.0 }
  expect Projection.fitted(kind, places).center.latitude.is_near(latitude, 1e-9)
}

test "a fitted conic is true a sixth of the way in from each end" {
  map = Projection.fitted(:conic, [Position(0.0, 60.0), Position(9.0, 30.0), Position(5.0, 33.0)])
  expect map.distortion(Position(0.0, each(35.0, 55.0))).angle_degrees < 1e-12
}

test "a pole is left to the projections that can show it" {
  ranked = rank([Position(0.0, each(90.0, -90.0))])
  expect ranked.map(rating => rating.omitted.size) == [0, 0, 1, 1]
}

test "Mercator and the conic stop 0.002 degrees short of a place at a pole" {
  side = each(1.0, -1.0)
  map = Projection.fitted(each(Kind.mercator, Kind.conic), [Position(0.0, side * 90.0)])
  expect map.center.latitude == side * 89.998
}

test "places that only nearly balance are centered between them" {
  places = [Position(0.0, 0.0), Position(180.0 - 1e-8, 0.0)]
  expect Projection.fitted(each(Kind.all), places).center.longitude.is_near(90.0, 1e-3)
}

test "places that balance each other are centered on the first" {
  places = [Position(10.0, 20.0), Position(-170.0, -20.0)]
  expect Projection.fitted(each(Kind.stereographic, Kind.orthographic), places).center == places[0]
  expect Projection.fitted(:conic, places).center == Position(10.0, 0.0)

  center = Projection.fitted(:mercator, places).center
  expect center.longitude == 10.0 and center.latitude.is_near(20.0, 1e-12)
}

test "there's no ranking for no places" { expect rank([]) fails NoPlaces {} }

test "any places get one projection of each kind, and no error is NaN" (seed: u32, goal: Goal) {
  var rng = random.new(seed)
  ranked = rank(any_places(edit rng, 1 + rng.below(5)), goal)
  expect Kind.all.all(kind => ranked.count(rating => rating.projection.kind == kind) == 1)
  for errors in ranked.filter_map(rating => rating.errors) {
    expect errors.overall >= 0.0 and errors.area >= 0.0 and errors.angle_degrees >= 0.0
  }
}
