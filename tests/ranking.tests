import projections { Goal, Kind, Omission, Position, Projection, rank, rank_among }
import random
import ./helpers/generators { any_places, any_position }
import ./helpers/ranking_checks { check_removing_each }
import ./helpers/ranking_generators {
  any_candidates, any_of_each_kind, any_on_one_parallel, any_perfect_at,
}
import ./helpers/rating_readers { kinds }

fn all_centered_on(center: Position) -> List<Projection> {
  Kind.all.map(kind => Projection(kind, center))
}

test "errors are root mean squares over the places that are shown" {
  // At 60 degrees from the center, the orthographic halves lengths in one direction.
  map = Projection(:orthographic, Position(0.0, 0.0))
  rating = map.rate([Position(0.0, 0.0), Position(150.0, 0.0), Position(60.0, 0.0)])
  errors = rating.errors else panic("two places are shown")
  expect rating.omitted == [Omission { index: 1, obstacle: :hidden_side }]
  expect errors.overall.is_near(0.34657359, 1e-8) and errors.area.is_near(0.49012907, 1e-8)
  expect errors.angle_degrees.is_near(27.53646430, 1e-8)
}

test "a projection that shows no place has no errors" {
  map = Projection(:orthographic, Position(0.0, 0.0))
  expect map.rate([]).errors is none and map.rate([Position(180.0, 0.0)]).errors is none
}

test "the goal decides, and the overall error breaks a tie" {
  candidates = all_centered_on(Position(0.0, 0.0))
  along_a_meridian = [Position(0.0, -40.0), Position(0.0, 40.0)]
  expect kinds(rank_among(candidates, along_a_meridian))[0] == :stereographic
  expect kinds(rank_among(candidates, along_a_meridian, :area))[0] == :conic
  expect kinds(rank_among(candidates, along_a_meridian, :angle))
    == [:stereographic, :mercator, :orthographic, :conic]
}

test "a projection doesn't win by hiding a place" {
  places = [Position(0.0, 0.0), Position(120.0, 60.0)]
  ranked = rank_among(all_centered_on(places[0]), places, each(Goal.all))
  expect ranked[3].projection.kind == :orthographic and ranked[3].errors?.overall == 0.0
}

test "each map is rated on all the places that it shows, whatever its rivals show" {
  places = [
    Position(0.0, 90.0),
    Position(-70.0, 30.0),
    Position(-120.0, -70.0),
    Position(40.0, 30.0),
  ]
  expect kinds(rank(places)) == [:stereographic, :orthographic, :mercator, :conic]

  // These two omit different places, and Mercator is the better at those that both show.
  pair = [Kind.mercator, Kind.orthographic].map(kind => Projection.fitted(kind, places))
  expect kinds(rank_among(each(pair, pair.reversed()), places)) == [:orthographic, :mercator]

  shared = places.filter(place => pair.all(map => map.obstacle(place) is none))
  expect kinds(rank_among(pair, shared)) == [:mercator, :orthographic]
}

test "adding or removing a candidate never reorders the others" (seed: u32, goal: Goal) {
  var rng = random.new(seed)
  places = any_places(edit rng, rng.below(5))
  check_removing_each(any_candidates(edit rng, 8), places, goal, none)
}

test "a place on the horizon is infinitely distorted" {
  ranked = rank_among(all_centered_on(Position(0.0, 0.0)), [Position(90.0, 50.0)])
  expect ranked[3].projection.kind == :orthographic and ranked[3].errors?.overall == F64.infinity()
}

test "with nothing to choose by, the candidates keep their order" {
  expect rank_among([], [Position(0.0, 0.0)]).is_empty()
  expect kinds(rank_among(all_centered_on(Position(0.0, 0.0)), [])) == Kind.all
}

test "candidates that tie keep their order" {
  // None of these shows the pole. There are many, since a short list may be sorted another way.
  longitudes = List.filled_by(30, i => F64(i * 7 % 30))
  candidates = longitudes.map(longitude => Projection(:mercator, Position(longitude, 40.0)))
  ranked = rank_among(candidates, [Position(0.0, 90.0)], each(Goal.all))
  expect ranked.map(rating => rating.projection.center.longitude) == longitudes

  // These two are mirror images of each other about the place.
  side = each(1.0, -1.0)
  mirrored = [side, -side].map(sign => Projection(:stereographic, Position(sign * 20.0, 0.0)))
  tied = rank_among(mirrored, [Position(0.0, 30.0)], each(Goal.all))
  expect tied[0].errors == tied[1].errors and tied[0].projection.center.longitude == side * 20.0
}

test "a map that's perfect at the place wins a tie with one that's only true for the goal" {
  (helsinki, equator) = (Position(24.94, 60.17), Position(0.0, 0.0))
  for_angles = [Projection(:mercator, equator), Projection(:conic, helsinki)]
  expect kinds(rank_among(for_angles, [helsinki], :angle)) == [:conic, :mercator]

  for_areas = [Projection(:conic, equator), Projection(:mercator, helsinki)]
  expect kinds(rank_among(for_areas, [helsinki], :area)) == [:mercator, :conic]
}

test "maps that differ only in their middle meridian keep their order" {
  places = [Position(-9.14, 38.72), Position(-74.0, 40.7), Position(151.2, -33.9)]
  longitudes = List.filled_by(12, i => F64(i) * 30.0 - 180.0)
  kind = each(Kind.mercator, Kind.conic)
  candidates = longitudes.map(longitude => Projection(kind, Position(longitude, 20.0)))
  ranked = rank_among(candidates, places, each(Goal.all))
  expect ranked.map(rating => rating.projection.center.longitude) == longitudes
}

test "a map that doesn't distort a place is never beaten by one that does" (seed: u32, goal: Goal) {
  var rng = random.new(seed)
  for _ in 0..20 {
    place = any_position(edit rng)
    perfect = any_perfect_at(edit rng, place) catch _ { continue }
    if perfect.obstacle(place) is not none { continue }

    rivals = any_of_each_kind(edit rng, 1)
    best = rank_among(rivals + [perfect], [place], goal)[0].projection
    stretch = best.distortion(place)
    expect stretch.max_scale.is_near(1.0, 1e-8) and stretch.min_scale.is_near(1.0, 1e-8)
  }
}

test "a map never passes an earlier candidate by rounding alone" (seed: u32, goal: Goal) {
  var rng = random.new(seed)
  places = any_places(edit rng, 1 + rng.below(4))
  ranked = rank_among(any_on_one_parallel(edit rng), places, goal)
  for i in 1..ranked.size {
    (ahead, behind) = (ranked[i - 1], ranked[i])
    if ahead.projection.center.longitude < behind.projection.center.longitude { continue }
    if (ahead.omitted.size, ahead.tears) < (behind.omitted.size, behind.tears) { continue }

    (some(better), some(worse)) = (ahead.errors, behind.errors) else panic("they tie")
    expect better.overall < worse.overall - 1e-10
      or (goal == :area and better.area < worse.area - 1e-10)
      or (goal == :angle and better.angle_degrees < worse.angle_degrees - 1e-10)
  }
}

test "of two that omit and tear alike, the less distorted comes first" (seed: u32, goal: Goal) {
  var rng = random.new(seed)
  places = any_places(edit rng, 4)
  ranked = rank_among(any_of_each_kind(edit rng, 3), places, goal)
  for i in 1..ranked.size {
    (ahead, behind) = (ranked[i - 1], ranked[i])
    if (ahead.omitted.size, ahead.tears) < (behind.omitted.size, behind.tears) { continue }
    (some(better), some(worse)) = (ahead.errors, behind.errors) else continue
    expect match goal {
      :overall => better.overall <= worse.overall
      :area => better.area <= worse.area
      :angle => better.angle_degrees <= worse.angle_degrees
    }
  }
}
