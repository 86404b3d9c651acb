// Slow models of tearing and of favorites.

import projections { Favorite, Goal, Position, Projection, Rating }
import ./rating_readers { difference, error_of }

// Sorts the places that a map with a seam shows from west to east, and looks for neighbors that are
// over 180 degrees apart. It takes the half of the map from where a place is drawn, and rounds by
// printing.
pub fn slowly_tears(map: Projection, places: [Position]) -> Bool {
  if map.kind is :stereographic | :orthographic { return false }

  longitudes = places.filter_map(place => {
    point = map.project(place) catch _ { return none }
    apart = (place.longitude - map.center.longitude).abs()
    min(apart, 360.0 - apart).copysign(point.x)
  })

  in_order = longitudes.sorted()
  for i in 1..in_order.size {
    gap = (in_order[i] - in_order[i - 1]).to_fixed(9).to_float() else panic("it's a number")
    if gap > 180.0 { return true }
  }

  false
}

// Turns a ranking with no favorite into one with it, by picking one map at a time. Of those that
// are left, it picks the first of the favorite kind that omits as many places as the winner, tears
// alike and is within the margin of it, or else the winner.
pub fn slow_ranking(plain: [Rating], goal: Goal, favorite: Favorite) -> List<Rating> {
  var left = copy plain, ranked = List<Rating>()
  while not left.is_empty() {
    winner = left[0]
    close = left.find_where(rating => {
      (some(error), some(best)) = (error_of(rating, goal), error_of(winner, goal)) else return false
      rating.projection.kind == favorite.kind
        and rating.omitted.size == winner.omitted.size
        and rating.tears == winner.tears
        and difference(error, best) <= favorite.margin
    })

    ranked.push(left.remove(close else 0))
  }

  ranked
}
