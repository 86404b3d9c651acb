// One pass through the package, as a new user would take it.

import projections { Favorite, Position, Projection }
import ./helpers/known_places { channel }

test "each of the main calls gives its known answer for some real places" {
  lisbon = Position(-9.14, 38.72)
  helsinki = Position(24.94, 60.17)
  tokyo = Position(139.69, 35.69)

  globe = Projection(:orthographic, lisbon)
  point = globe.project(helsinki)
  expect "{point.x.to_fixed(3)} {point.y.to_fixed(3)}" == "0.279 0.419"
  expect globe.invert(point).latitude.to_fixed(2) == "60.17"
  expect globe.distortion(helsinki).area_scale.to_fixed(2) == "0.86"
  expect globe.project(tokyo) fails :hidden_side
  expect globe.project_line([lisbon, helsinki, tokyo]).pieces.map(piece => piece.size) == [10]
  area = globe.project_area([[lisbon, helsinki, tokyo]])
  expect area.rings.size == 1 and area.omitted.size == 1
  expect projections.rank([lisbon, helsinki, tokyo])[0].projection.kind == :conic

  chart = projections.rank(channel(), favorite: Favorite(:mercator, 0.02))[0]
  expect chart.projection.kind == :mercator
  expect projections.rank(channel())[0].projection.kind == :conic
}
