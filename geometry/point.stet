// Places on a map.

// A map's center is at (0, 0), where x grows to the east and y to the north. The unit is the
// sphere's radius, so multiply by 6,371 for kilometers on the Earth.
pub data Point { x: F64, y: F64 }

pub fn Point.squared_length(self) -> F64 { @x * @x + @y * @y }

pub fn Point.minus(self, other: Point) -> Point { Point { x: @x - other.x, y: @y - other.y } }

pub fn Point.distance_to(self, other: Point) -> F64 { @minus(other).squared_length().sqrt() }

pub fn Point.distance_to_segment(self, start: Point, end: Point) -> F64 {
  (offset, segment) = (@minus(start), end.minus(start))
  along = offset.x * segment.x + offset.y * segment.y
  if along <= 0.0 { return @distance_to(start) }
  if along >= segment.squared_length() { return @distance_to(end) }

  (offset.x * segment.y - offset.y * segment.x).abs() / start.distance_to(end)
}
