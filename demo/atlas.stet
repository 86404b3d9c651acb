// Prints an SVG picture of the four projections. Each has land and sea, a grid, a route around the
// world, and circles that are all the same size on the globe, to show how the map stretches them.

import markup
import projections { Kind, Point, Position, Projection, Side }

const panel_size = 500.0

// The stereographic's edge is millions of pixels out, which is more than some viewers can draw.
const far_pixels = 10.0 * panel_size

// How many pixels one radius of the globe takes, so that each map fits its panel.
table zoom(kind: Kind) -> F64 {
  :mercator      => 88.0
  :conic         => 80.0
  :stereographic => 65.0
  :orthographic  => 220.0
}

// An edge follows a great circle, so a meridian needs few positions, and a parallel needs many.
fn grid() -> List<List<Position>> {
  var lines = List<List<Position>>()
  for longitude in -180..180 by 15 {
    lines.push([-90.0, 0.0, 90.0].map(latitude => Position(F64(longitude), latitude)))
  }

  for latitude in -75..=75 by 15 {
    lines.push(List.filled_by(181, step => Position(F64(step) * 2.0, F64(latitude))))
  }

  lines
}

// The lines just inside the edge of a map.
fn outline(map: Projection) -> List<List<Position>> {
  match map.kind {
    :mercator | :conic => {
      west = map.center.longitude - 179.99
      along = List.filled_by(181, step => west + F64(step) / 180.0 * 359.98)
      north = along.map(longitude => Position(longitude, 89.9))
      south = along.reversed().map(longitude => Position(longitude, -89.9))
      [north + south + [north[0]]]
    }
    :stereographic => []
    :orthographic => [circle_on(map, 1.0)]
  }
}

fn circles() -> List<List<Position>> {
  var lines = List<List<Position>>()
  for longitude in -180..180 by 30 {
    for latitude in -60..=60 by 30 {
      center = Position(F64(longitude), F64(latitude))
      lines.push(circle_on(Projection(:stereographic, center), 0.08))
    }
  }

  lines
}

// A circle around the center of an azimuthal map is a circle on the globe too.
fn circle_on(map: Projection, radius: F64) -> List<Position> {
  List.filled_by(37, step => {
    angle = (F64(step) * 10.0).to_radians()
    map.invert(Point { x: radius * angle.cos(), y: radius * angle.sin() })
  })
}

// London, Singapore, Sydney, Los Angeles and back.
fn route() -> List<Position> {
  stops = [(-0.1, 51.5), (103.8, 1.4), (151.2, -33.9), (-118.2, 34.1), (-0.1, 51.5)]
  stops.map(((longitude, latitude)) => Position(longitude, latitude))
}

// Roughly Africa and a lake in it, an island across the seam at -160, and a cap around each pole.
fn land() -> List<List<Position>> {
  shapes: List<List<(F64, F64)>> = [
    [
      (-6.0, 36.0),
      (-17.0, 15.0),
      (-8.0, 4.0),
      (9.0, 4.0),
      (19.0, -35.0),
      (40.0, -15.0),
      (51.0, 12.0),
      (32.0, 31.0),
    ],
    [(26.0, 4.0), (26.0, -6.0), (35.0, -6.0), (35.0, 4.0)],
    [(165.0, 10.0), (-135.0, 0.0), (-145.0, 40.0), (175.0, 45.0)],
    [(0.0, 70.0), (70.0, 78.0), (140.0, 68.0), (-150.0, 75.0), (-70.0, 65.0)],
    [
      (-60.0, -62.0),
      (-20.0, -75.0),
      (50.0, -66.0),
      (130.0, -66.0),
      (-170.0, -78.0),
      (-100.0, -72.0),
    ],
  ]

  shapes.map(shape => shape.map(((longitude, latitude)) => Position(longitude, latitude)))
}

fn fill_data(map: Projection, side: Side) -> Text {
  pixels = zoom(map.kind)
  var path = ""
  for ring in map.project_area(land(), 0.2 / pixels, side).rings {
    var corners = ring.map(vertex => {
      (x, y) = (vertex.point.x * pixels, -vertex.point.y * pixels)
      [x, y].map(value => value.clamp(-far_pixels, far_pixels).to_fixed(1)).join(" ")
    })

    corners.dedup()
    path.add("M{corners.join("L")}Z")
  }

  path
}

fn path_data(map: Projection, lines: [List<Position>]) -> Text {
  pixels = zoom(map.kind)
  var path = ""
  for positions in lines {
    for piece in map.project_line(positions, tolerance: 0.2 / pixels).pieces {
      for index, vertex in piece {
        // An SVG's y grows downward.
        (x, y) = (vertex.point.x * pixels, -vertex.point.y * pixels)
        path.add("{if index == 0 { "M" } else { "L" }}{x.to_fixed(1)} {y.to_fixed(1)}")
      }
    }
  }

  path
}

fn panel(kind: Kind) -> Html {
  map = Projection(kind, Position(20.0, 35.0))
  (left, top) = (F64(Int(kind) % 2) * panel_size, F64(Int(kind) / 2) * panel_size)
  corner = -panel_size / 2.0
  """
    <svg x="{left}" y="{top}" width="{panel_size}" height="{panel_size}"
        viewBox="{corner} {corner} {panel_size} {panel_size}" fill="none">
      <rect x="{corner}" y="{corner}" width="{panel_size}" height="{panel_size}" fill="white"/>
      <path d="{fill_data(map, :outside)}" fill="lightcyan" fill-rule="evenodd"/>
      <path d="{fill_data(map, :inside)}" fill="wheat" fill-rule="evenodd"/>
      <path d="{path_data(map, grid())}" stroke="silver"/>
      <path d="{path_data(map, outline(map))}" stroke="gray"/>
      <path d="{path_data(map, circles())}" stroke="teal"/>
      <path d="{path_data(map, [route()])}" stroke="crimson" stroke-width="2"/>
      <rect x="{corner}" y="{corner}" width="{panel_size}" height="{panel_size}" stroke="black"/>
      <text x="{corner + 10.0}" y="{corner + 24.0}" font-size="18" fill="black">{kind.name}</text>
    </svg>
    """
}

fn main() {
  panels = Kind.all.map(kind => panel(kind))
  size = 2.0 * panel_size
  picture: Html = """
    <svg xmlns="http://www.w3.org/2000/svg" width="{size}" height="{size}">{panels}</svg>
    """

  Console.print(picture.text())
}
