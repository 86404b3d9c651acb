// Places that tests write out by hand.

import projections { Position }

// Each pair is a longitude and a latitude.
pub fn positions_of(coordinates: [(F64, F64)]) -> List<Position> {
  coordinates.map(((longitude, latitude)) => Position(longitude, latitude))
}

pub fn indonesia() -> List<Position> {
  positions_of([(95.0, 5.0), (107.0, -6.0), (119.0, -5.0), (141.0, -3.0)])
}

pub fn channel() -> List<Position> {
  positions_of([(-5.0, 50.0), (1.5, 51.0), (-1.5, 49.5), (0.0, 49.5)])
}

pub fn fiji() -> List<Position> {
  positions_of([(177.0, -17.0), (178.5, -18.0), (-179.0, -16.5), (-178.5, -19.0)])
}
