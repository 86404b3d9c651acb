// Map projections of a sphere.

pub module

import ./geometry/position as positions

pub type Position = positions.Position
pub type PositionError = positions.PositionError
