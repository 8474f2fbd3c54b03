// A traffic cone. It closes the whole width of the lane that it stands in.
import ./road { Cell, Lane }

pub const max_cones = 3

pub data Cone { cell: Cell, lane: Lane } where road.lane_at(cell.y) == some(lane)

// Returns none if the cell isn't in a lane.
pub fn Cone.at(cell: Cell) -> Cone? { Cone { cell, lane: try road.lane_at(cell.y) } }
