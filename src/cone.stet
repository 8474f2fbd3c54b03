// A traffic cone. It closes the whole width of the lane that it stands in.
import ./road { Cell, Lane }

pub const max_cones = 3

// Drivers who have gone around a cone stay out of its lane for this many more cells.
pub const shelter_length = 8

pub data Cone { cell: Cell, lane: Lane } where road.lane_at(cell.y) == some(lane)

// Returns none if the cell isn't in a lane.
pub fn Cone.at(cell: Cell) -> Cone? { Cone { cell, lane: try road.lane_at(cell.y) } }

// Returns whether the cone or its shelter has any of that lane from column `first` to `last`.
pub fn Cone.shelters(self, lane: Lane, first: Int, last: Int) -> Bool {
  lane == @lane and @cell.x <= last and first <= @cell.x + shelter_length
}
