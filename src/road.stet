// The street, seen from above as a grid of cells. Traffic runs one way, from left to right.
//
//     row 0          the far edge
//     rows 1 to 4    the fast lane, and then a painted line
//     rows 6 to 9    the middle lane, and then a painted line
//     rows 11 to 14  the slow lane, and then the gutter
//     row 16         the curb

pub const length = 40
pub const curb_row = 16

// A lane is exactly as wide as a car.
pub const lane_width = 4

// The number of rows that a car crosses to change lanes.
pub const lane_pitch = lane_width + 1

pub type Column = Int where 0 <= it < length
pub type Row = Int where 0 <= it <= curb_row
pub data Cell { x: Column, y: Row }

// Returns whether two cells are the same, or meet at a side or a corner.
pub fn Cell.is_near(self, other: Cell) -> Bool {
  (@x - other.x).abs() <= 1 and (@y - other.y).abs() <= 1
}

pub type Lane = Int where 0 <= it <= 2

pub const fast_lane: Lane = 0
pub const middle_lane: Lane = 1
pub const slow_lane: Lane = 2
pub const lanes: [Lane; 3] = [fast_lane, middle_lane, slow_lane]

pub fn top_row(lane: Lane) -> Row { 1 + lane * lane_pitch }

// Returns none for the edges, the painted lines and the curb.
pub fn lane_at(y: Row) -> Lane? {
  claim every lane: Lane {
    (result == some(lane)) == (top_row(lane) <= y < top_row(lane) + 4)
  }

  if y % lane_pitch == 0 { none } else { Lane.of(y / lane_pitch) }
}

expect lane_at(each(0, 5, 10, 15, 16)) is none
expect lane_at(each(1, 4)) == fast_lane
expect lane_at(each(11, 14)) == slow_lane
