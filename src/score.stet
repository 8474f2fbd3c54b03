// What a shift's work is worth. Only permanent tiles count.
import ./potholes { Hole, Potholes }
import ./road { Lane }
import ./shift { Shift }

const points_per_spare_second = 20

// A lane is worth more the farther it is from the curb.
table points_per_tile(lane: Lane) -> Int {
  0    => 30
  1    => 20
  else => 10
}

// A whole picture counts double.
fn points_for(hole: Hole, potholes: Potholes) -> Int {
  points = potholes.surviving(hole.picture) * points_per_tile(hole.lane)
  if potholes.is_whole(hole.picture) { points * 2 } else { points }
}

pub fn total(shift: Shift) -> Int {
  shift.potholes.holes.sum(hole => points_for(hole, shift.potholes))
    + shift.seconds_to_spare() * points_per_spare_second
}
