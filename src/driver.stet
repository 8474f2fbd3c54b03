// What one driver does in one tick, given the rest of the traffic.
import ./car { Car, Pace, are_apart }
import ./cone { Cone }
import ./road { Lane }

// Drivers leave this many cells between bumpers.
const bumper_gap = 1

// They stop this far short of a cone, which leaves them room to steer around it.
const cone_gap = 4

// With this many free cells ahead, nobody needs to slow down.
const open_road = 5

table cruising_pace(lane: Lane) -> Pace {
  0    => 2
  1    => 3
  else => 4
}

table braking_pace(room: Int) -> Pace {
  5    => 2
  4    => 3
  3    => 4
  2    => 5
  else => 6
}

// Returns the car as it is a tick later.
pub fn drive(car: Car, others: [Car], cones: [Cone]) -> Car {
  require car.tail < road.length

  // It never skips a cell, so its wheels can't jump over a tile.
  claim 0 <= result.tail - car.tail <= 1 and result.model == car.model
  claim every other in others {
    if are_apart(car, other) { are_apart(result, other) }
  }

  claim every cone in cones {
    if not car.is_on(cone) { not result.is_on(cone) }
  }

  if car.ticks_waited < car.pace - 1 { return Car { ..car, ticks_waited: car.ticks_waited + 1 } }
  roll(car, room_ahead(car, others, cones))
}

// Brakes as hard as it has to, but picks up speed a step at a time.
fn roll(car: Car, room: Int) -> Car {
  pace = max(max(cruising_pace(car.lane), braking_pace(room)), car.pace - 1)
  Car {
    ..car,
    tail: if room > 0 { car.tail + 1 } else { car.tail },
    pace,
    ticks_waited: 0,
    is_braking: braking_pace(room) > cruising_pace(car.lane),
  }
}

// Returns how far the driver is willing to go. It's 0 or less if they have to stop.
fn room_ahead(car: Car, others: [Car], cones: [Cone]) -> Int {
  claim every other in others {
    if car.shares_lane(other) and other.tail > car.nose() { car.nose() + result < other.tail }
  }

  claim every cone in cones {
    if car.holds(cone.lane) and cone.cell.x > car.nose() { car.nose() + result < cone.cell.x }
  }

  var room = open_road
  for other in others {
    if car.shares_lane(other) and other.tail > car.nose() {
      room = min(room, other.tail - car.nose() - 1 - bumper_gap)
    }
  }

  for cone in cones {
    if car.holds(cone.lane) and cone.cell.x > car.nose() {
      room = min(room, cone.cell.x - car.nose() - 1 - cone_gap)
    }
  }

  room
}
