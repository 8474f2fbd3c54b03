// What one driver does in one tick, given the rest of the traffic.
part turns

import ./car { Car, Pace, are_apart, is_on_road, longest_car }
import ./cone { Cone }
import ./road { Lane }

// Drivers leave this many cells between bumpers.
const bumper_gap = 1

// They stop this far short of a cone, which leaves them room to steer around it.
const cone_gap = 4

// With this many free cells ahead, nobody needs to slow down.
const open_road = 5

// They notice a cone from this many cells away.
const sight = 18

// A gap has to be longer than the car, by this many cells at each end.
const gap_behind = 3
const gap_ahead = 2

table cruising_pace(lane: Lane) -> Pace {
  0    => 2
  1    => 3
  else => 4
}

table braking_pace(room: Int) -> Pace {
  5    => 2
  4    => 3
  3    => 4
  2    => 5
  else => 6
}

// Returns the car as it is a tick later. A driver who's waiting at the `priority` cone goes first.
pub fn drive(car: Car, others: [Car], cones: [Cone], priority: Cone?) -> Car {
  require car.tail < road.length

  claim is_one_step(car, result)
  claim if is_on_road(car) { is_on_road(result) }

  // It takes up a new lane only where that has a real gap, and keeps out of a cone's shelter.
  claim every other in others { leaves_gap(car, result, other) }
  claim every cone in cones { respects(car, result, cone) }

  // It doesn't run into a car or a cone.
  claim every other in others {
    if are_apart(car, other) { are_apart(result, other) }
  }

  claim every cone in cones {
    if not car.is_on(cone) { not result.is_on(cone) }
  }

  claim keeps_pace(car, result)
  claim every cone in cones { brakes_for(car, result, cone) }

  // A driver stops only for a car or a cone that's just ahead, in a lane that they hold, or to let
  // in one who's waiting for that lane.
  spec acts = is_due(car)
  claim if acts and result.tail == car.tail {
    is_held_up(result, others, cones) or is_asked_to_stop(result, 1, others, cones)
  }

  // One who has nothing close ahead in any lane, and nobody to let in, doesn't even brake.
  spec is_asked = is_asked_to_stop(Car { ..result, tail: car.tail }, 5, others, cones)
  claim if acts and has_open_road(car, others, cones) and not is_asked {
    result.tail == car.tail + 1 and not result.is_braking
  }

  // One who sees a cone ahead does merge, if there's a real gap on the way to an open lane, and
  // it isn't being made for somebody else.
  claim every lane: Lane {
    if acts and can_go_around(car, lane, others, cones) { result.lane != car.lane }
  }

  // The time that a driver has stood is counted truly, and nobody cuts into a waiting driver's gap.
  claim result.ticks_stood == if result.tail > car.tail { 0 } else { car.ticks_stood + 1 }
  claim if result.lane != car.lane { not is_kept_for_another(car, result.lane, others, cones) }

  // One who's behind the gap of the driver whose turn it is stays out of it, and brakes when near.
  claim every other in others {
    every lane: Lane {
      if result.holds(lane) and must_let_in(car, other, lane, others, cones, priority) {
        result.nose() + 3 < other.tail
          and (not acts or car.nose() + 6 < other.tail or has_braked(result))
      }
    }
  }

  // The waiting driver takes the gap as soon as it's real.
  spec is_road_open = any lane: Lane {
    every cone in cones { cone.lane != lane }
  }

  claim every lane: Lane {
    if acts
        and is_road_open
        and is_waiting_for(car, lane, cones)
        and is_real_gap(car, lane, others, cones) {
      result.lane != car.lane
    }
  }

  if car.ticks_since_acting < car.pace - 1 {
    return Car {
      ..car,
      ticks_since_acting: car.ticks_since_acting + 1,
      ticks_stood: car.ticks_stood + 1,
    }
  }

  steered = steer(car, others, cones)
  room = room_to_let_in(steered, others, cones, priority)
  roll(steered, min(room_ahead(steered, others, cones), room))
}

pub fn is_queued_behind(car: Car, next: Car) -> Bool {
  next.lane == car.lane and 0 < next.tail - car.nose() <= bumper_gap + 1
}

// It's the same car, and it hasn't skipped a cell, so its wheels can't have jumped over a tile.
pub spec fn is_one_step(before: Car, after: Car) -> Bool {
  after.model == before.model
    and after.paint == before.paint
    and 0 <= after.tail - before.tail <= 1
    and -1 <= after.top() - before.top() <= 1
}

// A driver acts once in `pace` ticks.
spec fn is_due(car: Car) -> Bool { car.ticks_since_acting + 1 >= car.pace }

// The driver hasn't stalled: when they're due, they move on or they brake.
pub spec fn keeps_pace(before: Car, after: Car) -> Bool {
  if not is_due(before) {
    return after.ticks_since_acting == before.ticks_since_acting + 1
  }

  after.ticks_since_acting == 0 and (after.tail > before.tail or has_braked(after))
}

// A driver who's near the cone, and hasn't got out of its lane, brakes.
pub spec fn brakes_for(before: Car, after: Car, cone: Cone) -> Bool {
  must_brake = is_due(before) and not after.is_merging() and is_ahead(cone, before, after.lane, 7)
  not must_brake or has_braked(after)
}

// Any lane that the driver has taken up was clear of the other car.
pub spec fn leaves_gap(before: Car, after: Car, other: Car) -> Bool {
  every lane: Lane {
    if after.holds(lane) and not before.holds(lane) { is_clear_of_car(before, lane, other) }
  }
}

// The driver has neither taken up the cone's lane near it, nor driven into its shelter.
pub spec fn respects(before: Car, after: Car, cone: Cone) -> Bool {
  takes_its_lane = after.holds(cone.lane) and not before.holds(cone.lane)
  (not takes_its_lane or is_clear_of_cone(before, cone.lane, cone))
    and (is_in_shelter(before, cone) or not is_in_shelter(after, cone))
}

spec fn is_real_gap(car: Car, lane: Lane, others: [Car], cones: [Cone]) -> Bool {
  (every other in others { is_clear_of_car(car, lane, other) })
    and (every cone in cones { is_clear_of_cone(car, lane, cone) })
}

spec fn is_clear_of_car(car: Car, lane: Lane, other: Car) -> Bool {
  not other.holds(lane) or other.nose() + 3 < car.tail or car.nose() + 2 < other.tail
}

spec fn is_clear_of_cone(car: Car, lane: Lane, cone: Cone) -> Bool {
  cone.lane != lane or cone.cell.x + 8 < car.tail or car.nose() + 2 < cone.cell.x
}

spec fn is_in_shelter(car: Car, cone: Cone) -> Bool {
  car.is_in(cone.lane, cone.cell.x, cone.cell.x + 8)
}

spec fn is_ahead(cone: Cone, car: Car, lane: Lane, cells: Int) -> Bool {
  cone.lane == lane and car.nose() < cone.cell.x <= car.nose() + cells
}

// Its brake lights are on, and it's slower than the traffic of any lane.
spec fn has_braked(car: Car) -> Bool { car.is_braking and car.pace >= 5 }

spec fn is_held_up(car: Car, others: [Car], cones: [Cone]) -> Bool {
  (any other in others {
    car.shares_lane(other) and car.nose() < other.tail <= car.nose() + 2
  }) or (any cone in cones { car.holds(cone.lane) and is_ahead(cone, car, cone.lane, 5) })
}

// There's no car for six cells ahead and no cone for nine, in any lane.
spec fn has_open_road(car: Car, others: [Car], cones: [Cone]) -> Bool {
  (every other in others { not (car.nose() < other.tail <= car.nose() + 6) })
    and (every cone in cones { not is_ahead(cone, car, cone.lane, 9) })
}

spec fn can_go_around(car: Car, lane: Lane, others: [Car], cones: [Cone]) -> Bool {
  not car.is_merging()
    and (any cone in cones { is_ahead(cone, car, car.lane, 18) })
    and (lane == car.lane - 1 or lane == car.lane + 1)
    and (sees_no_cone(car, lane, cones) or (lane == 1 and sees_no_cone(car, 2 - car.lane, cones)))
    and is_real_gap(car, lane, others, cones)
    and not is_kept_for_another(car, lane, others, cones)
}

// That lane has no cone in sight ahead, and no shelter alongside.
spec fn sees_no_cone(car: Car, lane: Lane, cones: [Cone]) -> Bool {
  every cone in cones {
    cone.lane != lane or cone.cell.x + 8 < car.tail or car.nose() + 18 < cone.cell.x
  }
}

// Goes on with a change of lane, or begins one. A change can always be finished, since the car has
// held both lanes from its start.
fn steer(car: Car, others: [Car], cones: [Cone]) -> Car {
  if car.is_merging() { return Car { ..car, offset: car.offset - car.offset.sign() } }

  wanted = neighbors(car.lane).filter(lane => wants(car, lane, cones))
  lane = wanted.first_where(next => {
    has_gap(car, next, others, cones) and not would_jump_queue(car, next, others, cones)
  }) else return Car { ..car, signal: awaited_lane(car, cones) else wanted.first() }

  Car {
    ..car,
    lane,
    offset: (car.lane - lane) * road.lane_pitch,
    home: car.home else car.lane,
    signal: lane,
  }
}

// A driver who has the choice passes on the fast side.
fn neighbors(lane: Lane) -> List<Lane> {
  if lane == road.middle_lane { [road.fast_lane, road.slow_lane] } else { [road.middle_lane] }
}

// A driver who sees a cone ahead heads for an open lane, even across one that's closed further on.
// Any other heads for home, once the way there is open.
fn wants(car: Car, next: Lane, cones: [Cone]) -> Bool {
  is_blocked = cones.any(cone => cone.lane == car.lane and 0 < cone.cell.x - car.nose() <= sight)
  if is_blocked {
    road.lanes.any(lane => leads_to(car.lane, next, lane) and looks_open(car, lane, cones))
  } else {
    car.home is some(home) and leads_to(car.lane, next, home) and looks_open(car, next, cones)
  }
}

fn leads_to(from: Lane, next: Lane, goal: Lane) -> Bool { next - from == (goal - from).sign() }

fn looks_open(car: Car, lane: Lane, cones: [Cone]) -> Bool {
  not cones.any(cone => cone.shelters(lane, car.tail, car.nose() + sight))
}

fn has_gap(car: Car, lane: Lane, others: [Car], cones: [Cone]) -> Bool {
  claim result == is_real_gap(car, lane, others, cones)

  not others.any(other => fills_gap(car, lane, other)) and not is_coned_off(car, lane, cones)
}

fn fills_gap(car: Car, lane: Lane, other: Car) -> Bool {
  other.is_in(lane, car.tail - gap_behind, car.nose() + gap_ahead)
}

fn is_coned_off(car: Car, lane: Lane, cones: [Cone]) -> Bool {
  cones.any(cone => cone.shelters(lane, car.tail, car.nose() + gap_ahead))
}

// Brakes as hard as it has to, but picks up speed a step at a time.
fn roll(car: Car, room: Int) -> Car {
  pace = max(max(cruising_pace(car.lane), braking_pace(room)), car.pace - 1)
  Car {
    ..car,
    tail: if room > 0 { car.tail + 1 } else { car.tail },
    pace,
    ticks_since_acting: 0,
    ticks_stood: if room > 0 { 0 } else { car.ticks_stood + 1 },
    is_braking: braking_pace(room) > cruising_pace(car.lane),
  }
}

// Returns how far the driver is willing to go. It's 0 or less if they have to stop.
fn room_ahead(car: Car, others: [Car], cones: [Cone]) -> Int {
  claim every other in others {
    if car.shares_lane(other) and other.tail > car.nose() { car.nose() + result < other.tail }
  }

  claim every cone in cones {
    if car.holds(cone.lane) and cone.cell.x > car.nose() { car.nose() + result < cone.cell.x }
  }

  claim every cone in cones {
    if not car.is_merging() and is_ahead(cone, car, car.lane, 7) { result <= 2 }
  }

  claim if has_open_road(car, others, cones) { result == 5 }
  claim if result <= 0 { is_held_up(car, others, cones) }

  var room = open_road
  for other in others {
    if car.shares_lane(other) and other.tail > car.nose() {
      room = min(room, other.tail - car.nose() - 1 - bumper_gap)
    }
  }

  short_of_cone = if car.is_merging() { 0 } else { cone_gap }
  for cone in cones {
    if car.holds(cone.lane) and cone.cell.x > car.nose() {
      room = min(room, cone.cell.x - car.nose() - 1 - short_of_cone)
    }
  }

  room
}
