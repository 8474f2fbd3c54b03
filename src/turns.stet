// How drivers take turns, so that one who's waiting at a cone gets a gap. A *turn* is always
// a place in that order.
part of driver

// A driver who has stood for this many ticks, which is two seconds, is let in.
const patience = 40

// A waiting driver's need for the cars in `lane` to stay short of the column `line`.
data Request { lane: Lane, line: Int, turn: Turn }

// A waiting driver's place in the order. It's by how long they've stood, unless one has priority.
data Turn { has_priority: Bool, ticks_stood: Size }

fn turn_of(car: Car, priority: Cone?) -> Turn {
  Turn { has_priority: priority is some(cone) and is_at(car, cone), ticks_stood: car.ticks_stood }
}

fn Turn.is_before(self, other: Turn) -> Bool {
  if @has_priority != other.has_priority { @has_priority } else { @ticks_stood > other.ticks_stood }
}

// The driver has stood for two seconds, and is at a cone. That lane is their way around it, and no
// other cone or its dots is in the way there.
spec fn is_waiting_for(car: Car, lane: Lane, cones: [Cone]) -> Bool {
  side = if any cone in cones { cone.lane == 0 } { 2 } else { 0 }
  car.ticks_stood >= 40
    and not car.is_merging()
    and (any cone in cones { is_ahead(cone, car, car.lane, 5) })
    and lane == (if car.lane == 1 { side } else { 1 })
    and (every cone in cones { is_clear_of_cone(car, lane, cone) })
}

spec fn is_waiting(car: Car, cones: [Cone]) -> Bool {
  is_waiting_for(car, 0, cones) or is_waiting_for(car, 1, cones) or is_waiting_for(car, 2, cones)
}

// The waiting driver may need that lane kept clear from that column on. It's where their gap
// begins, or else the gap by which a queue that they have to cross gets into the open lane.
spec fn may_need(car: Car, lane: Lane, line: Int, cones: [Cone]) -> Bool {
  (is_waiting_for(car, lane, cones) and line == car.tail - 3)
    or (is_waiting_for(car, 1, cones) and lane == 2 - car.lane and any cone in cones {
      cone.lane == 1 and cone.cell.x > car.nose() and line == cone.cell.x - 15
    })
}

// Going that many cells further would take the car where a waiting driver needs room.
spec fn is_asked_to_stop(car: Car, cells: Int, others: [Car], cones: [Cone]) -> Bool {
  any other in others {
    any lane: Lane {
      any line: Int {
        car.holds(lane)
          and car.nose() < line <= car.nose() + cells
          and may_need(other, lane, line, cones)
      }
    }
  }
}

// The other driver is waiting for that lane, and the car is behind their gap. They have priority
// or have stood longer than its driver, and nobody who's waiting goes before them.
spec fn must_let_in(
  car: Car,
  other: Car,
  lane: Lane,
  others: [Car],
  cones: [Cone],
  priority: Cone?,
) -> Bool {
  is_waiting_for(other, lane, cones)
    and car.nose() + 3 < other.tail
    and (has_priority(other, priority) or car.ticks_stood < other.ticks_stood)
    and every rival in others {
      not is_waiting(rival, cones)
        or if has_priority(rival, priority) == has_priority(other, priority) {
          rival.ticks_stood <= other.ticks_stood
        } else {
          has_priority(other, priority)
        }
    }
}

spec fn has_priority(car: Car, priority: Cone?) -> Bool {
  priority is some(cone) and is_ahead(cone, car, car.lane, 5)
}

// The driver isn't yet waiting, and is beside the gap of one who is.
spec fn is_kept_for_another(car: Car, lane: Lane, others: [Car], cones: [Cone]) -> Bool {
  not is_waiting(car, cones) and any other in others {
    is_waiting_for(other, lane, cones)
      and other.tail - 3 <= car.nose()
      and car.tail <= other.nose() + 2
  }
}

fn is_at_cone(car: Car, cones: [Cone]) -> Bool {
  not car.is_merging() and cones.any(cone => is_at(car, cone))
}

fn is_at(car: Car, cone: Cone) -> Bool {
  cone.lane == car.lane and 0 < cone.cell.x - car.nose() <= cone_gap + 1
}

// From the middle, it's a lane with no cone at all, since one that only looks open may be jammed.
fn way_around(car: Car, cones: [Cone]) -> Lane {
  if car.lane != road.middle_lane { return road.middle_lane }
  if cones.any(cone => cone.lane == road.fast_lane) { road.slow_lane } else { road.fast_lane }
}

// Returns whether the driver is at a cone, and their only way around is through another cone or its
// dots. They stay there until a cone is moved.
pub fn is_stuck(car: Car, cones: [Cone]) -> Bool {
  is_at_cone(car, cones) and is_coned_off(car, way_around(car, cones), cones)
}

// The driver is at a cone, and each lane next to theirs has a cone or its dots where they'd merge.
pub spec fn has_no_way_around(car: Car, cones: [Cone]) -> Bool {
  not car.is_merging()
    and (any cone in cones { is_ahead(cone, car, car.lane, 5) })
    and every lane: Lane {
      if lane == car.lane - 1 or lane == car.lane + 1 {
        any cone in cones { not is_clear_of_cone(car, lane, cone) }
      }
    }
}

// Returns the lane that the driver is due to be let into, if any.
fn awaited_lane(car: Car, cones: [Cone]) -> Lane? {
  claim every lane: Lane { (result == some(lane)) == is_waiting_for(car, lane, cones) }

  if car.ticks_stood < patience or not is_at_cone(car, cones) { return none }
  lane = way_around(car, cones)
  if is_coned_off(car, lane, cones) { none } else { lane }
}

// Returns whether merging here would take a gap that's being made for someone else. Two who are
// both waiting don't defer to each other, since each could be in the other's way.
fn would_jump_queue(car: Car, lane: Lane, others: [Car], cones: [Cone]) -> Bool {
  claim result == is_kept_for_another(car, lane, others, cones)

  awaited_lane(car, cones) is none and others.any(other => {
    awaited_lane(other, cones) == some(lane)
      and car.tail <= other.nose() + gap_ahead
      and other.tail - gap_behind <= car.nose()
  })
}

fn requests_of(cars: [Car], cones: [Cone], priority: Cone?) -> List<Request> {
  claim every request in result {
    any car in cars {
      may_need(car, request.lane, request.line, cones) and request.turn == turn_of(car, priority)
    }
  }

  claim every car in cars {
    every lane: Lane {
      if is_waiting_for(car, lane, cones) {
        any request in result {
          request.lane == lane
            and request.line == car.tail - 3
            and request.turn == turn_of(car, priority)
        }
      }
    }
  }

  var requests = List<Request>()
  for car in cars {
    lane = awaited_lane(car, cones) else continue
    requests.push(Request { lane, line: car.tail - gap_behind, turn: turn_of(car, priority) })
    if open_lane_request(car, lane, cars, cones, priority) is some(second) { requests.push(second) }
  }

  requests
}

// A driver in an outer lane may have to cross a queue at a cone in the middle lane. They then need
// the open lane too, for that queue to clear into, since letting its cars out one by one, after two
// seconds each, can take over 20 seconds.
fn open_lane_request(
  car: Car,
  awaited: Lane,
  cars: [Car],
  cones: [Cone],
  priority: Cone?,
) -> Request? {
  if awaited != road.middle_lane { return none }

  // While anyone has priority, time is short, so the lane is held even between two queued cars.
  if priority is none and not is_beside_queue(car, cars) { return none }

  // The line is where the gap for the first car of the queue begins, even if that car is a van.
  cone = try next_middle_cone(car, cones)
  first_tail = cone.cell.x - cone_gap - longest_car
  Request {
    lane: other_outer_lane(car.lane),
    line: first_tail - gap_behind,
    turn: turn_of(car, priority),
  }
}

fn other_outer_lane(lane: Lane) -> Lane {
  if lane == road.fast_lane { road.slow_lane } else { road.fast_lane }
}

// Returns whether the middle lane is crawling where the driver needs a gap.
fn is_beside_queue(car: Car, cars: [Car]) -> Bool {
  lane = road.middle_lane
  cars.any(other => fills_gap(car, lane, other) and other.pace > cruising_pace(lane))
}

fn next_middle_cone(car: Car, cones: [Cone]) -> Cone? {
  lane = road.middle_lane
  cones.filter(cone => cone.lane == lane and cone.cell.x > car.nose()).min_by(cone => cone.cell.x)
}

// Returns how far the driver can go and still let in those whose turn it is.
fn room_to_let_in(car: Car, others: [Car], cones: [Cone], priority: Cone?) -> Int {
  claim 0 <= result <= 5
  claim result == 5 or is_asked_to_stop(car, result + 1, others, cones)
  claim every other in others {
    every lane: Lane {
      if car.holds(lane) and must_let_in(car, other, lane, others, cones, priority) {
        car.nose() + result + 3 < other.tail
      }
    }
  }

  requests = requests_of(others, cones, priority)
  var room = open_road
  for at, request in requests {
    invariant every seen in requests[..at] {
      if car.holds(seen.lane) and car.nose() < seen.line and has_turn(seen, car, requests) {
        car.nose() + room < seen.line
      }
    }

    if car.holds(request.lane) and car.nose() < request.line and has_turn(request, car, requests) {
      room = min(room, request.line - car.nose() - 1)
    }
  }

  room
}

// But for priority, whoever has stood longer goes first. So a driver doesn't hold back if they've
// stood as long themselves, or if that would keep them in the way of an earlier request.
fn has_turn(request: Request, car: Car, requests: [Request]) -> Bool {
  request.turn.is_before(turn_of(car, none)) and not requests.any(earlier => {
    earlier.turn.is_before(request.turn)
      and earlier.lane == request.lane
      and earlier.line <= car.nose()
  })
}
