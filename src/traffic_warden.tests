// Watches the cars and cones from one tick to the next. It calls none of the game's rules.
import ./car { Car }
import ./road { Cell }
import ./shift { Action, Shift }
import ./stopwatch { Stopwatch }

// The stretch of road that a car takes up. While it's merging, that's in both lanes.
data Space { left: Int, right: Int, lanes: List<Int> }

fn top_of(car: Car) -> Int { [1, 6, 11][car.lane] + car.offset }

fn space_of(car: Car) -> Space {
  var lanes: List<Int> = [car.lane]
  if car.offset != 0 { lanes.push(car.lane + car.offset.sign()) }
  Space { left: car.tail, right: car.tail + car.model.length - 1, lanes }
}

fn Space.meets(self, lane: Int, left: Int, right: Int) -> Bool {
  @lanes.has(lane) and @left <= right and left <= @right
}

pub type Warden { cars: List<Car>, cones: List<Cell>, stopwatch: Stopwatch }

pub fn Warden.new(shift: Shift) -> Warden {
  cars = shift.traffic.cars
  Warden { cars, cones: cone_cells(shift), stopwatch: Stopwatch(cars) }
}

fn cone_cells(shift: Shift) -> List<Cell> { shift.traffic.cones.map(cone => cone.cell) }

pub fn Warden.see_action(edit self, action: Action, shift: Shift) {
  here = shift.artist.cell
  can_act = shift.phase is :working and not shift.artist.is_dazed()
  in_reach = @cones.find_where(cone => max((cone.x - here.x).abs(), (cone.y - here.y).abs()) <= 1)
  if can_act and action is :use_cone {
    if in_reach is some(index) {
      _ = @cones.remove(index)
    } else if @allows_cone(here, @cones) {
      @cones.push(here)
    }
  }

  if can_act and action is :bring_cone and not @cones.is_empty() and in_reach is none {
    if @allows_cone(here, @cones[1..]) { @cones = @cones[1..] + [here] }
  }

  expect cone_cells(shift) == @cones
  expect shift.traffic.cars == @cars
}

fn Warden.allows_cone(self, cell: Cell, others: [Cell]) -> Bool {
  is_in_lane = cell.y is 1..=4 | 6..=9 | 11..=14
  closed_lanes = Set.of((others + [cell]).map(cone => cone.y / 5))
  is_taken = @cars.any(car => space_of(car).meets(cell.y / 5, cell.x, cell.x))
  is_in_lane and others.size < 3 and closed_lanes.size < 3 and not is_taken
}

pub fn Warden.see_packing_up(edit self) { @cones.clear() }

pub fn Warden.see_tick(edit self, shift: Shift) {
  if shift.ticks == 4800 { @see_packing_up() }
  expect cone_cells(shift) == @cones

  // Cars keep their order. One leaves only at the far end, and a new one starts out of sight.
  (staying, cars) = (@cars.filter(car => car.tail < 40), shift.traffic.cars)
  expect cars.size >= staying.size
  expect cars[staying.size..].all(newcomer => space_of(newcomer).right < 0)

  // A driver's wait may begin or end partway through the tick.
  var stop_lines = @stop_lines(shift)
  @stopwatch.see_tick(cars, shift.traffic.cones)
  stop_lines.append(@stop_lines(shift))
  for index, before in staying {
    // Those who are earlier in the list have moved already.
    @see_move(before, cars[index], cars[..index], staying[index + 1..], stop_lines)
  }

  spaces = cars.map(car => space_of(car))
  for index, space in spaces {
    for lane in space.lanes {
      expect not spaces[..index].any(other => other.meets(lane, space.left, space.right))
    }

    expect not @cones.any(cone => space.meets(cone.y / 5, cone.x, cone.x))
  }

  @cars = cars
  expect @stopwatch.longest_calm <= 400
}

// Lists each lane and column where a driver may stop to let a waiting one in. That's just behind
// the gap, or in the open lane just behind the gap that a van would need at the middle lane's cone.
fn Warden.stop_lines(self, shift: Shift) -> List<(Int, Int)> {
  var lines = List<(Int, Int)>()
  for timed in @stopwatch.cars {
    if not timed.is_waiting(shift.traffic.cones) { continue }
    car = timed.car
    if car.lane == 1 {
      lines.push((if @cones.any(cone => cone.y < 5) { 2 } else { 0 }, car.tail - 4))
      continue
    }

    lines.push((1, car.tail - 4))
    for cone in @cones {
      if cone.y / 5 == 1 and cone.x > car.tail { lines.push((2 - car.lane, cone.x - 16)) }
    }
  }

  lines
}

fn Warden.see_move(
  self,
  before: Car,
  after: Car,
  moved: [Car],
  unmoved: [Car],
  stop_lines: [(Int, Int)],
) {
  expect (after.model, after.paint) == (before.model, before.paint)
  expect 0 <= after.tail - before.tail <= 1 and (top_of(after) - top_of(before)).abs() <= 1

  (had, has) = (space_of(before), space_of(after))
  for cone in @cones {
    is_in_shelter = has.meets(cone.y / 5, cone.x, cone.x + 8)
    expect not is_in_shelter or had.meets(cone.y / 5, cone.x, cone.x + 8)
  }

  // A driver who's due to move stops only to let another in, or for something just ahead, which may
  // be leaving the road.
  if before.ticks_since_acting + 1 >= before.pace and after.tail == before.tail {
    expect after.is_braking
    others = moved + unmoved + @cars.filter(car => car.tail == 40)
    expect has.lanes.any(lane => {
      others.any(other => space_of(other).meets(lane, has.right + 1, has.right + 2))
        or @cones.any(cone => cone.y / 5 == lane and 1 <= cone.x - has.right <= 5)
        or stop_lines.has((lane, has.right))
    })
  }

  for lane in has.lanes.filter(each_lane => not had.lanes.has(each_lane)) {
    for other in moved + unmoved {
      expect not space_of(other).meets(lane, had.left - 3, had.right + 2)
    }
  }
}
