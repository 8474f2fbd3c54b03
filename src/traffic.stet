// All the cars and cones on the road. Only this module can add or move one.
import ./car { Car, Model, Paint, are_apart, entry, is_on_road }
import ./cone { Cone, max_cones }
import ./driver { brakes_for, is_one_step, keeps_pace, leaves_gap, respects }
import ./road { Cell, Lane }

// The cones are in the order in which they were put down, so the first is the oldest.
pub type Traffic {
  pub readonly cars: List<Car> = [],
  pub readonly cones: List<Cone> = [],
  // The ticks since a cone was last put down, lifted or brought.
  pub readonly calm_ticks: Size = 0,
  // The driver who's waiting at this cone goes first, however long the others have stood.
  priority: Cone? = none,
}
  claim are_all_apart(@cars)
  claim are_off_cones(@cars, @cones)
  claim every car in @cars { is_on_road(car) }
  claim @cones.size <= 3
  claim is_open(0, @cones) or is_open(1, @cones) or is_open(2, @cones)

spec fn is_open(lane: Lane, cones: [Cone]) -> Bool {
  every cone in cones { cone.lane != lane }
}

spec fn are_off_cones(cars: [Car], cones: [Cone]) -> Bool {
  every car in cars {
    every cone in cones { not car.is_on(cone) }
  }
}

spec fn are_all_apart(cars: [Car]) -> Bool {
  every i in 0..cars.size {
    every j in 0..cars.size { i == j or are_apart(cars[i], cars[j]) }
  }
}

pub proof fn cars_never_collide(traffic: Traffic, i: Size, j: Size, cell: Cell) {
  require i < j < traffic.cars.size

  claim not (traffic.cars[i].covers(cell) and traffic.cars[j].covers(cell))
}

pub proof fn no_cone_is_run_over(traffic: Traffic) {
  claim every cone in traffic.cones { not traffic.covers(cone.cell) }
}

pub fn Traffic.new() -> Traffic { Traffic {} }

// Lets a car onto the road, and returns false if a queue reaches back to the entry.
pub fn Traffic.admit(edit self, model: Model, paint: Paint, lane: Lane) -> Bool {
  claim @cones == old @cones
  claim only_arrivals_added(old @cars, @cars)

  car = Car { model, paint, tail: entry, lane }
  if @cars.any(other => other.is_in(lane, car.tail, car.nose() + 1)) { return false }
  @cars.push(car)
  true
}

// The cars that were there haven't moved, and any others have just come in, far out of sight.
pub spec fn only_arrivals_added(before: [Car], after: [Car]) -> Bool {
  before.size <= after.size
    and after[..before.size] == before
    and every car in after[before.size..] { car.tail == -32 and not car.is_merging() }
}

// The cars are driven one by one, so each driver sees what those before them have done, and no two
// take one gap.
pub fn Traffic.tick(edit self) {
  claim @cones == old @cones

  // No car appears, and none vanishes until it has driven off the end of the street.
  claim have_driven(staying(old @cars), @cars, @cones)

  // The cars that have been driven, as they were before and after.
  spec var before: [Car] = []
  spec var after: [Car] = []
  for index in 0..@cars.size {
    invariant before == staying((old @cars)[..index])
    invariant @cars == (old @cars)[index..] + after
    invariant have_driven(before, after, @cones)
    invariant every i in 0..before.size {
      every undriven in (old @cars)[index..] { leaves_gap(before[i], after[i], undriven) }
    }

    car = @cars.remove(0)
    if car.tail < road.length {
      driven = driver.drive(car, @cars, @cones, @priority)
      spec before = before + [car]
      spec after = after + [driven]
      @cars.push(driven)
    }
  }

  @calm_ticks += 1
}

pub fn Traffic.give_priority(edit self, cone: Cone?) { @priority = cone }

spec fn staying(cars: [Car]) -> [Car] { cars.filter(car => car.tail < road.length) }

// Each car of `before` has been driven once, and has the same index in `after`. Its gap is judged
// by where the others were just then.
spec fn have_driven(before: [Car], after: [Car], cones: [Cone]) -> Bool {
  after.size == before.size and every i in 0..before.size {
    is_one_step(before[i], after[i])
      and keeps_pace(before[i], after[i])
      and (every cone in cones { respects(before[i], after[i], cone) })
      and (every cone in cones { brakes_for(before[i], after[i], cone) })
      and (every j in 0..after.size {
        j == i or leaves_gap(before[i], after[i], if i < j { before[j] } else { after[j] })
      })
  }
}

// All that may happen to the cars in one tick: some arrive, and then each is driven once.
pub spec fn is_a_tick_later(before: [Car], after: [Car], cones: [Cone]) -> Bool {
  any ready: List<Car> {
    only_arrivals_added(before, ready) and have_driven(staying(ready), after, cones)
  }
}

// So a car on the street never vanishes, comes from nowhere or jumps over a tile.
pub proof fn no_car_jumps(before: [Car], after: [Car], cones: [Cone]) {
  require is_a_tick_later(before, after, cones)

  claim every car in before {
    car.tail == 40 or any next in after { is_one_step(car, next) }
  }

  claim every car in after {
    car.nose() < 0 or any last in before { is_one_step(last, car) }
  }
}

pub fn Traffic.covers(self, cell: Cell) -> Bool {
  claim result == any car in @cars { car.covers(cell) }

  // The curb is always safe.
  claim if cell.y == road.curb_row { not result }

  @cars.any(car => car.covers(cell))
}

pub fn Traffic.has_stuck_driver(self) -> Bool {
  claim result == any car in @cars { driver.has_no_way_around(car, @cones) }

  @cars.any(car => driver.is_stuck(car, @cones))
}

pub type CannotCone =
  | none_left
  | none_out
  | here_already
  | not_in_lane
  | last_open_lane
  | in_the_way

pub fn Traffic.place_cone(edit self, cell: Cell) {
  claim @cars == old @cars
  claim if fails { @cones == old @cones } else { is_one_placed(old @cones, @cones, cell) }
  claim succeeds == has_room_for_cone(old self, cell)

  if @cones.size == max_cones { fail CannotCone.none_left }
  @cones.push(cone_for(cell, @cars, @cones))
  @calm_ticks = 0
}

// Returns a cone for that cell, or fails if one can't stand there among these cars and cones.
fn cone_for(cell: Cell, cars: [Car], others: [Cone]) -> Cone {
  cone = Cone.at(cell) else fail CannotCone.not_in_lane
  if road.lanes.all(lane => lane == cone.lane or others.any(other => other.lane == lane)) {
    fail CannotCone.last_open_lane
  }

  if cars.any(car => car.is_on(cone)) { fail CannotCone.in_the_way }
  cone
}

pub spec fn is_one_placed(before: [Cone], after: [Cone], cell: Cell) -> Bool {
  after.size == before.size + 1
    and after[..before.size] == before
    and after[before.size].cell == cell
}

pub spec fn has_room_for_cone(traffic: Traffic, cell: Cell) -> Bool {
  traffic.cones.size < 3 and takes_cone(cell, traffic.cars, traffic.cones)
}

// The cell is in a part of a lane that's free of cars, and the other cones leave another lane open.
spec fn takes_cone(cell: Cell, cars: [Car], others: [Cone]) -> Bool {
  lane = road.lane_at(cell.y) else return false
  (every car in cars { not car.is_in(lane, cell.x, cell.x) })
    and (is_open((lane + 1) % 3, others) or is_open((lane + 2) % 3, others))
}

// Moves the oldest cone to this cell, where it's the newest.
pub fn Traffic.bring_cone(edit self, cell: Cell) {
  claim @cars == old @cars
  claim if fails { @cones == old @cones } else { is_oldest_brought(old @cones, @cones, cell) }
  claim succeeds == can_bring_cone(old self, cell)

  if @cones.is_empty() { fail CannotCone.none_out }
  if @cones.any(cone => cone.cell.is_near(cell)) { fail CannotCone.here_already }
  brought = cone_for(cell, @cars, @cones[1..])
  _ = @cones.remove(0)
  @cones.push(brought)
  @calm_ticks = 0
}

// The first cone is now the last, and in that cell. The others keep their places and their order.
pub spec fn is_oldest_brought(before: [Cone], after: [Cone], cell: Cell) -> Bool {
  before.size > 0 and is_one_placed(before[1..], after, cell)
}

// So no cone is gained or lost, and only the oldest moves.
pub proof fn only_the_oldest_moves(before: [Cone], after: [Cone], cell: Cell) {
  require is_oldest_brought(before, after, cell)

  claim after.size == before.size and every i in 1..before.size { after.has(before[i]) }
}

// A cone is out, none is in reach, and one could go down here if the oldest were gone.
pub spec fn can_bring_cone(traffic: Traffic, cell: Cell) -> Bool {
  traffic.cones.size > 0
    and (every cone in traffic.cones { not is_in_reach(cone, cell) })
    and takes_cone(cell, traffic.cars, traffic.cones[1..])
}

// Picks up a cone that's in this cell or beside it, and returns false if there's none.
pub fn Traffic.lift_cone(edit self, cell: Cell) -> Bool {
  claim @cars == old @cars
  claim result == any cone in old @cones { is_in_reach(cone, cell) }
  claim if result { is_one_lifted(old @cones, @cones, cell) } else { @cones == old @cones }

  index = @cones.find_where(cone => cone.cell.is_near(cell)) else return false
  _ = @cones.remove(index)
  @calm_ticks = 0
  true
}

pub spec fn is_in_reach(cone: Cone, cell: Cell) -> Bool {
  -1 <= cone.cell.x - cell.x <= 1 and -1 <= cone.cell.y - cell.y <= 1
}

// One cone in reach of that cell has gone, and the others stand where they stood.
pub spec fn is_one_lifted(before: [Cone], after: [Cone], cell: Cell) -> Bool {
  any i in 0..before.size {
    is_in_reach(before[i], cell) and after == before[..i] + before[i + 1..]
  }
}

pub fn Traffic.lift_all_cones(edit self) {
  claim @cars == old @cars and @cones.is_empty()

  @cones.clear()
  @calm_ticks = 0
}
