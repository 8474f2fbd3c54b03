// Times how long each car stands still. It calls none of the game's rules.
import ./car { Car }
import ./cone { Cone }

// A car's times since it last moved forward, in ticks.
pub data Timed {
  car: Car,
  stood: Int = 0,
  // This starts again whenever the player's cones leave the driver no way around.
  unexcused: Int = 0,
  // This starts again then too, and whenever a cone is put down, lifted or brought.
  calm: Int = 0,
}

// Rule 8 in NOTES.md limits `longest_calm`. No rule limits `longest_unexcused`, which runs on while
// cones are moved. It's kept since flow.tests holds some games to that stricter measure too, and
// shows by it that moving cones can make a stop longer than 20 seconds.
pub type Stopwatch {
  pub readonly cars: List<Timed>,
  pub readonly longest_unexcused: Int = 0,
  pub readonly longest_calm: Int = 0,
  cones: List<Cone> = [],
}

pub fn Stopwatch.new(cars: [Car]) -> Stopwatch {
  Stopwatch { cars: cars.map(car => Timed { car }) }
}

fn front_of(car: Car) -> Int { car.tail + car.model.length - 1 }

fn is_at_a_cone(car: Car, cones: [Cone]) -> Bool {
  car.offset == 0
    and cones.any(cone => cone.lane == car.lane and cone.cell.x - front_of(car) is 1..=5)
}

// Only a driver in an outer lane can be shut in, since one lane is always open.
fn is_shut_in(car: Car, cones: [Cone]) -> Bool {
  car.lane != 1 and is_at_a_cone(car, cones) and cones.any(cone => {
    cone.lane == 1 and car.tail - 8 <= cone.cell.x <= front_of(car) + 2
  })
}

// The driver has stood for two seconds, is at a cone, and has a way around.
pub fn Timed.is_waiting(self, cones: [Cone]) -> Bool {
  @stood >= 40 and is_at_a_cone(@car, cones) and not is_shut_in(@car, cones)
}

// The driver is shut in, or is bumper to bumper in the queue behind one who is.
fn is_excused(car: Car, cars: [Car], cones: [Cone]) -> Bool {
  is_shut_in(car, cones) or cars.any(next => {
    next.lane == car.lane and next.tail - front_of(car) is 1 | 2 and is_excused(next, cars, cones)
  })
}

// Cars keep their order. One leaves only at the far end, and new ones come last.
pub fn Stopwatch.see_tick(edit self, cars: [Car], cones: [Cone]) {
  is_anyone_shut_in = cars.any(car => is_shut_in(car, cones))
  @cars.retain(timed => timed.car.tail < 40)
  for index, car in cars {
    if index == @cars.size { @cars.push(Timed { car }) }
    edit timed = @cars[index]
    if cones != @cones { timed.calm = 0 }
    timed = if car.tail == timed.car.tail {
      Timed { car, stood: timed.stood + 1, unexcused: timed.unexcused + 1, calm: timed.calm + 1 }
    } else {
      Timed { car }
    }

    if is_anyone_shut_in and is_excused(car, cars, cones) { (timed.unexcused, timed.calm) = (0, 0) }
    @longest_unexcused = max(@longest_unexcused, timed.unexcused)
    @longest_calm = max(@longest_calm, timed.calm)
  }

  @cones = copy cones
}
