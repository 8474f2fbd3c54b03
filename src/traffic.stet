// All the cars on the road. Only this module can add or move one.
import ./car { Car, Model, are_apart, entry }
import ./driver
import ./road { Cell, Lane }

pub type Traffic { pub readonly cars: List<Car> = [] }
  claim are_all_apart(@cars)

spec fn are_all_apart(cars: [Car]) -> Bool {
  every i in 0..cars.size {
    every j in 0..cars.size { i == j or are_apart(cars[i], cars[j]) }
  }
}

pub proof fn cars_never_collide(traffic: Traffic, i: Size, j: Size, cell: Cell) {
  require i < j < traffic.cars.size

  claim not (traffic.cars[i].covers(cell) and traffic.cars[j].covers(cell))
}

pub fn Traffic.new() -> Traffic { Traffic {} }

// Lets a car onto the road, and returns false if a queue reaches back to the entry.
pub fn Traffic.admit(edit self, model: Model, lane: Lane) -> Bool {
  car = Car { model, tail: entry, lane }
  if @cars.any(other => other.is_in(lane, car.tail, car.nose() + 1)) { return false }
  @cars.push(car)
  true
}

// Drivers take turns, so each one sees what those before them have done, and no two take one gap.
pub fn Traffic.tick(edit self) {
  for _ in 0..@cars.size {
    invariant are_all_apart(@cars)

    car = @cars.remove(0)
    if car.tail < road.length { @cars.push(driver.drive(car, @cars)) }
  }
}

pub fn Traffic.covers(self, cell: Cell) -> Bool { @cars.any(car => car.covers(cell)) }
