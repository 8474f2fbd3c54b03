import ./road { Cell }
import ./sight { Sight }

test "tires are drawn on exactly the cells that wheels touch" {
  car = Car { model: each(Model.all), tail: 0, lane: 0 }
  for y in 0..8 {
    for x in 0..car.model.length * 2 {
      cell = Cell { x: road.Column(x / 2), y: 1 + y / 2 }
      expect (pixel(car, x, y, true) == palette.black) == car.has_wheel_on(cell)
    }
  }
}

test "a car blinks on the side that it wants to move to" {
  car = Car { tail: 0, lane: 1, signal: road.slow_lane }
  expect pixel(car, 0, 6, true) == palette.yellow
  expect pixel(car, 0, 6, false) != palette.yellow and pixel(car, 0, 1, true) != palette.yellow
}

test "a car blinks toward its new lane all through a change, and stops when it's there" {
  (offset, lit_row) = each((5, 1), (1, 1), (0, -1), (-1, 6), (-5, 6))
  car = Car { model: each(Model.all), tail: 0, lane: 1, offset, signal: road.middle_lane }
  for y in 0..8 {
    for x in [0, car.model.length * 2 - 1] {
      expect (pixel(car, x, y, true) == palette.yellow) == (y == lit_row)
    }
  }
}

fn sight_of(car: Car) -> Sight {
  var frame = Frame.new((80, 18))
  draw(edit frame, car, true)
  Sight(frame)
}

test "a car is drawn where it is, even between lanes or partly off the screen" {
  car = Car { model: each(Model.all), tail: each(-3, 10, 37), lane: 1, offset: each(-5, -2, 0, 3) }
  sight_of(car).expect_car(car)
}

test "a car's brake lights are lit just when it's braking" {
  (model, paint, is_braking) = (each(Model.all), each(Paint.all), each(true, false))
  car = Car { model, paint, tail: 10, lane: 2, is_braking }
  sight_of(car).expect_car(car)
}

test "a truck, and only a truck, is hatched, which needs no color" {
  model = each(Model.all)
  var frame = Frame.new((80, 18))
  draw(edit frame, Car { model, tail: 10, lane: 1 }, true)
  expect frame.text().count("╬██╬") == if model is :short_truck | :long_truck { 4 } else { 0 }
  expect frame.text().contains("╬") == model.is_truck
}
