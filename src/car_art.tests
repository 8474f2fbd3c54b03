import ./road { Cell }

test "tires are drawn on exactly the cells that wheels touch" {
  car = Car { model: each(Model.all), tail: 0, lane: 0 }
  for y in 0..8 {
    for x in 0..car.model.length * 2 {
      cell = Cell { x: road.Column(x / 2), y: 1 + y / 2 }
      expect (pixel(car, x, y, true) == palette.black) == car.has_wheel_on(cell)
    }
  }
}

test "a car blinks on the side that it wants to move to" {
  car = Car { tail: 0, lane: 1, signal: road.slow_lane }
  expect pixel(car, 0, 6, true) == palette.yellow
  expect pixel(car, 0, 6, false) != palette.yellow and pixel(car, 0, 1, true) != palette.yellow
}
