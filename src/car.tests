fn wheels(car: Car) -> List<(Int, Int)> {
  var found = List<(Int, Int)>()
  for y in 0..=road.curb_row {
    for x in 0..road.length {
      if car.has_wheel_on(Cell { x, y }) { found.push((x, y)) }
    }
  }

  found
}

test "a car touches the road in four cells" {
  expect wheels(Car { tail: 10, lane: 1 }) == [(11, 6), (14, 6), (11, 9), (14, 9)]
  expect wheels(Car { model: :van, tail: 0, lane: 0 }) == [(1, 1), (6, 1), (1, 4), (6, 4)]
}

test "a car that's changing lanes takes its wheels off their usual rows" {
  expect wheels(Car { tail: 10, lane: 1, offset: -2 }) == [(11, 4), (14, 4), (11, 7), (14, 7)]
  expect wheels(Car { tail: 10, lane: 1, offset: -3 }) == [(11, 3), (14, 3), (11, 6), (14, 6)]
}

test "a car covers the cells from corner to corner, and no others" {
  car = Car { tail: 10, lane: 1 }
  expect car.covers(Cell { x: each(10, 15), y: each(6, 9) })
  expect not car.covers(Cell { x: each(9, 16), y: 7 })
  expect not car.covers(Cell { x: 12, y: each(5, 10) })
}

test "a truck's rear wheels fill all four rows, and its front wheels are a car's" {
  (model, front) = each((Model.short_truck, 14), (:long_truck, 16))
  expect wheels(Car { model, tail: 10, lane: 1 })
    == [(11, 6), (front, 6), (11, 7), (11, 8), (11, 9), (front, 9)]
  expect wheels(Car { model, tail: 10, lane: 1, offset: -2 })
    == [(11, 4), (front, 4), (11, 5), (11, 6), (11, 7), (front, 7)]
}
