// Drives one car among others that stand still.
fn after(ticks: Int, start: Car, others: [Car], cones: [Cone] = []) -> Car {
  var car = start
  for _ in 0..ticks { car = drive(car, others, cones) }
  car
}

fn cone(x: road.Column, lane: Lane) -> Cone {
  Cone { cell: road.Cell { x, y: road.top_row(lane) }, lane }
}

test "a driver slows down and stops a cell behind a stopped car" {
  start = Car { tail: 0, lane: 0 }
  stopped = [Car { tail: 20, lane: 0 }]
  expect not after(18, start, stopped).is_braking
  expect after(20, start, stopped).is_braking
  expect after(200, start, stopped).nose() == 18
}

test "a driver passes a car in another lane, unless it's partly in theirs" {
  start = Car { tail: 0, lane: 0 }
  expect after(60, start, [Car { tail: 20, lane: 1 }]).tail == 30
  expect after(60, start, [Car { tail: 20, lane: 1, offset: -1 }]).nose() == 18
}

test "a driver pulls away gradually" {
  stopped = Car { tail: 0, lane: 0, pace: 6 }
  expect [6, 11, 15, 18, 20, 22].map(ticks => after(ticks, stopped, []).tail) == [1, 2, 3, 4, 5, 6]
}

test "a driver stops short of a cone, or at once if it's put down closer than that" {
  start = Car { tail: 0, lane: 0 }
  expect after(200, start, [], [cone(30, 0), cone(30, 1)]).nose() == 25
  expect after(200, start, [], [cone(6, 0), cone(6, 1)]).nose() == 5
}

test "a cone that's behind a driver, or in another lane, doesn't slow them" {
  expect after(40, Car { tail: 5, lane: 0 }, [], [cone(4, 0), cone(20, 1)]).tail == 25
}
