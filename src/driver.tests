// Drives one car among others that stand still.
fn after(ticks: Int, start: Car, others: [Car]) -> Car {
  var car = start
  for _ in 0..ticks { car = drive(car, others) }
  car
}

test "a driver slows down and stops a cell behind a stopped car" {
  start = Car { tail: 0, lane: 0 }
  stopped = [Car { tail: 20, lane: 0 }]
  expect not after(18, start, stopped).is_braking
  expect after(20, start, stopped).is_braking
  expect after(200, start, stopped).nose() == 18
}

test "a driver passes a car in another lane, unless it's partly in theirs" {
  start = Car { tail: 0, lane: 0 }
  expect after(60, start, [Car { tail: 20, lane: 1 }]).tail == 30
  expect after(60, start, [Car { tail: 20, lane: 1, offset: -1 }]).nose() == 18
}

test "a driver pulls away gradually" {
  stopped = Car { tail: 0, lane: 0, pace: 6 }
  expect [6, 11, 15, 18, 20, 22].map(ticks => after(ticks, stopped, []).tail) == [1, 2, 3, 4, 5, 6]
}
