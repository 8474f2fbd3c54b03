fn run(edit traffic: Traffic, ticks: Int) {
  for _ in 0..ticks { traffic.tick() }
}

test "the fast lane is twice as fast as the slow one" {
  var traffic = Traffic { cars: road.lanes.map(lane => Car { tail: 0, lane, pace: 4 }) }
  run(edit traffic, 7)
  before = traffic.cars.map(car => car.tail)
  run(edit traffic, 24)
  expect [0, 1, 2].map(i => traffic.cars[i].tail - before[i]) == [12, 8, 6]
}

test "a car crosses the street and leaves" {
  var traffic = Traffic.new()
  expect traffic.admit(:van, 0)
  run(edit traffic, 80)
  expect traffic.covers(Cell { x: 8, y: 1 }) and not traffic.covers(Cell { x: 7, y: 1 })
  run(edit traffic, 65)
  expect traffic.cars.is_empty()
}

test "a car is let in only where there's room" {
  var traffic = Traffic.new()
  expect traffic.admit(:sedan, 1)
  expect not traffic.admit(:sedan, 1)
  expect traffic.admit(:sedan, 2)
  run(edit traffic, 30)
  expect traffic.admit(:sedan, 1)
}
