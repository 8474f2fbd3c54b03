// Drives one car among others that stand still.
fn after(ticks: Int, start: Car, others: [Car], cones: [Cone] = []) -> Car {
  var car = start
  for _ in 0..ticks { car = drive(car, others, cones, priority: none) }
  car
}

fn cone(x: road.Column, lane: Lane) -> Cone {
  Cone { cell: road.Cell { x, y: road.top_row(lane) }, lane }
}

// A lane with no gap in it.
fn jam(lane: Lane) -> List<Car> { List.filled_by(7, i => Car { tail: i * 8 - 10, lane }) }

test "a driver slows down and stops a cell behind a stopped car" {
  start = Car { tail: 0, lane: 0 }
  stopped = [Car { tail: 20, lane: 0 }]
  expect not after(18, start, stopped).is_braking
  expect after(20, start, stopped).is_braking
  expect after(200, start, stopped).nose() == 18
}

test "a driver passes a car in another lane, unless it's partly in theirs" {
  start = Car { tail: 0, lane: 0 }
  expect after(60, start, [Car { tail: 20, lane: 1 }]).tail == 30
  expect after(60, start, [Car { tail: 20, lane: 1, offset: -1 }]).nose() == 18
}

test "a driver pulls away gradually" {
  stopped = Car { tail: 0, lane: 0, pace: 6 }
  expect [6, 11, 15, 18, 20, 22].map(ticks => after(ticks, stopped, []).tail) == [1, 2, 3, 4, 5, 6]
}

test "a driver with no gap stops short of a cone, or at once if it's closer than that" {
  start = Car { tail: 0, lane: 0 }
  expect after(200, start, jam(1), [cone(30, 0)]).nose() == 25
  expect after(200, start, jam(1), [cone(6, 0)]).nose() == 5
}

test "a cone that's behind a driver, or in another lane, doesn't slow them" {
  expect after(40, Car { tail: 5, lane: 0 }, [], [cone(4, 0), cone(20, 1)]).tail == 25
}

// Lists the lanes that a driver takes on the way down the street, each with where their nose was.
fn route(start: Car, others: [Car], cones: [Cone]) -> List<(Lane, Int)> {
  var car = start, changes = List<(Lane, Int)>()
  for _ in 0..400 {
    if car.tail == road.length { break }
    next = drive(car, others, cones, priority: none)
    if next.lane != car.lane { changes.push((next.lane, car.nose())) }
    car = next
  }

  changes
}

test "a driver goes around a cone, and comes back after its shelter" {
  expect route(Car { tail: -20, lane: 2 }, [], [cone(20, 2)]) == [(1, 2), (2, 34)]
}

test "a driver passes on the fast side, or on the slow side if that has the only gap" {
  start = Car { tail: -5, lane: 1 }
  expect route(start, [], [cone(20, 1)]) == [(0, 2), (1, 34)]
  expect route(start, jam(0), [cone(20, 1)]) == [(2, 2), (1, 34)]
  expect route(start, [], [cone(20, 1), cone(20, 0)]) == [(2, 2), (1, 34)]
}

test "a driver crosses a closed lane to reach the open one" {
  changes = route(Car { tail: -20, lane: 0 }, [], [cone(15, 0), cone(15, 1)])
  expect changes.map(change => change.0) == [1, 2, 1, 0]
}

test "a second cone keeps a driver out of the lane for longer" {
  expect route(Car { tail: -20, lane: 2 }, [], [cone(10, 2), cone(25, 2)]) == [(1, -8), (2, 39)]
}

test "a gap that's one cell too short at either end isn't taken" {
  waiting = Car { tail: 20, lane: 0 }
  (behind, ahead) = each((11, 28), (12, 28), (11, 27))
  car = after(
    2,
    waiting,
    [Car { tail: behind, lane: 1 }, Car { tail: ahead, lane: 1 }],
    [cone(30, 0)],
  )
  expect car.is_merging() == (ahead - behind == 17)
  expect car.signal == road.middle_lane
}

// A driver in the fast lane who has stood at a cone for that many ticks.
fn waiting(ticks_stood: Size) -> Car { Car { tail: 20, lane: 0, pace: 6, ticks_stood } }

test "a driver holds back just behind the gap, for one who has stood at a cone for two seconds" {
  (start, cones) = (Car { tail: 0, lane: 1 }, [cone(30, 0)])
  expect after(60, start, [waiting(39)], cones).nose() > 20
  held = after(60, start, [waiting(40)], cones)
  expect held.nose() == 16 and held.is_braking
  expect after(6, waiting(40), [held], cones).is_merging()
}

test "a driver who's already in the gap, or in another lane, doesn't hold back" {
  start = each(Car { tail: 12, lane: 1, pace: 3 }, Car { tail: 0, lane: 2, pace: 4 })
  expect after(60, start, [waiting(400)], [cone(30, 0)]) == after(60, start, [], [cone(30, 0)])
}

test "nobody holds back for a driver whose only way around is through a cone or its dots" {
  cones = [cone(30, 0), cone(each(12, 27), 1)]
  start = each(Car { tail: -10, lane: 1 }, Car { tail: -10, lane: 2 })
  expect after(120, start, [waiting(400)], cones) == after(120, start, [waiting(0)], cones)
}

test "a driver who has stood for longer than the waiting one goes first" {
  held = Car { tail: 11, lane: 1, pace: 6, ticks_since_acting: 5, ticks_stood: each(99, 100) }
  expect (drive(held, [waiting(100)], [cone(30, 0)], priority: none).tail > 11)
    == (held.ticks_stood == 100)
}

test "a waiting driver who has priority is let in even by one who has stood for longer" {
  held = Car { tail: 11, lane: 1, pace: 6, ticks_since_acting: 5, ticks_stood: 300 }
  cones = [cone(30, 0), cone(10, 0)]
  has_priority = each(true, false)
  priority = cones[if has_priority { 0 } else { 1 }]
  expect (drive(held, [waiting(100)], cones, priority).tail == 11) == has_priority
}

test "a driver doesn't hold back in the gap of one who has stood for longer" {
  (held, cones) =
    (Car { tail: 11, lane: 1, pace: 6, ticks_since_acting: 5 }, [cone(30, 0), cone(20, 2)])
  beside = Car { tail: 10, lane: 2, pace: 6, ticks_stood: each(99, 101) }
  expect (drive(held, [waiting(100), beside], cones, priority: none).tail > 11)
    == (beside.ticks_stood == 101)
}

test "nobody cuts into a gap that's being made for a waiting driver" {
  (rival, cones) = (Car { tail: each(12, 20, 27), lane: 2 }, [cone(30, 0), cone(35, 2)])
  expect after(2, rival, [waiting(39)], cones).is_merging()
  expect not after(2, rival, [waiting(40)], cones).is_merging()
}

test "a driver in the middle asks for the lane that has no cone, though the other looks open" {
  stood = Car { tail: 0, lane: 1, pace: 6, ticks_stood: 40 }
  cones = [cone(10, 1), cone(39, 0)]
  expect after(6, stood, jam(0) + jam(2), cones).signal == road.slow_lane
  expect after(60, Car { tail: -15, lane: 2 }, [stood], cones).nose() == -4
}

test "the open lane holds back too, for a driver who has to cross a queue to reach it" {
  (start, cones) = (Car { tail: 5, lane: 2 }, [cone(30, 0), cone(35, 1)])
  expect after(100, start, [waiting(400), Car { tail: 20, lane: 1, pace: 6 }], cones).nose() == 19
  expect after(100, start, [waiting(400), Car { tail: 20, lane: 1, pace: 3 }], cones).nose() > 19
}
