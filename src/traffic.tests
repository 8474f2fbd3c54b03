fn run(edit traffic: Traffic, ticks: Int) {
  for _ in 0..ticks { traffic.tick() }
}

test "the fast lane is twice as fast as the slow one" {
  var traffic = Traffic { cars: road.lanes.map(lane => Car { tail: 0, lane, pace: 4 }) }
  run(edit traffic, 7)
  before = traffic.cars.map(car => car.tail)
  run(edit traffic, 24)
  expect [0, 1, 2].map(i => traffic.cars[i].tail - before[i]) == [12, 8, 6]
}

test "a car crosses the street and leaves" {
  var traffic = Traffic.new()
  expect traffic.admit(:van, :teal, 0)
  run(edit traffic, 80)
  expect traffic.covers(Cell { x: 8, y: 1 }) and not traffic.covers(Cell { x: 7, y: 1 })
  run(edit traffic, 65)
  expect traffic.cars.is_empty()
}

test "a car is let in only where there's room" {
  var traffic = Traffic.new()
  expect traffic.admit(:sedan, :teal, 1)
  expect not traffic.admit(:sedan, :teal, 1)
  expect traffic.admit(:sedan, :teal, 2)
  run(edit traffic, 30)
  expect traffic.admit(:sedan, :teal, 1)
}

test "there are three cones, and one that's lifted can be used again" {
  var traffic = Traffic.new()
  for x in [5, 15, 25] { traffic.place_cone(Cell { x: road.Column(x), y: 2 }) }
  expect traffic.place_cone(Cell { x: 35, y: 2 }) fails :none_left
  expect not traffic.lift_cone(Cell { x: 17, y: 2 })
  expect traffic.lift_cone(Cell { x: 16, y: 3 })
  traffic.place_cone(Cell { x: 35, y: 2 })
  expect traffic.cones.map(cone => cone.cell.x) == [5, 25, 35]
}

test "the cone that's lifted is the one in reach, and the others stay" {
  places = [Cell { x: 5, y: 2 }, Cell { x: 15, y: 7 }, Cell { x: 25, y: 2 }]
  cells = places.first_items(each(1..=3))
  var traffic = Traffic.new()
  for cell in cells { traffic.place_cone(cell) }
  wanted = cells[each(0..cells.size)]
  expect traffic.lift_cone(Cell { x: wanted.x + each(-1..=1), y: wanted.y + each(-1..=1) })
  expect traffic.cones.map(cone => cone.cell) == cells.filter(cell => cell != wanted)
}

test "of two cones in reach, the one that was put down first is lifted" {
  (left, right) = (Cell { x: 5, y: 2 }, Cell { x: 7, y: 2 })
  (first, second) = each((left, right), (right, left))
  var traffic = Traffic.new()
  traffic.place_cone(first)
  traffic.place_cone(second)
  expect traffic.lift_cone(Cell { x: 6, y: 2 })
  expect traffic.cones.map(cone => cone.cell) == [second]
}

test "the last open lane can't be closed" {
  var traffic = Traffic.new()
  traffic.place_cone(Cell { x: 5, y: 2 })
  traffic.place_cone(Cell { x: 35, y: 12 })
  expect traffic.place_cone(Cell { x: 20, y: 7 }) fails :last_open_lane
  traffic.place_cone(Cell { x: 20, y: 12 })
}

test "a cone can't go outside the lanes, or where a car is or is merging" {
  var traffic = Traffic { cars: [Car { tail: 10, lane: 1, offset: -5 }] }
  expect traffic.place_cone(Cell { x: 3, y: each(0, 5, 10, 15, 16) }) fails :not_in_lane
  expect traffic.place_cone(Cell { x: 15, y: each(2, 9) }) fails :in_the_way
}

fn with_cones(cells: [Cell], cars: List<Car> = []) -> Traffic {
  var traffic = Traffic { cars }
  for cell in cells { traffic.place_cone(cell) }
  traffic
}

test "the oldest cone is brought from any distance, and is then the newest" {
  places = [Cell { x: 0, y: 1 }, Cell { x: 15, y: 2 }, Cell { x: 25, y: 2 }]
  cells = places.first_items(each(1..=3))
  var traffic = with_cones(cells)
  here = each(Cell { x: 39, y: 14 }, Cell { x: 2, y: 1 }, Cell { x: 0, y: 3 })
  traffic.bring_cone(here)
  expect traffic.cones.map(cone => cone.cell) == cells[1..] + [here]
}

test "a cone isn't brought if none is out, or to a cell on or beside any, even outside a lane" {
  var empty = Traffic.new()
  expect empty.bring_cone(Cell { x: 10, y: each(13, 16) }) fails :none_out

  cells = [Cell { x: 5, y: 14 }, Cell { x: 15, y: 6 }, Cell { x: 25, y: 11 }]
  var traffic = with_cones(cells)
  near = cells[each(0..3)]
  here = Cell { x: near.x + each(-1..=1), y: near.y + each(-1..=1) }
  expect traffic.bring_cone(here) fails :here_already
  expect traffic == with_cones(cells)
}

test "a cone isn't brought outside the lanes, or to where a car is or is merging" {
  before = with_cones([Cell { x: 30, y: 13 }], [Car { tail: 10, lane: 1, offset: -5 }])
  var traffic = copy before
  expect traffic.bring_cone(Cell { x: 3, y: each(0, 5, 10, 15, 16) }) fails :not_in_lane
  expect traffic.bring_cone(Cell { x: each(10, 15), y: each(2, 9) }) fails :in_the_way
  expect traffic == before
}

test "a cone is brought to the last open lane only if that opens the one that it leaves" {
  (fast, other_fast, middle) = (Cell { x: 5, y: 2 }, Cell { x: 15, y: 2 }, Cell { x: 25, y: 7 })
  here = Cell { x: 35, y: 12 }
  cells = each([fast, other_fast, middle], [fast, middle, other_fast])
  var traffic = with_cones(cells)
  expect traffic.bring_cone(here) fails :last_open_lane
  expect traffic == with_cones(cells)

  traffic = with_cones([middle, fast, other_fast].first_items(each(2, 3)))
  traffic.bring_cone(here)
  expect traffic.cones.all(cone => cone.lane != road.middle_lane)
}

test "a car that has begun to merge goes on, into the shelter of a cone that's then put down" {
  var traffic = Traffic { cars: [Car { tail: 17, lane: 2, offset: -5 }] }
  traffic.place_cone(Cell { x: 16, y: 12 })
  expect traffic.cars[0].bottom() < road.top_row(road.slow_lane)
  run(edit traffic, 10)
  expect traffic.cars[0].has_wheel_on(Cell { x: 21, y: 12 })
}

test "cars queue behind a cone, and go on when it's lifted" {
  var traffic = Traffic { cars: [Car { tail: 0, lane: 0 }, Car { tail: 10, lane: 0 }] }
  traffic.place_cone(Cell { x: 30, y: 2 })

  // These two shelter all of the lane beside the queue, so there's no way around.
  traffic.place_cone(Cell { x: 9, y: 7 })
  traffic.place_cone(Cell { x: 18, y: 7 })
  run(edit traffic, 200)
  expect traffic.cars.map(car => car.nose()) == [18, 25]
  expect traffic.lift_cone(Cell { x: 30, y: 2 })
  run(edit traffic, 200)
  expect traffic.cars.is_empty()
}

test "two drivers who want the same gap in the same tick don't both take it" {
  var traffic = Traffic { cars: [Car { tail: 10, lane: 0 }, Car { tail: 10, lane: 2 }] }
  traffic.place_cone(Cell { x: 25, y: 2 })
  traffic.place_cone(Cell { x: 25, y: 12 })
  run(edit traffic, 2)
  expect traffic.cars.map(car => car.lane) == [1, 2]
  run(edit traffic, 300)
  expect traffic.cars.is_empty()
}

test "wherever the cones are, cars in a lane that has none get through" (cells: List<Cell>) {
  var traffic = Traffic.new()
  for cell in cells {
    traffic.place_cone(cell) catch _ {}
  }

  for _ in 0..4 {
    for lane in road.lanes { _ = traffic.admit(:van, :teal, lane) }
    run(edit traffic, 45)
  }

  run(edit traffic, 1200)
  expect traffic.cars.all(car => traffic.cones.any(cone => cone.lane == car.lane))

  // Nobody is left stranded once the cones have gone.
  for cone in copy traffic.cones { _ = traffic.lift_cone(cone.cell) }
  run(edit traffic, 800)
  expect traffic.cars.is_empty()
}
