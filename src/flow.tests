// Whether the traffic keeps moving around the player's cones, and rule 8's limit on a stop. Most of
// these tests time the cars with a Stopwatch, and those of a whole shift have a Warden.
import random { Rng }
import ./app { App }
import ./arrivals { Arrivals }
import ./bot
import ./conditions { Conditions }
import ./darts { Dart }
import ./day { Day }
import ./foresight
import ./road { Cell, curb_row }
import ./shift { Action, Shift }
import ./stopwatch { Stopwatch }
import ./traffic { Traffic }
import ./traffic_warden { Warden }

// A shift whose artist has put down these cones and gone back to the curb.
fn shift_with_cones(street: u64, cells: [Cell], conditions: Conditions = Conditions {}) -> Shift {
  var app = App.new(street, conditions)
  for cell in cells { bot.use_cone_at(edit app, cell) }
  bot.walk_to(edit app, Cell { ..app.shift.artist.cell, y: curb_row })
  expect app.shift.traffic.cones.map(cone => cone.cell) == cells and app.shift.ticks < 200
  app.shift
}

test "cars from every lane keep passing cones that stay all shift, and none stands for 20 seconds" {
  (street, rows) = each((7, [3, 8][..]), (7, [8, 13][..]), (7, [3, 13][..]), (3, [3][..]))
  var shift = shift_with_cones(u64(street), rows.map(y => Cell { x: 20, y: road.Row(y) }))
  var warden = Warden(shift)

  // Each minute in which a car got past the cones, with the lane that it came from.
  var passed = Set<(Int, Int)>()
  while shift.ticks < 4799 {
    _ = shift.tick()
    warden.see_tick(shift)
    for car in shift.traffic.cars.filter(each_car => each_car.tail == 20) {
      expect not rows.has(3 + 5 * car.lane)
      passed.add((shift.ticks / 1200, car.home else car.lane))
    }
  }

  expect passed.size == 4 * 3
}

test "on Friday, with two lanes closed all shift, no vehicle stands for 20 seconds" {
  cells = [Cell { x: 20, y: 3 }, Cell { x: 20, y: 8 }]
  var shift = shift_with_cones(5, cells, Day.friday.conditions)
  var warden = Warden(shift)
  while shift.phase is :working {
    _ = shift.tick()
    warden.see_tick(shift)
    expect shift.traffic.cars.all(car => car.ticks_stood <= 400)
  }
}

// Unless it `looks_ahead`, the drivers only ever take their usual turns.
fn rush_hour_tick(edit traffic: Traffic, edit arrivals: Arrivals, looks_ahead: Bool = true) {
  if looks_ahead {
    foresight.look_ahead(edit traffic, arrivals, _ => :rush_hour)
  }

  arrivals.tick(edit traffic, :rush_hour)
  traffic.tick()
}

// Runs rush hour for two minutes. Each cone goes down as soon as it can, and every `ticks_per_move`
// the oldest is moved.
fn time_stops(seed: u64, cells: List<Cell>, ticks_per_move: Int) -> Stopwatch {
  var rng = random.new(seed), arrivals = Arrivals.new(random.new(seed +% 1), has_trucks: false)
  var traffic = Traffic.new(), stopwatch = Stopwatch([]), to_place = copy cells
  for tick in 1..=2400 {
    if tick % ticks_per_move == 0 {
      if traffic.cones.first() is some(cone) { _ = traffic.lift_cone(cone.cell) }
      to_place = List.filled_by(3 - traffic.cones.size, _ => cell_in(rng.below(3), edit rng))
    }

    to_place.retain(cell => not try_to_place(edit traffic, cell))
    rush_hour_tick(edit traffic, edit arrivals)
    stopwatch.see_tick(traffic.cars, traffic.cones)
  }

  stopwatch
}

fn try_to_place(edit traffic: Traffic, cell: Cell) -> Bool {
  traffic.place_cone(cell) catch _ { return false }
  true
}

fn cell_in(lane: Int, edit rng: Rng) -> Cell {
  Cell { x: road.Column(rng.below(road.length)), y: road.Row(3 + 5 * lane) }
}

test "wherever the cones are, no car stands for 20 seconds between two moves" (seed: u64) {
  var rng = random.new(seed)
  open = rng.below(3)
  lanes = [open + 1, open + 2, open + 1 + rng.below(2)].first_items(rng.between(2, 3))
  cells = lanes.map(lane => cell_in(lane % 3, edit rng))
  ticks_per_move = if rng.below(2) == 0 { 2400 } else { rng.between(20, 600) }
  expect time_stops(seed, cells, ticks_per_move).longest_calm <= 400
}

test "no car stands for 20 seconds at rush hour, while cones are brought from lane to lane" {
  (cones, ticks_per_move) = (each(1..=3), each(10, 45, 120, 500))
  var rng = random.new(ticks_per_move)
  var arrivals = Arrivals.new(random.new(cones), has_trucks: false)
  var traffic = Traffic.new(), stopwatch = Stopwatch([]), brought = 0
  for tick in 1..=2400 {
    cell = cell_in(rng.below(3), edit rng)
    if traffic.cones.size < cones {
      _ = try_to_place(edit traffic, cell)
    } else if tick > (brought + 1) * ticks_per_move {
      traffic.bring_cone(cell) catch _ {}
      if traffic.cones.last()?.cell == some(cell) { brought += 1 }
    }

    rush_hour_tick(edit traffic, edit arrivals)
    stopwatch.see_tick(traffic.cars, traffic.cones)
  }

  expect brought >= 2000 / ticks_per_move and stopwatch.longest_unexcused <= 400
}

test "a driver who gets one new cone after another in their way can stand a little longer" {
  cells: List<Cell> = [Cell { x: 26, y: 13 }, Cell { x: 1, y: 3 }, Cell { x: 6, y: 3 }]
  expect time_stops(300199, cells, 120).longest_unexcused == 407
}

test "on Thursday, nobody stands for 20 seconds between two cones that are left alone" {
  var app = App.new(4, Day.thursday.conditions)
  while app.shift.ticks < 1300 {
    darts.tick(edit app, [(20, :use_cone, 38, 8), (228, :use_cone, 39, 3), (696, :use_cone, 28, 3)])
    expect not app.shift.traffic.has_stuck_driver()
    expect app.shift.traffic.cars.all(car => min(car.ticks_stood, app.shift.ticks - 696) <= 400)
  }
}

// Nearly all of the longest stops are of this kind. The driver between the fast lane's two cones
// has to cross the middle lane's queue, and so does the one behind them.
fn split_queue(seed: u64, looks_ahead: Bool = true) -> Stopwatch {
  var rng = random.new(seed), arrivals = Arrivals.new(random.new(seed +% 1), has_trucks: false)
  var traffic = Traffic.new(), stopwatch = Stopwatch([])
  (middle, split_at) = (rng.between(20, 39), rng.between(400, 800))
  front = middle - rng.below(4)
  var to_place: List<(Int, Int, Int)> = [
    (200, middle, 8),
    (200, front, 3),
    (split_at, front - rng.between(11, 13), 3),
  ]
  for tick in 0..split_at + 600 {
    to_place.retain(((due, x, y)) => {
      tick < due or not try_to_place(edit traffic, Cell { x: road.Column(x), y: road.Row(y) })
    })

    rush_hour_tick(edit traffic, edit arrivals, looks_ahead)
    stopwatch.see_tick(traffic.cars, traffic.cones)
  }

  stopwatch
}

test "no car stands for 20 seconds after a third cone has split a queue" (seed: u64) {
  expect split_queue(seed).longest_calm <= 400
}

test "drivers take just their usual turns, unless that would make a stop too long" {
  (seed, ticks) = each((u64(10224), 398), (14092, 399), (4990, 401), (2432, 455))
  (usual, actual) = (split_queue(seed, looks_ahead: false), split_queue(seed))
  expect usual.longest_calm == ticks and actual.longest_calm <= 400
  expect (actual.cars == usual.cars) == (ticks <= 400)
}

test "a driver who's stuck doesn't change how the others drive" {
  var usual = Traffic.new(), arrivals = Arrivals.new(random.new(7), has_trucks: false)
  usual.place_cone(Cell { x: 18, y: 3 })
  usual.place_cone(Cell { x: 7, y: 8 })
  var actual = copy usual, same_arrivals = copy arrivals
  for _ in 0..1000 {
    rush_hour_tick(edit usual, edit arrivals, looks_ahead: false)
    rush_hour_tick(edit actual, edit same_arrivals)
    expect actual == usual
  }

  expect actual.has_stuck_driver() and actual.cars.any(car => car.ticks_stood > 800)
}

const c: Action = :use_cone
const b: Action = :bring_cone

// A search for the longest stops found these. Each has a street, on Thursday or Friday, and keys
// after which drivers who only took their usual turns would stand for 407 to 437 ticks.
const hard_games: List<(u64, List<Dart>)> = [
  (4, [(322, c, 17, 3), (726, c, 17, 8), (876, c, 6, 3)]),
  (5, [(308, c, 37, 8), (719, c, 37, 3), (1085, c, 26, 3)]),
  (10, [(239, c, 11, 8), (514, b, 25, 8), (590, c, 25, 3), (1018, c, 15, 3)]),
  (5, [(126, c, 35, 3), (178, c, 35, 8), (232, c, 0, 3), (351, b, 28, 3)]),
  (5, [(139, c, 26, 8), (204, c, 19, 3), (743, c, 7, 3), (815, b, 17, 8), (818, b, 15, 3)]),
  (
    9,
    [
      (334, c, 21, 3),
      (361, c, 22, 8),
      (419, c, 23, 3),
      (1008, b, 3, 3),
      (1017, b, 15, 8),
      (1020, b, 12, 3),
    ],
  ),
]

test "no car stands for 20 seconds in the hardest games that are known" {
  (street, moves) = each(hard_games)
  var app = App.new(street, Day.all[Int(street - 1) % 5].conditions)
  var stopwatch = Stopwatch(app.shift.traffic.cars)
  while app.shift.ticks < moves[moves.size - 1].0 + 700 {
    darts.tick(edit app, moves)
    stopwatch.see_tick(app.shift.traffic.cars, app.shift.traffic.cones)
  }

  expect stopwatch.longest_calm <= 400
}
