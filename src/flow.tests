// Whether the traffic keeps moving around the player's cones. A Warden times every car.
import random { Rng }
import ./app { App }
import ./arrivals { Arrivals }
import ./conditions { Conditions }
import ./darts
import ./day { Day }
import ./play
import ./road { Cell, curb_row }
import ./shift { Shift }
import ./stopwatch { Stopwatch }
import ./traffic { Traffic }
import ./traffic_warden { Warden }

// A shift whose artist has put down these cones and gone back to the curb.
fn shift_with_cones(street: u64, cells: [Cell], conditions: Conditions = Conditions {}) -> Shift {
  var shift = Shift.new(street, conditions)
  for cell in cells {
    while not shift.traffic.cones.any(cone => cone.cell == cell) {
      if play.go_and(shift, cell, :use_cone) is some(action) { _ = shift.act(action) }
      _ = shift.tick()
    }
  }

  while shift.artist.cell.y != curb_row {
    _ = shift.act(:step(:down))
    _ = shift.tick()
  }

  expect shift.ticks < 200
  shift
}

test "cars from every lane keep passing cones that stay all shift, and none stands for 20 seconds" {
  (street, rows) = each((7, [3, 8][..]), (7, [8, 13][..]), (7, [3, 13][..]), (3, [3][..]))
  var shift = shift_with_cones(u64(street), rows.map(y => Cell { x: 20, y: road.Row(y) }))
  var warden = Warden(shift)

  // Each minute in which a car got past the cones, with the lane that it came from.
  var passed = Set<(Int, Int)>()
  while shift.ticks < 4799 {
    _ = shift.tick()
    warden.see_tick(shift)
    for car in shift.traffic.cars.filter(each_car => each_car.tail == 20) {
      expect not rows.has(3 + 5 * car.lane)
      passed.add((shift.ticks / 1200, car.home else car.lane))
    }
  }

  expect passed.size == 4 * 3
}

test "on Friday, with two lanes closed all shift, no vehicle stands for 20 seconds" {
  cells = [Cell { x: 20, y: 3 }, Cell { x: 20, y: 8 }]
  var shift = shift_with_cones(5, cells, Day.friday.conditions())
  var warden = Warden(shift)
  while shift.phase is :working {
    _ = shift.tick()
    warden.see_tick(shift)
    expect shift.traffic.cars.all(car => car.ticks_stood <= 400)
  }
}

// Runs rush hour for two minutes. Each cone goes down as soon as it can, and every `ticks_per_move`
// the oldest is moved. Returns the longest that a car stood still with a way around.
fn longest_stop(seed: u64, cells: List<Cell>, ticks_per_move: Int) -> Int {
  var rng = random.new(seed), arrivals = Arrivals.new(random.new(seed +% 1))
  var traffic = Traffic.new(), stopwatch = Stopwatch([]), to_place = copy cells
  for tick in 1..=2400 {
    if tick % ticks_per_move == 0 {
      if traffic.cones.first() is some(cone) { _ = traffic.lift_cone(cone.cell) }
      to_place = List.filled_by(3 - traffic.cones.size, _ => cell_in(rng.below(3), edit rng))
    }

    to_place.retain(cell => not try_to_place(edit traffic, cell))
    arrivals.tick(edit traffic, :rush_hour)
    traffic.tick()
    stopwatch.see_tick(traffic.cars, traffic.cones)
  }

  stopwatch.longest
}

fn try_to_place(edit traffic: Traffic, cell: Cell) -> Bool {
  traffic.place_cone(cell) catch _ { return false }
  true
}

fn cell_in(lane: Int, edit rng: Rng) -> Cell {
  Cell { x: road.Column(rng.below(road.length)), y: road.Row(3 + 5 * lane) }
}

test "wherever the cones are, and if they're moved, no car stands for 20 seconds" (seed: u64) {
  var rng = random.new(seed)
  open = rng.below(3)
  lanes = [open + 1, open + 2, open + 1 + rng.below(2)].first_items(rng.between(2, 3))
  cells = lanes.map(lane => cell_in(lane % 3, edit rng))
  ticks_per_move = if rng.below(2) == 0 { 2400 } else { rng.between(20, 600) }
  expect longest_stop(seed, cells, ticks_per_move) <= 400
}

test "no car stands for 20 seconds at rush hour, while cones are brought from lane to lane" {
  (cones, ticks_per_move) = (each(1..=3), each(10, 45, 120, 500))
  var rng = random.new(ticks_per_move), arrivals = Arrivals.new(random.new(cones))
  var traffic = Traffic.new(), stopwatch = Stopwatch([]), brought = 0
  for tick in 1..=2400 {
    cell = cell_in(rng.below(3), edit rng)
    if traffic.cones.size < cones {
      _ = try_to_place(edit traffic, cell)
    } else if tick > (brought + 1) * ticks_per_move {
      traffic.bring_cone(cell) catch _ {}
      if traffic.cones.last()?.cell == some(cell) { brought += 1 }
    }

    arrivals.tick(edit traffic, :rush_hour)
    traffic.tick()
    stopwatch.see_tick(traffic.cars, traffic.cones)
  }

  expect brought >= 2000 / ticks_per_move and stopwatch.longest <= 400
}

// This is the exception to rule 8 in NOTES.md. A very few other seeds of the test above do the
// same.
test "a driver who gets one new cone after another in their way can stand a little longer" {
  cells: List<Cell> = [Cell { x: 26, y: 13 }, Cell { x: 1, y: 3 }, Cell { x: 6, y: 3 }]
  expect longest_stop(300199, cells, 120) == 407
}

test "on Thursday, nobody stands for 20 seconds between two cones that are left alone" {
  var app = App.new(4, Day.thursday.conditions())
  while app.shift.ticks < 1300 {
    darts.tick(edit app, [(20, :use_cone, 38, 8), (228, :use_cone, 39, 3), (696, :use_cone, 28, 3)])
    expect not app.shift.traffic.has_stuck_driver()
    expect app.shift.traffic.cars.all(car => min(car.ticks_stood, app.shift.ticks - 696) <= 400)
  }
}
