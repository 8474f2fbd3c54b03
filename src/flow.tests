// Whether the traffic keeps moving around the player's cones.
import ./play
import ./road { Cell, curb_row }
import ./shift { Shift }
import ./stopwatch { Stopwatch }
import ./traffic_warden { Warden }

// A shift whose artist has put down these cones and gone back to the curb.
fn shift_with_cones(street: u64, cells: [Cell]) -> Shift {
  var shift = Shift.new(street)
  for cell in cells {
    while not shift.traffic.cones.any(cone => cone.cell == cell) {
      if play.go_and(shift, cell, :use_cone) is some(action) { _ = shift.act(action) }
      _ = shift.tick()
    }
  }

  while shift.artist.cell.y != curb_row {
    _ = shift.act(:step(:down))
    _ = shift.tick()
  }

  expect shift.ticks < 200
  shift
}

test "cars from every lane keep passing cones that stay all shift, and none stands for 20 seconds" {
  (street, rows) = each((7, [3, 8][..]), (7, [8, 13][..]), (7, [3, 13][..]), (3, [3][..]))
  var shift = shift_with_cones(u64(street), rows.map(y => Cell { x: 20, y: road.Row(y) }))
  var warden = Warden(shift), stopwatch = Stopwatch(shift.traffic.cars)

  // Each minute in which a car got past the cones, with the lane that it came from.
  var passed = Set<(Int, Int)>()
  while shift.ticks < 4799 {
    _ = shift.tick()
    warden.see_tick(shift)
    stopwatch.see_tick(shift.traffic.cars, shift.traffic.cones)
    for car in shift.traffic.cars.filter(each_car => each_car.tail == 20) {
      expect not rows.has(3 + 5 * car.lane)
      passed.add((shift.ticks / 1200, car.home else car.lane))
    }
  }

  expect stopwatch.longest <= 400
  expect passed.size == 4 * 3
}
