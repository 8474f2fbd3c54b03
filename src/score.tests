import ./conditions { Conditions }
import ./road { Cell }
import ./samples { let_set }

test "a tile scores once it has set, by its lane, and a whole picture doubles that" {
  (lane, points) = each((road.fast_lane, 30), (road.middle_lane, 20), (road.slow_lane, 10))
  hole = Hole { picture: :fish, lane, corner: Cell { x: 9, y: road.top_row(lane) + 1 } }
  var potholes = Potholes.new([hole])
  cells = potholes.spots.map(spot => spot.cell)
  for cell in cells[..7] { potholes.lay(cell, Conditions {}) }
  expect points_for(hole, potholes) == 0
  let_set(edit potholes, 100)
  potholes.lay(cells[7], Conditions {})
  expect points_for(hole, potholes) == 7 * points
  let_set(edit potholes, 100)
  expect points_for(hole, potholes) == 16 * points
}

test "packing up early earns nothing" {
  var shift = Shift.new(1)
  shift.pack_up()
  _ = shift.tick()
  expect shift.phase is :over and total(shift) == 0
}
