import ./shift { Shift }

expect Day.all.map(day => day.goal) == [4, 5, 6, 6, 7]

test "each day brings its own trouble, and no other" {
  day = each(Day.all)
  var shift = Shift.new(u64(Int(day) + 1), day.conditions), has_seen_truck = false
  expect shift.conditions.setting_ticks(:fish) == if day is :tuesday | :friday { 200 } else { 100 }
  while shift.phase is :working {
    expect (shift.flow() is :rush_hour) == (day is :thursday | :friday or shift.ticks >= 3600)
    if shift.traffic.cars.any(car => car.model.is_truck) { has_seen_truck = true }
    _ = shift.tick()
  }

  expect has_seen_truck == (day is :wednesday | :friday)
}
