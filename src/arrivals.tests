import ./road { Cell }

// Counts the cars that leave the street in 2,000 ticks.
fn cars_through(seed: u64, flow: Flow, cones: [Cell]) -> Int {
  var arrivals = Arrivals.new(random.new(seed), has_trucks: false)
  var traffic = Traffic.new()
  var count = 0
  for cell in cones {
    traffic.place_cone(cell) catch _ {}
  }

  for _ in 0..2000 {
    arrivals.tick(edit traffic, flow)
    traffic.tick()
    count += traffic.cars.count(car => car.tail == road.length)
  }

  count
}

test "rush hour brings more cars" {
  seed = u64(each(1..=5))
  expect 50 <= cars_through(seed, :steady, []) <= 70
  expect 80 <= cars_through(seed, :rush_hour, []) <= 100
}

test "no cones can bring the street to a standstill" (seed: u64, flow: Flow, cones: [Cell; 3]) {
  expect cars_through(seed, flow, cones) >= 15
}
