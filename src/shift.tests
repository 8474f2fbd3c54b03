import ./car { Car, Model }
import ./potholes { Hole }
import ./road { Cell, Column, Row, curb_row }

// A street that's empty at first, with a heart in the slow lane from column 20 to 23.
fn heart_shift() -> Shift {
  Shift {
    potholes: Potholes.new([Hole { picture: :heart, lane: 2, corner: Cell { x: 20, y: 11 } }]),
    traffic: Traffic.new(),
    arrivals: Arrivals.new(random.new(1), has_trucks: false),
  }
}

fn Shift.act_at(edit self, x: Column, y: Row, action: Action) -> Notice? {
  @artist.move_to(Cell { x, y })
  @act(action)
}

fn Shift.run(edit self, ticks: Int) -> List<Notice> {
  var notices = List<Notice>()
  for _ in 0..ticks {
    if @tick() is some(notice) { notices.push(notice) }
  }

  notices
}

// Tiles the whole heart in no time, with a trip to the curb for each tile.
fn Shift.tile_heart(edit self) {
  for spot in copy @potholes.spots {
    expect @act_at(spot.cell.x, spot.cell.y, :lay_tile) is none
    @artist.move_to(Cell { x: 20, y: curb_row })
  }
}

test "the artist walks a cell at a time, and stays on the street" {
  var shift = heart_shift()
  for direction in [Direction.down, :up, :up, :right] { _ = shift.act(:step(direction)) }
  expect shift.artist.cell == Cell { x: 5, y: 14 }
  for _ in 0..30 {
    _ = shift.act(:step(:up))
    _ = shift.act(:step(:left))
  }

  expect shift.artist.cell == Cell { x: 0, y: 0 }
}

test "the artist lays eight tiles, and then has to go back to the curb" {
  var shift = heart_shift()
  for x in 20..24 {
    for y in 11..13 { expect shift.act_at(x, y, :lay_tile) is none }
  }

  expect shift.act_at(20, 13, :lay_tile) == some(:out_of_tiles)
  _ = shift.act_at(20, 14, :step(:down))
  expect shift.artist.tiles == 0
  _ = shift.act(:step(:down))
  expect shift.artist.tiles == 8
}

test "a tile that can't be laid is kept" {
  var shift = heart_shift()
  expect shift.act_at(20, 11, :lay_tile) is none
  expect shift.act(:lay_tile) == some(:cannot_lay(:already_tiled))
  expect shift.act_at(19, 11, :lay_tile) == some(:cannot_lay(:no_hole))
  expect shift.artist.tiles == 7
}

test "one key puts a cone down and picks it up" {
  var shift = heart_shift()
  expect shift.act(:use_cone) == some(:cannot_cone(:not_in_lane))
  expect shift.act_at(18, 12, :use_cone) is none and shift.traffic.cones.size == 1
  expect shift.act(:use_cone) is none and shift.traffic.cones.is_empty()
}

test "a cone saves a picture that the traffic would have spoiled" {
  var shift = heart_shift()
  has_cone = each(true, false)
  if has_cone { _ = shift.act_at(18, 12, :use_cone) }
  _ = shift.run(250)
  shift.tile_heart()
  notices = shift.run(140)
  expect shift.potholes.surviving(:heart) == if has_cone { 14 } else { 8 }
  expect shift.tiles_ruined == if has_cone { 0 } else { 6 }
  expect notices.has(:tile_ruined) == not has_cone
  expect notices.has(:picture_whole) == has_cone
}

test "a car sends the artist diving for the curb, where they're dazed for three seconds" {
  var shift = heart_shift()
  shift.artist.move_to(Cell { x: 10, y: 2 })
  while shift.tick() != some(:near_miss) {}
  expect shift.artist.cell == Cell { x: 10, y: curb_row } and shift.near_misses == 1
  _ = shift.run(59)
  _ = shift.act(:step(:left))
  expect shift.artist.cell.x == 10
  _ = shift.run(1)
  _ = shift.act(:step(:left))
  expect shift.artist.cell.x == 9
}

test "the artist can't walk into the side of a car" {
  var shift = heart_shift()
  shift.artist.move_to(Cell { x: 10, y: 15 })
  while not shift.traffic.covers(Cell { x: 10, y: 14 }) { _ = shift.tick() }
  _ = shift.act(:step(:up))
  expect shift.artist.cell.y == 15 and shift.near_misses == 0
}

test "a shift lasts four minutes, and the last is rush hour" {
  var shift = heart_shift()
  expect shift.seconds_left() == 240
  _ = shift.run(3599)
  expect shift.flow() is :steady
  _ = shift.run(1)
  expect shift.flow() is :rush_hour and shift.seconds_left() == 60
  _ = shift.run(1199)
  expect shift.phase is :working and shift.seconds_left() == 1
  _ = shift.run(1)
  expect shift.phase is :over and shift.seconds_to_spare() == 0
}

test "about half as many cars again come down the street in the last minute" {
  var shift = Shift.new(each(1, 2, 3)), cars_by_minute = [0; 4]
  while shift.phase is :working {
    cars_by_minute[shift.ticks / 1200] += shift.traffic.cars.count(car => car.tail == 40)
    _ = shift.tick()
  }

  usual = cars_by_minute[..3].sum() / 3
  expect usual * 5 / 4 <= cars_by_minute[3] <= usual * 7 / 4
}

// Counts the cars that pass the middle of the street in the first minute.
fn first_minute_of_cars(street: u64, conditions: Conditions) -> Int {
  var shift = Shift.new(street, conditions), count = 0
  for _ in 0..1200 {
    count += shift.traffic.cars.count(car => car.tail == 20 and car.ticks_stood == 0)
    _ = shift.tick()
  }

  count
}

test "a shift that's all rush hour has about half as many cars again in its first minute" {
  street = u64(each(4, 5))
  usual = first_minute_of_cars(street, Conditions {})
  rush = first_minute_of_cars(street, Conditions { is_all_rush_hour: true })
  expect usual * 5 / 4 <= rush <= usual * 7 / 4
}

test "a shift that's all rush hour finds the street already busy" {
  streets = List.filled_by(20, i => u64(i))
  usual = streets.sum(street => Shift.new(street).traffic.cars.size)
  conditions = Conditions { is_all_rush_hour: true }
  expect streets.sum(street => Shift.new(street, conditions).traffic.cars.size) >= usual * 5 / 4
}

test "tiles that are wet at the end take their chances, without the cones" {
  var shift = heart_shift()
  _ = shift.act_at(18, 12, :use_cone)
  _ = shift.run(4799)
  shift.tile_heart()
  _ = shift.run(139)
  expect shift.phase is :packed_up and shift.traffic.cones.is_empty()
  expect shift.potholes.surviving(:heart) == 0
  _ = shift.run(1)

  // The six on the tracks are lost, and one more to a car that swings back into its own lane.
  expect shift.phase is :over and shift.potholes.surviving(:heart) == 7
}

test "there's no more work after packing up" {
  var shift = heart_shift()
  _ = shift.act_at(20, 12, :lay_tile)
  shift.pack_up()
  _ = shift.act(:step(:up))
  expect shift.artist.cell == Cell { x: 20, y: curb_row }
}

test "mending the whole street ends the shift early" {
  var shift = heart_shift()
  _ = shift.act_at(18, 12, :use_cone)
  _ = shift.run(260)
  shift.tile_heart()
  _ = shift.run(1000)
  expect shift.phase is :over and shift.seconds_to_spare() == 220
}

test "packing up doesn't stop new cars from coming" {
  var working = heart_shift()
  _ = working.act_at(20, 12, :lay_tile)
  var packed_up = copy working
  packed_up.pack_up()
  _ = working.run(139)
  _ = packed_up.run(139)
  expect packed_up.phase is :packed_up and not packed_up.traffic.cars.is_empty()
  expect packed_up.traffic.cars == working.traffic.cars
}

// Sums up where every car is on every tick, and how it's driving.
fn traffic_checksum(street: u64) -> Int {
  var shift = Shift.new(street), sum = 0
  while shift.phase is :working {
    _ = shift.tick()
    for car in shift.traffic.cars {
      for part in [car.tail + 32, car.top(), car.pace, if car.is_braking { 1 } else { 0 }] {
        sum = (sum * 131 + part) % 1_000_000_007
      }
    }
  }

  sum
}

// These sums were taken before drivers took turns at cones.
test "with no cone out, a street's traffic is as it has always been" {
  expect [u64(1), 3, 7].map(street => traffic_checksum(street)) == [789083018, 705836813, 288952525]
}

test "in rain the slowest tile, laid on the last tick of work, still gets its whole time" {
  var shift = Shift {
    ..heart_shift(),
    conditions: Conditions { has_rain: true },
    potholes: Potholes.new([Hole { picture: :cat, lane: 2, corner: Cell { x: 20, y: 11 } }]),
  }

  _ = shift.run(4799)
  expect shift.act_at(20, 12, :lay_tile) is none
  _ = shift.run(319)
  expect shift.phase is :packed_up and shift.potholes.surviving(:cat) == 0
  _ = shift.run(1)
  expect shift.phase is :over and shift.potholes.surviving(:cat) == 1
}

table truck_for(model: Model) -> Model {
  :taxi => :short_truck
  :van  => :long_truck
  else  => model
}

test "trucks replace every taxi and van, and drive just as they would, tick for tick" {
  var usual = Shift.new(3), with_trucks = Shift.new(3, Conditions { has_trucks: true })
  var seen = Set<Model>()
  if each(false, true) {
    for y in [3, 8] {
      expect usual.act_at(39, y, :use_cone) == with_trucks.act_at(39, y, :use_cone)
    }

    expect not usual.traffic.cones.is_empty()
  }

  while usual.phase is :working {
    cars = usual.traffic.cars
    expect with_trucks.traffic.cars == cars.map(car => Car { ..car, model: truck_for(car.model) })
    seen.extend(cars.map(car => car.model))
    _ = usual.tick()
    _ = with_trucks.tick()
  }

  expect seen == Set.of([Model.compact, :sedan, :taxi, :van])
}
