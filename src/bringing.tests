// The b key, which brings the oldest cone. traffic.tests has the same rules without the keys.
import system { FakeDisk }
import ./day { Day }
import ./game { Game }
import ./road { Cell, Column, Row }
import ./samples { week_with }
import ./sight { Sight }

with Fs, Disk, FileInfo, FileControl = FakeDisk.new()

fn Game.cones(self) -> List<(Int, Int)> {
  @app.shift.traffic.cones.map(cone => (Int(cone.cell.x), Int(cone.cell.y)))
}

fn Game.with_two_cones() -> Game {
  var game = Game.on_street_7()
  game.press_at(10, 13, "c")
  game.press_at(20, 13, "c")
  expect game.cones() == [(10, 13), (20, 13)]
  game
}

test "b brings a cone and its dots from afar, and the traffic follows" {
  var game = Game.on_street_7()
  game.press_at(10, 13, "c")
  game.press_at(25, 8, "b")
  expect game.cones() == [(25, 8)] and game.screen().contains("Cones ▲▲·")
  game.press_at(25, 16, "")
  sight = Sight(game.frame(), top: 2)
  sight.expect_street(game.app.shift)
  expect sight.text_at(Cell { x: 25, y: 8 }) == "▟▙"

  var has_gone_around = false, has_driven_over = false
  for _ in 0..600 {
    game.app.tick()
    traffic = game.app.shift.traffic
    expect not traffic.covers(Cell { x: 25, y: 8 })
    if traffic.cars.any(car => car.home == some(1) and car.tail == 25) { has_gone_around = true }
    if traffic.covers(Cell { x: 10, y: 13 }) { has_driven_over = true }
  }

  expect has_gone_around and has_driven_over
}

test "b takes the cones in turn, oldest first, with none in hand and in either case" {
  var game = Game.on_street_7()
  for x in [10, 20, 30] { game.press_at(Column(x), 13, "c") }
  game.press_at(10, 8, "b")
  expect game.cones() == [(20, 13), (30, 13), (10, 8)]
  game.press_at(20, 8, "b")
  expect game.cones() == [(30, 13), (10, 8), (20, 8)]
  game.press_at(30, 8, "B")
  expect game.cones() == [(10, 8), (20, 8), (30, 8)] and game.screen().contains("Cones ···")
}

test "a cone that's lifted and put down again is no longer the oldest" {
  var game = Game.with_two_cones()
  game.press_at(10, 13, "cc")
  game.press_at(30, 13, "b")
  expect game.cones() == [(10, 13), (30, 13)]
}

test "a cone that's brought counts as put down last, so c lifts the other first" {
  var game = Game.with_two_cones()
  game.press_at(22, 13, "b")
  expect game.cones() == [(20, 13), (22, 13)]
  game.press_at(21, 13, "c")
  expect game.cones() == [(22, 13)]
}

test "b says so if no cone is out, wherever I stand" {
  var game = Game.on_street_7()
  (x, y) = each((4, 16), (10, 13))
  game.press_at(Column(x), Row(y), "b")
  expect game.line() == "No cone is out. Press c to put one down." and game.cones().is_empty()
}

test "a cone that can't be brought stays the oldest, and the line says why" {
  var game = Game.with_two_cones()
  for (x, y, why) in [
    (20, 13, "There's a cone here already."),
    (25, 10, "A cone has to go inside a lane."),
    (21, 12, "There's a cone here already."),
    (25, 16, "A cone has to go inside a lane."),
  ] {
    game.press_at(Column(x), Row(y), "b")
    expect game.line() == why and game.cones() == [(10, 13), (20, 13)]
  }

  game.press_at(25, 13, "b")
  expect game.cones() == [(20, 13), (25, 13)]
}

test "b can't close the last open lane" {
  var game = Game.with_two_cones()
  game.press_at(30, 8, "c")
  game.press_at(35, 3, "b")
  expect game.line() == "The road stays open! One lane has to be free of cones."
  expect game.cones() == [(10, 13), (20, 13), (30, 8)]
}

test "on any day, bringing a cone onto a wet tile neither harms, hurries nor costs it" {
  day = each(Day.all)
  var game = Game.of_week(week_with(List.filled(Int(day), 100)))
  _ = game.press("\r")
  hole = game.app.shift.potholes.holes[2]
  cell = Cell { x: Column(hole.corner.x + 1), y: Row(hole.corner.y + 1) }
  game.press_at(Column(hole.corner.x - 1), 13, "c")
  game.press_at(cell.x, cell.y, " ")
  game.wait(10)
  left = hole.picture.setting_ticks * (if day is :tuesday | :friday { 2 } else { 1 }) - 10
  before = copy game.app.shift
  expect game.press("b").contains("this tile sets in {left} ticks")
  expect game.cones() == [(Int(cell.x), Int(cell.y))]
  expect game.app.shift.artist == before.artist and game.app.shift.potholes == before.potholes
  expect game.app.shift.traffic.cars == before.traffic.cars

  for _ in 0..left - 1 { game.app.tick() }
  expect game.line().ends_with("this tile sets in 1 tick.")
  game.wait(1)
  expect game.line().ends_with("this tile is permanent.")
}

test "b does nothing during a pause, or while I'm dazed" {
  var game = Game.on_street_7()
  game.press_at(10, 13, "c")
  game.press_at(30, 13, "")
  expect game.press("pb").contains("Paused")
  _ = game.press("\r")
  game.wait(1)
  expect game.cones() == [(10, 13)]

  game.press_at(30, 3, "")
  while not game.app.shift.artist.is_dazed() { game.wait(1) }
  screen = game.screen()
  expect game.press("b") == screen and game.line().starts_with("HONK!")
  expect game.cones() == [(10, 13)]
}

test "b does nothing once I've packed up" {
  var game = Game.new()
  game.walk_to_a_hole()
  game.wait(1)
  screen = game.press(" cpey")
  expect screen.contains("The cones are packed") and game.press("b") == screen
}
