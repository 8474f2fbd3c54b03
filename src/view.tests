// Starting, working and pausing, the terminal's size, and what holds of the keys on every screen.
import system { FakeDisk }
import ./game { Game }
import ./road { Cell }
import ./sight { Sight }
import ./stages { Stage }

with Fs, Disk, FileInfo, FileControl = FakeDisk.new()

test "the game opens on its instructions, and the clock waits" {
  var game = Game.opened()
  game.wait(5)
  expect game.screen().contains("enter: start work on street 1") and game.app.shift.ticks == 0
}

test "Enter and p start the shift, and space does nothing" {
  var game = Game.opened()
  opening = game.screen()
  expect game.press(" ") == opening
  expect game.press(each("\r", "p")).contains("4:00")
}

test "the clock counts down" {
  var game = Game.new()
  expect game.screen().contains("4:00")
  game.wait(20)
  expect game.screen().contains("3:59")
}

test "the arrows and wasd both move the artist" {
  var game = Game.new()
  _ = game.press(each("ddaw", "\x1b[C\x1b[C\x1b[D\x1b[A"))
  expect game.app.shift.artist.cell == Cell { x: 5, y: 15 }
  _ = game.press(each("s", "\x1b[B"))
  expect game.app.shift.artist.cell == Cell { x: 5, y: 16 }
}

test "a tile's ticks are stated before it's laid, and counted down after" {
  var game = Game.new()
  game.walk_to_a_hole()
  ticks = game.app.shift.potholes.holes[2].picture.setting_ticks
  expect game.screen().contains("a tile here sets in {ticks} undisturbed ticks")
  expect game.press(" ").contains("Tiles ■■■■■■■·")
  game.wait(3)
  expect game.screen().contains("this tile sets in {ticks - 3} ticks")
}

test "a tile is called permanent after its stated ticks, and no sooner" {
  var game = Game.new()
  game.walk_to_a_hole()
  _ = game.press(" c")
  picture = game.app.shift.potholes.holes[2].picture
  game.wait(picture.setting_ticks - 1)
  expect game.screen().contains("(0 of {picture.pieces().size} set): this tile sets in 1 tick.")
  game.wait(1)
  expect game.screen().contains("(1 of {picture.pieces().size} set): this tile is permanent")
}

test "c puts down a cone" {
  var game = Game.new()
  game.walk_to_a_hole()
  screen = game.press("cs")
  expect screen.contains("Cones ▲▲·") and screen.contains("▟▙")
}

test "the terminal shows the street as it is after the latest tick" {
  var game = Game.new()
  game.walk_to_a_hole()
  _ = game.press(" cs")
  for _ in 0..6 {
    game.wait(7)
    Sight(game.frame(), top: 2).expect_street(game.app.shift)
  }
}

test "a refusal is explained for two seconds" {
  var game = Game.new()
  _ = game.press(" ")
  game.wait(40)
  expect game.screen().contains("Stand in a pothole")
  game.wait(1)
  expect not game.screen().contains("Stand in a pothole")
}

test "nothing moves during a pause" {
  var game = Game.new()
  game.wait(2)
  expect game.press(each("p", "q")).contains("Paused") and not game.session.has_quit()
  _ = game.press("w")
  game.wait(5)
  expect game.app.shift.ticks == 2 and game.app.shift.artist.cell.y == road.curb_row
  _ = game.press(each("\r", "p"))
  game.wait(5)
  expect game.app.shift.ticks == 7
}

test "Escape pauses too" {
  var game = Game.new()
  game.wait(2)
  game.session.send_event(:key(:escape, :plain))
  expect game.screen().contains("Paused")
}

test "space neither ends a pause nor lays a tile during one" {
  var game = Game.new()
  game.walk_to_a_hole()
  game.wait(1)
  _ = game.press("p")
  for _ in 0..5 { expect game.press(" ").contains("Paused") }
  expect game.press("\r").contains("Tiles ■■■■■■■■")
  expect not game.app.shift.potholes.has_wet_tiles()
}

test "a pause doesn't use up a message's two seconds" {
  var game = Game.on_street_7()
  _ = game.press(" ")
  game.wait(20)
  _ = game.press("p")
  game.wait(100)
  _ = game.press("\r")
  game.wait(10)
  expect game.line() == "Stand in a pothole to lay a tile."
  game.wait(20)
  expect game.line() == "Wheels run on the dark tracks. A cone keeps cars off the dots behind it."
}

test "the game waits while the terminal is too small" {
  var game = Game.new()
  game.session.resize(each((79, 24), (80, 23)))
  _ = game.screen()
  game.wait(5)
  expect game.screen().contains("at least 80 by 24") and game.app.shift.ticks == 0
  game.session.resize((100, 30))
  _ = game.screen()
  game.wait(5)
  expect game.app.shift.ticks == 5
}

test "a screen of any size can be drawn, and q quits it" (columns: u8, rows: u8) {
  var game = Game.opened((Int(columns), Int(rows)))
  _ = game.press("q")
  expect game.session.has_quit()
}

test "a shift can be played and ended with Caps Lock on" {
  var game = Game.new()
  game.wait(1)
  _ = game.press("DDD")
  expect game.app.shift.artist.cell == Cell { x: 7, y: 16 }
  expect game.press("P").contains("Paused")
  _ = game.press("EY")
  game.wait(40)
  expect game.press("N").contains("4:00") and game.app.street == 2
}

test "every letter does the same in either case, on every screen" {
  game = Game.at(each(Stage.all), is_week: each(false, true))
  for letter in "abcdefghijklmnopqrstuvwxyz".chars {
    var lower = copy game, upper = copy game
    expect upper.press("{letter.upper_ascii()}") == lower.press("{letter}")
    expect upper.session.has_quit() == lower.session.has_quit()
  }
}

test "no keys can break the game" (choices: List<(u8, Bool)>) {
  var game = Game.new()
  for (choice, is_slow) in choices.first_items(30) {
    events = game.session.active_events()
    game.session.send_event(events[choice % events.size])
    game.wait(if is_slow { 3 } else { 1 })
    expect not game.app.shift.traffic.covers(game.app.shift.artist.cell)
  }
}
