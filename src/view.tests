// A Session runs the view with no terminal.
import system { FakeDisk }
import ./day { Day }
import ./game { Ending, Game, Screen }
import ./road { Cell }
import ./samples { week_with }
import ./sight { Sight }

with Fs, Disk, FileInfo, FileControl = FakeDisk.new()

test "the arrows and wasd both move the artist" {
  var game = Game.new()
  _ = game.press(each("ddaw", "\x1b[C\x1b[C\x1b[D\x1b[A"))
  expect game.app.shift.artist.cell == Cell { x: 5, y: 15 }
  _ = game.press(each("s", "\x1b[B"))
  expect game.app.shift.artist.cell == Cell { x: 5, y: 16 }
}

test "a tile's ticks are stated before it's laid, and counted down after" {
  var game = Game.new()
  game.walk_to_a_hole()
  ticks = game.app.shift.potholes.holes[2].picture.setting_ticks
  expect game.screen().contains("a tile here sets in {ticks} undisturbed ticks")
  expect game.press(" ").contains("Tiles ■■■■■■■·")
  game.wait(3)
  expect game.screen().contains("this tile sets in {ticks - 3} ticks")
}

test "a tile is called permanent after its stated ticks, and no sooner" {
  var game = Game.new()
  game.walk_to_a_hole()
  _ = game.press(" c")
  picture = game.app.shift.potholes.holes[2].picture
  game.wait(picture.setting_ticks - 1)
  expect game.screen().contains("(0 of {picture.pieces().size} set): this tile sets in 1 tick.")
  game.wait(1)
  expect game.screen().contains("(1 of {picture.pieces().size} set): this tile is permanent")
}

test "c puts down a cone" {
  var game = Game.new()
  game.walk_to_a_hole()
  screen = game.press("cs")
  expect screen.contains("Cones ▲▲·") and screen.contains("▟▙")
}

test "the terminal shows the street as it is after the latest tick" {
  var game = Game.new()
  game.walk_to_a_hole()
  _ = game.press(" cs")
  for _ in 0..6 {
    game.wait(7)
    Sight(game.frame(), top: 2).expect_street(game.app.shift)
  }
}

test "a refusal is explained for two seconds" {
  var game = Game.new()
  _ = game.press(" ")
  game.wait(40)
  expect game.screen().contains("Stand in a pothole")
  game.wait(1)
  expect not game.screen().contains("Stand in a pothole")
}

test "the game waits while the terminal is too small" {
  var game = Game.new()
  game.session.resize(each((79, 24), (80, 23)))
  _ = game.screen()
  game.wait(5)
  expect game.screen().contains("at least 80 by 24") and game.app.shift.ticks == 0
  game.session.resize((100, 30))
  _ = game.screen()
  game.wait(5)
  expect game.app.shift.ticks == 5
}

test "a screen of any size can be drawn, and q quits it" (columns: u8, rows: u8) {
  var game = Game.opened((Int(columns), Int(rows)))
  _ = game.press("q")
  expect game.session.has_quit()
}

test "the clock counts down" {
  var game = Game.new()
  expect game.screen().contains("4:00")
  game.wait(20)
  expect game.screen().contains("3:59")
}

test "the shift ends with a view of what survived, which work keys don't dismiss" {
  var game = Game.new()
  game.walk_to_a_hole()
  _ = game.press(" ")
  game.wait(1)
  _ = game.press("pey")
  expect game.screen().contains("Will the last tiles survive?")
  game.wait(180)
  picture = game.app.shift.potholes.holes[2].picture
  screen = game.press("wasd c\r")
  expect screen.contains(" {picture.name} 1/{picture.pieces().size} ")
  expect screen.contains("Score 10   0 whole pictures   0 tiles ruined   0 dives")
  expect not screen.contains("@")
}

test "the closing view has the surviving tile where it was laid, on a larger terminal too" {
  (size, left, top) = each(((80, 24), 0, 2), ((100, 30), 10, 5))
  var game = Game.opened(size)
  _ = game.press("\r")
  game.walk_to_a_hole()
  laid = game.app.shift.artist.cell
  _ = game.press(" ")
  game.wait(1)
  _ = game.press("pey")
  game.wait(160)
  Sight(game.frame(), left, top).expect_mosaics(game.app.shift.potholes.holes, [laid])
}

test "after a shift, r starts the same street and n the next" {
  var game = Game.new()
  game.wait(1)
  _ = game.press("pey")
  game.wait(21)
  (key, street) = each(("r", u64(1)), ("n", 2))
  expect game.press(key).contains("4:00")
  expect game.app.shift.potholes.holes == App.new(street).shift.potholes.holes
}

// Presses every letter on every tick of the closing view's first second, and then waits.
fn Game.expect_view_to_stay(edit self, help: Str = "r: this street again") {
  view = @screen()
  expect view.contains(help)
  for _ in 0..20 {
    expect @press("abcdefghijklmnopqrstuvwxyzABCDEFGHIJKLMNOPQRSTUVWXYZ") == view
    @wait(1)
  }

  @wait(60)
  expect @screen() == view and not @session.has_quit()
}

test "however a shift ends, its closing view stays for a second, whichever letters are pressed" {
  var game = Game.new()
  ending = each(Ending.all)
  game.end_shift(ending)
  expect game.app.shift.potholes.are_all_mended() == (ending is :all_mended)
  game.expect_view_to_stay()

  // The next shift's view gets a second of its own.
  expect game.press(each("r", "n")).contains("4:00")
  game.end_shift(:packed_up)
  game.expect_view_to_stay()
  _ = game.press("q")
  expect game.session.has_quit()
}

test "the game opens on its instructions, and the clock waits" {
  var game = Game.opened()
  game.wait(5)
  expect game.screen().contains("enter: start work on street 1") and game.app.shift.ticks == 0
}

test "nothing moves during a pause" {
  var game = Game.new()
  game.wait(2)
  expect game.press(each("p", "q")).contains("Paused") and not game.session.has_quit()
  _ = game.press("w")
  game.wait(5)
  expect game.app.shift.ticks == 2 and game.app.shift.artist.cell.y == road.curb_row
  _ = game.press(each("\r", "p"))
  game.wait(5)
  expect game.app.shift.ticks == 7
}

test "space neither ends a pause nor lays a tile during one" {
  var game = Game.new()
  game.walk_to_a_hole()
  game.wait(1)
  _ = game.press("p")
  for _ in 0..5 { expect game.press(" ").contains("Paused") }
  expect game.press("\r").contains("Tiles ■■■■■■■■")
  expect not game.app.shift.potholes.has_wet_tiles()
}

test "Enter and p start the shift, and space does nothing" {
  var game = Game.opened()
  opening = game.screen()
  expect game.press(" ") == opening
  expect game.press(each("\r", "p")).contains("4:00")
}

test "Escape pauses too" {
  var game = Game.new()
  game.wait(2)
  game.session.send_event(:key(:escape, :plain))
  expect game.screen().contains("Paused")
}

test "a shift can be played and ended with Caps Lock on" {
  var game = Game.new()
  game.wait(1)
  _ = game.press("DDD")
  expect game.app.shift.artist.cell == Cell { x: 7, y: 16 }
  expect game.press("P").contains("Paused")
  _ = game.press("EY")
  game.wait(40)
  expect game.press("N").contains("4:00") and game.app.street == 2
}

test "every letter does the same in either case, on every screen" {
  screen = each(Screen.all)
  var lower = Game.showing(screen), upper = Game.showing(screen)
  letter = "{each("abcdefghijklmnopqrstuvwxyz".char_list())}"
  expect upper.press(letter.upper_ascii()) == lower.press(letter)
  expect upper.session.has_quit() == lower.session.has_quit()
}

test "no keys can break the game" (choices: List<(u8, Bool)>) {
  var game = Game.new()
  for (choice, is_slow) in choices.first_items(30) {
    events = game.session.active_events()
    game.session.send_event(events[choice % events.size])
    game.wait(if is_slow { 3 } else { 1 })
    expect not game.app.shift.traffic.covers(game.app.shift.artist.cell)
  }
}

test "each day opens paused, on its goal and what it brings" {
  (passed, goal, brings) = each(
    (0, "Monday of week 1. Goal: 4 whole pictures.", "Nothing new"),
    (1, "Tuesday of week 1. Goal: 5 whole pictures.", "Rain: every tile takes twice as long"),
    (2, "Wednesday of week 1. Goal: 6 whole pictures.", "Trucks: their rear wheels"),
    (3, "Thursday of week 1. Goal: 6 whole pictures.", "Rush hour from the first second."),
    (4, "Friday of week 1. Goal: 7 whole pictures.", "Rain, trucks, and rush hour"),
  )

  var game = Game.of_week(week_with(List.filled(passed, 100)))
  game.wait(5)
  screen = game.screen()
  expect screen.contains(goal) and screen.contains(brings) and game.app.shift.ticks == 0
  expect screen.contains("enter: start work on street {passed + 1} ")
  expect game.press("\r").contains("Rush hour  4:00") == (passed >= 3)
}

test "Monday is street 1 as it has always been" {
  var monday = Game.of_week(), single = Game.new()
  _ = monday.press("\r")
  for _ in 0..100 {
    expect monday.screen().lines()[2..] == single.screen().lines()[2..]
    monday.wait(1)
    single.wait(1)
  }

  expect monday.app.shift.traffic.cars == single.app.shift.traffic.cars
  expect single.screen().lines()[1].is_blank()
}

test "at work I see the day, and my whole pictures against the goal" {
  var game = Game.of_week(week_with([100]))
  expect game.press("\r").contains("Tuesday: 0 of 5 whole pictures")
  game.mend(2)
  expect game.screen().contains("Tuesday: 2 of 5 whole pictures")
}

test "short of the goal, n is neither offered nor works, and r plays the day again at once" {
  var game = Game.of_week()
  _ = game.press("\r")
  view = game.end_with(each(0, 3))
  expect view.contains("This try hasn't passed") and view.contains("r: this day again   q: quit")
  game.wait(20)
  expect game.press("n") == view
  screen = game.press("r")
  expect screen.contains("Monday: 0 of 4") and screen.contains("4:00") and game.app.street == 1
}

test "r keeps the day's rain, trucks and rush hour" {
  var game = Game.of_week(week_with([100; 4]))
  start = game.press("\r")
  _ = game.end_with(0)
  expect game.press("r") == start and game.app.shift.conditions == Day.friday.conditions()
}

test "once a try has passed, n opens the next day, even after a worse one" {
  var game = Game.of_week()
  _ = game.press("\r")
  view = game.end_with(4)
  expect view.contains("This try passed") and view.contains("n: Tuesday")
  if each(false, true) {
    _ = game.press("r")
    worse = game.end_with(0)
    expect worse.contains("This try hasn't passed") and worse.contains("n: Tuesday")
  }

  expect game.press("n").contains("Tuesday of week 1. Goal: 5") and game.app.street == 2
}

test "however a day's shift ends, it passes, and its closing view stays for a second" {
  var game = Game.of_week()
  _ = game.press("\r")
  game.mend(4)
  game.end_shift(each(Ending.time_up, :packed_up, :all_mended))
  expect game.screen().contains("This try passed")
  game.expect_view_to_stay("r: this day again")
}

test "a try passes by a picture that becomes whole only after packing up" {
  var game = Game.of_week()
  _ = game.press("\r")
  var rehearsal = Game.of_week()
  rehearsal.mend(4)
  game.mend(4, until: rehearsal.app.shift.ticks - 5)
  expect game.press("pey").contains("Monday: 3 of 4")
  game.wait(5)
  expect game.screen().contains("This try passed") and game.screen().contains("n: Tuesday")
}

test "after the largest street comes street 0" {
  var game = Game.opened(app: App.new(18446744073709551615))
  for street in ["18446744073709551615", "0"] {
    expect game.press(if street == "0" { "n" } else { "\r" }).contains("4:00")
    _ = game.press("pey")
    game.wait(21)
    expect game.screen().lines()[0].trim() == "Street {street}: The potholes win this round."
  }
}

test "a pause doesn't use up a message's two seconds" {
  var game = Game.on_street_7()
  _ = game.press(" ")
  game.wait(20)
  _ = game.press("p")
  game.wait(100)
  _ = game.press("\r")
  game.wait(10)
  expect game.line() == "Stand in a pothole to lay a tile."
  game.wait(20)
  expect game.line() == "Wheels run on the dark tracks. A cone keeps cars off the dots behind it."
}

test "a closing view's first second starts again after the terminal has been too small" {
  var game = Game.on_street_7()
  game.end_shift(:packed_up)
  view = game.screen()
  game.wait(8)
  game.session.resize((60, 20))
  _ = game.screen()
  game.wait(40)
  game.session.resize((80, 24))
  _ = game.screen()

  game.wait(16)
  expect game.press("r") == view
  game.wait(14)
  expect game.press("r").contains("4:00") and game.app.street == 7
}
