// The view that ends a shift: what it shows, its first second, and the keys that leave it.
import system { FakeDisk }
import ./app { App }
import ./game { Ending, Game }
import ./sight { Sight }

with Fs, Disk, FileInfo, FileControl = FakeDisk.new()

// Presses every letter on every tick of the closing view's first second, and then waits.
fn Game.expect_view_to_stay(edit self, help: Str = "r: this street again") {
  view = @screen()
  expect view.contains(help)
  for _ in 0..20 {
    expect @press("abcdefghijklmnopqrstuvwxyzABCDEFGHIJKLMNOPQRSTUVWXYZ") == view
    @wait(1)
  }

  @wait(60)
  expect @screen() == view and not @session.has_quit()
}

test "the shift ends with a view of what survived, which work keys don't dismiss" {
  var game = Game.new()
  game.walk_to_a_hole()
  _ = game.press(" ")
  game.wait(1)
  _ = game.press("pey")
  expect game.screen().contains("Will the last tiles survive?")
  game.wait(180)
  picture = game.app.shift.potholes.holes[2].picture
  screen = game.press("wasd c\r")
  expect screen.contains(" {picture.name} 1/{picture.pieces().size} ")
  expect screen.contains("Score 10   0 whole pictures   0 tiles ruined   0 dives")
  expect not screen.contains("@")
}

test "the closing view has the surviving tile where it was laid, on a larger terminal too" {
  (size, left, top) = each(((80, 24), 0, 2), ((100, 30), 10, 5))
  var game = Game.opened(size)
  _ = game.press("\r")
  game.walk_to_a_hole()
  laid = game.app.shift.artist.cell
  _ = game.press(" ")
  game.wait(1)
  _ = game.press("pey")
  game.wait(160)
  Sight(game.frame(), left, top).expect_mosaics(game.app.shift.potholes.holes, [laid])
}

test "after a shift, r starts the same street and n the next" {
  var game = Game.new()
  game.wait(1)
  _ = game.press("pey")
  game.wait(21)
  (key, street) = each(("r", u64(1)), ("n", 2))
  expect game.press(key).contains("4:00")
  expect game.app.shift.potholes.holes == App.new(street).shift.potholes.holes
}

test "after the largest street comes street 0" {
  var game = Game.opened(app: App.new(18446744073709551615))
  for street in ["18446744073709551615", "0"] {
    expect game.press(if street == "0" { "n" } else { "\r" }).contains("4:00")
    _ = game.press("pey")
    game.wait(21)
    expect game.screen().lines()[0].trim() == "Street {street}: The potholes win this round."
  }
}

test "however a shift ends, its closing view stays for a second, whichever letters are pressed" {
  var game = Game.new()
  ending = each(Ending.all)
  game.end_shift(ending)
  expect game.app.shift.potholes.are_all_mended() == (ending is :all_mended)
  game.expect_view_to_stay()

  // The next shift's view gets a second of its own.
  expect game.press(each("r", "n")).contains("4:00")
  game.end_shift(:packed_up)
  game.expect_view_to_stay()
  _ = game.press("q")
  expect game.session.has_quit()
}

test "however a day's shift ends, it passes, and its closing view stays for a second" {
  var game = Game.of_week()
  _ = game.press("\r")
  game.mend(4)
  game.end_shift(each(Ending.time_up, :packed_up, :all_mended))
  expect game.screen().contains("This try passed")
  game.expect_view_to_stay("r: this day again")
}

test "a closing view's first second starts again after the terminal has been too small" {
  var game = Game.on_street_7()
  game.end_shift(:packed_up)
  view = game.screen()
  game.wait(8)
  game.session.resize((60, 20))
  _ = game.screen()
  game.wait(40)
  game.session.resize((80, 24))
  _ = game.screen()

  game.wait(16)
  expect game.press("r") == view
  game.wait(14)
  expect game.press("r").contains("4:00") and game.app.street == 7
}
