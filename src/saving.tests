// When the game saves, and what it says if it can't. save_file.tests has the file itself, and
// main.tests and restart.tests have quitting and being killed.
import system { FakeDisk }
import ./app { App }
import ./game { Ending, Game }
import ./outcome { Outcome }
import ./samples { job_with_unsaved_day, week_with }
import ./save_file
import ./score

with Fs, Disk, FileInfo, FileControl = FakeDisk.new()

test "a try that passes is saved on the tick when its closing view appears" {
  var game = Game.of_week()
  _ = game.press("\r")
  _ = game.end_with(3)
  expect Fs.files.is_empty()
  _ = game.press("r")
  game.mend(4)
  game.end_shift(each(Ending.packed_up, :time_up, :all_mended))
  expect save_file.load("save").kept.map(kept => kept.score) == [score.total(game.app.shift)]
  expect not game.screen().contains("Not saved.")
}

test "a later try changes the save only if it passes with a higher score" {
  (first_score, pictures, is_replaced) =
    each((10, 0, false), (10, 3, false), (9000, 4, false), (10, 4, true))
  week = week_with([first_score])
  save_file.store("save", week)
  var game = Game.opened(app: App.for_job(job_with_unsaved_day([first_score])))
  _ = game.press("\r")
  _ = game.end_with(pictures)
  expect pictures == 0 or 10 < score.total(game.app.shift) < 9000
  expect save_file.load("save").kept
    == if is_replaced { [Outcome.of(game.app.shift)] } else { week.kept }
}

test "play goes on when the save can't be written, and the next closing view tries again" {
  var game = Game.of_week()
  _ = game.press("\r")
  Fs.free_bytes = 0
  expect game.end_with(4).contains("Not saved.")
  expect game.press("n").contains("Tuesday of week 1")
  _ = game.press("\r")
  expect game.end_with(0).contains("Not saved.") and Game.restarted().app.street == 1

  Fs.free_bytes = 1_000_000
  _ = game.press("r")
  expect not game.end_with(0).contains("Not saved.")
  expect Game.restarted().screen().contains("Tuesday of week 1")
}

test "the reason that's shown is the latest save's" {
  var game = Game.of_week()
  _ = game.press("\r")
  Fs.denied = ["save"]
  expect game.end_with(4).contains("Not saved. Reason: access is denied")

  Fs.denied = []
  Fs.files["save"] = copy "hello".bytes
  expect game.press("n").contains("Not saved. Reason: the file isn't a whole save")
}

test "the show tries to save again, and says if it can't" {
  week = week_with([100; 4])
  save_file.store("save", week)
  var game = Game.of_week(week)
  _ = game.press("\r")
  Fs.denied = ["save"]
  expect game.end_with(7).contains("Not saved.")
  is_mended = each(true, false)
  if is_mended { Fs.denied = [] }
  expect game.press("n").contains("Not saved.") == not is_mended
  expect game.press("d").contains("Not saved.") == not is_mended

  Fs.denied = []
  expect Game.restarted().screen().contains(if is_mended { "The show" } else { "Friday of week 1" })
}

test "a new week that couldn't be saved as it began is saved by its first closing view" {
  week = week_with([100; 5])
  save_file.store("save", week)
  var game = Game.of_week(week)
  game.wait(20)
  Fs.denied = ["save"]
  expect game.press("ny").contains("Monday of week 2")
  _ = game.press("\r")
  expect game.end_with(0).contains("Not saved.")

  Fs.denied = []
  _ = game.press("r")
  expect not game.end_with(0).contains("Not saved.") and save_file.load("save") == week.next()
}
