// The three questions, and that no one key throws away a shift or the week's pictures.
import system { FakeDisk }
import ./app { App }
import ./game { Game }
import ./samples { job_with_unsaved_day, week_with }
import ./save_file
import ./stages { Stage }

with Fs, Disk, FileInfo, FileControl = FakeDisk.new()

const quit_question = "Quit, and lose this shift?   y: quit   esc: stay"
const end_question = "End the shift now?   y: end it   esc: stay"

// Every key that types a character, the others that the game knows, and each letter with Alt.
fn all_keys() -> List<Text> {
  characters = List.filled_by(95, i => "{Char(u8(32 + i))}")
  others: List<Text> = ["\r", "\t", "\x1b\x1b", "\x1b[A", "\x1b[B", "\x1b[C", "\x1b[D"]
  characters + others + "abcdefghijklmnopqrstuvwxyz".char_list().map(letter => "\x1b{letter}")
}

// Presses a key again and again, with time for any screen's first second to pass in between.
fn Game.repeat(edit self, key: Str) {
  for _ in 0..4 {
    if @session.has_quit() { return }
    @hold(key.repeat(2), 1)
    @session.advance(1s)
    @wait(1)
  }
}

// Returns a game on a screen where a question can be asked, and the key that asks it.
fn Game.about_to_ask() -> (Game, Str) {
  (stage, key) = each((Stage.paused, "q"), (:paused, "e"), (:show, "n"))
  (Game.at(stage, is_week: false), key)
}

test "holding q at work only asks, and the shift goes on from where it stopped" {
  var game = Game.on_street_7()
  game.wait(10)
  game.hold("q", 60)
  expect not game.session.has_quit() and game.bottom_line() == quit_question
  _ = game.press("\rpe")
  expect game.bottom_line() == quit_question

  game.escape()
  expect game.bottom_line().starts_with("Paused.")
  expect game.press("\r").contains("Tiles ■") and game.app.shift.ticks == 10
  game.wait(1)
  expect game.app.shift.ticks == 11
  _ = game.press("qqy")
  expect game.session.has_quit()
}

test "Alt-Q and Alt-E at work only ask" {
  var game = Game.of_week()
  _ = game.press("\r")
  game.wait(10)
  game.hold("\x1bq", 1)
  expect not game.session.has_quit() and game.bottom_line() == quit_question

  game.escape()
  expect game.press("p").contains("Tiles ■")
  for _ in 0..2 {
    game.hold("\x1be", 1)
    expect game.bottom_line() == end_question and game.app.shift.phase is :working
  }

  _ = game.press("y")
  game.wait(1)
  expect game.screen().contains("This try hasn't passed")
}

test "ending a shift again, while its last tile sets, just goes back to waiting" {
  waiting = "The cones are packed. Will the last tiles survive?"
  var game = Game.on_street_7()
  game.press_at(8, 12, " ")
  laid_at = game.app.shift.ticks
  expect game.press("pey").lines()[0].ends_with("0:00") and game.line() == waiting

  game.wait(20)
  _ = game.press("pe")
  expect game.bottom_line() == end_question
  _ = game.press("y")
  game.wait(139)
  expect game.line() == waiting
  game.wait(1)
  expect game.line().starts_with("Score 10 ") and game.app.shift.ticks == laid_at + 160
}

test "no one key, however often it's repeated, throws away or ends my shift" {
  set_time_limit(120s)
  game = Game.at(each(stages.in_a_shift), is_week: true)
  for key in all_keys() {
    var held = copy game
    held.repeat(key)
    expect not held.session.has_quit() and held.app.shift.phase == game.app.shift.phase
  }
}

test "holding n on Friday's closing view doesn't wipe the week's pictures" {
  var game = Game.of_week(week_with([100; 4]))
  _ = game.press("\r")
  _ = game.end_with(7)
  game.hold("n", 100)
  expect game.screen().contains("The show of week 1: Monday")
  asking = "Begin week 2? This week's pictures won't be kept.   y: begin   esc: stay"
  expect game.bottom_line() == asking and save_file.load("save").kept.size == 5

  game.escape()
  _ = game.press("dn\rd")
  expect game.bottom_line() == asking
  game.escape()
  expect game.screen().contains("The show of week 1: Tuesday")
  expect game.bottom_line().starts_with("left and right")

  expect game.press("nY").contains("Monday of week 2") and save_file.load("save").number == 2
}

test "the show asks about the week that would come next" {
  var game = Game.of_week(week_with([100; 5], week_with([100; 5]).next()))
  game.wait(20)
  expect game.press("n").contains("Begin week 3? ") and Fs.files.is_empty()
}

test "no one key, however often it's repeated, throws away the week's pictures" {
  set_time_limit(120s)
  week = week_with([100; 5])
  save_file.store("save", week)
  var game = Game.of_week(week)
  if each(false, true) {
    game = Game.opened(app: App.for_job(job_with_unsaved_day([100; 5])))
    _ = game.press("\r")
    game.end_shift(:packed_up)
  }

  for key in all_keys() {
    var held = copy game
    held.repeat(key)
    expect held.app.job is some(job) and job.week == week and save_file.load("save") == week
  }
}

test "y does nothing where nothing has been asked" {
  var game = Game.at(each(Stage.all), is_week: each(false, true))
  screen = game.screen()
  expect game.press("yY") == screen and not game.session.has_quit()
}

test "a question takes the bottom line, and nothing but y and Esc, not even time, changes it" {
  (ready, asks) = Game.about_to_ask()
  var game = copy ready
  before = game.screen()
  asking = game.press(asks)
  expect asking.lines()[..23] == before.lines()[..23] and game.bottom_line().ends_with("esc: stay")
  for key in all_keys() {
    is_esc = key.starts_with("\x1b") and not key.starts_with("\x1b[")
    if is_esc or key is "y" | "Y" { continue }
    game.hold(key, 1)
    expect game.screen() == asking and not game.session.has_quit()
  }

  game.escape()
  expect game.screen() == before and game.app.shift.ticks == ready.app.shift.ticks
}

test "y answers a question in either case" {
  (ready, asks) = Game.about_to_ask()
  var lower = copy ready, upper = copy ready
  expect upper.press("{asks}Y") == lower.press("{asks}y")
  expect upper.session.has_quit() == (asks == "q") and lower.session.has_quit() == (asks == "q")
}

test "in a terminal that's too small, q quits at once, and y answers no hidden question" {
  (ready, asks) = Game.about_to_ask()
  var game = copy ready
  asking = game.press(each(asks, ""))
  game.session.resize((60, 20))
  _ = game.press("y")
  game.session.resize((80, 24))
  expect game.screen() == asking and not game.session.has_quit()

  game.session.resize((60, 20))
  _ = game.press("q")
  expect game.session.has_quit()
}
