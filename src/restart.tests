// These tests run the real main on a simulated machine, where it's killed or runs twice at once.
import tasks
import server/scenarios { HostProcess, becomes_true, start_command }
import ./bot
import ./main
import ./replay { screen_after }
import ./shift { Action, Shift }

fn screen_of(game: HostProcess) -> Text { screen_after(game.terminal_output()).text() }

fn expect_shown(game: HostProcess, text: Str) {
  expect becomes_true(1s, () => screen_of(game).contains(text))
}

fn start_game(opening: Str, save: Str = "week") -> HostProcess {
  game = start_command("--save {save}", has_terminal: true)
  expect_shown(game, opening)
  game
}

table key_for(action: Action) -> Str {
  :step(:up)    => "w"
  :step(:down)  => "s"
  :step(:left)  => "a"
  :step(:right) => "d"
  :lay_tile     => " "
  :use_cone     => "c"
  :bring_cone   => "b"
}

// Starts Monday, types the bot's keys between the ticks until that many pictures are whole, and
// pauses. The bot watches a shift of its own, which keeps in step.
fn work_on_monday(game: HostProcess, pictures: Int) {
  var shift = Shift.new(1)
  game.type_text("\r")
  _ = tasks.sleep(25ms)
  while shift.ticks == 0 or shift.potholes.whole_pictures() < pictures {
    if bot.has_key_due(shift, 8) and bot.choose(shift, true, pictures) is some(action) {
      _ = shift.act(action)
      game.type_text(key_for(action))
    }

    _ = shift.tick()
    _ = tasks.sleep(50ms)
  }

  game.type_text("p")
}

fn play_monday(game: HostProcess, pictures: Int) {
  work_on_monday(game, pictures)
  game.type_text("ey")
  expect_shown(game, "   {pictures} whole pictures")
}

test "a game that's killed just after its closing view starts again on the day that's due"
    with scenarios {
  run_as_written()
  set_time_limit(120s)
  (pictures, opening) = each((0, "Monday"), (3, "Monday"), (4, "Tuesday"))
  scenarios.run(main.main, autostart: false, () => {
    game = start_game("Monday of week 1. Goal: 4")
    play_monday(game, pictures)
    _ = tasks.sleep(500ms)
    game.signal(:kill)
    again = start_game("{opening} of week 1")
    expect_shown(again, "start work on street {if pictures == 4 { 2 } else { 1 }} ")
  })
}

test "a second game that passes Monday with less doesn't lower the first one's score"
    with scenarios {
  run_as_written()
  set_time_limit(120s)
  scenarios.run(main.main, autostart: false, () => {
    (first, second) = (start_game("Monday"), start_game("Monday"))
    play_monday(first, 5)
    saved = scenarios.read_file_bytes("week")
    play_monday(second, 4)
    expect screen_of(second).contains("This try passed")
      and not screen_of(second).contains("Not saved.")
    expect saved is not none and scenarios.read_file_bytes("week") == saved
  })
}

// Passes Monday with a save whose folder is missing, and waits out the closing view's first second.
fn game_with_unsaved_monday() -> HostProcess {
  game = start_game("Monday", "no/s")
  play_monday(game, 4)
  expect_shown(game, "Not saved. Reason: no such file or folder")
  _ = tasks.sleep(1500ms)
  game
}

test "q saves a day that couldn't be saved until its folder was made" with scenarios {
  run_as_written()
  set_time_limit(120s)
  scenarios.run(main.main, autostart: false, () => {
    game = game_with_unsaved_monday()
    scenarios.write_file("no/other", "")
    game.type_text("q")
    expect game.wait_for_exit(1s) == 0 and game.stderr() == ""
    _ = start_game("Tuesday of week 1", "no/s")
  })
}

test "quitting in the middle of Tuesday saves Monday, once its folder has been made"
    with scenarios {
  run_as_written()
  set_time_limit(120s)
  scenarios.run(main.main, autostart: false, () => {
    game = game_with_unsaved_monday()
    game.type_text("n\rp")
    expect_shown(game, "Paused.")
    expect_shown(game, "Not saved. Reason: no such file or folder")
    scenarios.write_file("no/other", "")
    game.type_text("qy")
    expect game.wait_for_exit(1s) == 0 and game.stderr() == ""
    _ = start_game("Tuesday of week 1", "no/s")
  })
}

test "if q still can't save, it names the file and the reason, and isn't a success" with scenarios {
  run_as_written()
  set_time_limit(120s)
  scenarios.run(main.main, autostart: false, () => {
    game = game_with_unsaved_monday()
    game.type_text("n")
    expect_shown(game, "Tuesday of week 1")
    expect_shown(game, "Not saved. Reason: no such file or folder")
    game.type_text("q")
    expect game.wait_for_exit(1s) == 1
    expect game.stderr().contains("no/s") and game.stderr().contains("no such file or folder")
  })
}

fn stall(folder: Text?) {
  scenarios.main_host().edit_disk(disk => _ = disk.stall(folder))
}

test "after a save of 1.2 seconds, the closing view still ignores n for a second" with scenarios {
  run_as_written()
  set_time_limit(120s)
  scenarios.run(main.main, autostart: false, () => {
    scenarios.write_file("slow/other", "")
    game = start_game("Monday", "slow/s")
    work_on_monday(game, 4)
    stall("slow")
    game.type_text("ey")
    _ = tasks.sleep(300ms)
    game.type_text("n")
    _ = tasks.sleep(950ms)
    expect not screen_of(game).contains("This try passed")
    stall(none)

    _ = tasks.sleep(500ms)
    game.type_text("n")
    _ = tasks.sleep(1s)
    expect screen_of(game).contains("This try passed")
    game.type_text("n")
    expect_shown(game, "Tuesday of week 1")
  })
}
