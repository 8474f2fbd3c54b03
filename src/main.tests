// These tests run the real main on a fake terminal. Time is simulated, so waiting takes no time.
import sim
import sockets { FakeSignals }
import system { FakeDisk, FakeEnv, FakeLog, FakeStdin, FakeStdout, OpenFile }
import tasks
import unix { FakeTerminal }
import extra/tui
import ./replay { screen_after }
import ./road { Cell }
import ./samples { job_with_unsaved_day, week_with }
import ./sight { Sight }
import ./stages { Stage }

fn env_with_home() -> FakeEnv {
  var env = FakeEnv.new()
  env.vars["HOME"] = "/here"
  env
}

with Env = env_with_home(),
  Fs, Disk, FileInfo, FileControl = FakeDisk.new(),
  Log = FakeLog.new(),
  Signals = FakeSignals.new(),
  Stdin = FakeStdin { input: [], stays_open: true },
  Stdout, Console = FakeStdout.new(),
  Terminal = FakeTerminal.new()

test "q quits, and the terminal is put back" {
  // If the q were lost, the program would rightly keep running.
  run_as_written()
  Stdin.after(1s, "\rw")
  Stdin.after(2s, "qqy")
  expect main() == 0 and Terminal.mode is :normal
  expect Stdout.out.contains("Tiles")
}

test "Ctrl-C isn't a success" {
  run_as_written()
  Stdin.after(1s, "\x03")
  expect main() == 130
}

test "Ctrl-C doesn't wait for a question to be answered" {
  run_as_written()
  Stdin.after(1s, each("\rpq", "\rpe"))
  Stdin.after(2s, "\x03")
  expect main() == 130 and last_screen().text().contains("esc: stay")
}

test "Ctrl-C works at once on the closing view" {
  run_as_written()
  Stdin.after(1s, "\r")
  Stdin.after(2s, "pey")
  Stdin.after(2200ms, "\x03")
  expect main() == 130 and last_screen().text().contains("r: this day again")
}

test "the terminal is put back after SIGTERM" {
  run_as_written()  // If the signal were lost, the program would rightly keep running.
  Signals.after(1s, :term)
  _ = main()
  expect Terminal.mode is :normal and Signals.exit_signal == :term
}

test "it says so if there's no terminal" {
  Terminal.attached = false
  expect main() == 1 and Log.lines.any(line => line.contains("can't use the terminal"))
}

test "a street has to be a number" {
  Env.arguments = ["--street", "elm"]
  expect main() == 2 and Terminal.mode is :normal
}

test "the game opens on Monday of week 1 unless a street is chosen" {
  run_as_written()
  Stdin.after(1s, "q")
  expect main() == 0 and last_screen().text().contains("Monday of week 1. Goal: 4")
}

test "the keys in README.md lay a first tile, after any of the first cars has passed" {
  run_as_written()
  crossing = 1s + 50ms * each(40, 120, 215)
  Stdin.after(1s, "\rddddddd")
  Stdin.after(crossing, "www ")
  Stdin.after(crossing + 500ms, "sss")
  Stdin.after(crossing + 600ms, "\x03")
  _ = main()

  sight = Sight(last_screen(), top: 2)
  expect sight.text_at(Cell { x: 11, y: 13 }) == "~7"
  expect sight.text_at(Cell { x: 11, y: 16 }) == "@8"
}

test "a shift on a chosen street runs to its end by itself" {
  run_as_written()
  set_time_limit(120s)
  Env.arguments = ["--street", "7"]
  Stdin.after(1s, "\r")
  Stdin.after(243s, "q")
  expect main() == 0 and Stdout.out.contains("Street 7")
}

test "q half a second into the closing view is ignored, and a later one quits" {
  run_as_written()
  set_time_limit(120s)
  Env.arguments = ["--street", "7"]
  Stdin.after(1s, "\r")
  (ends_early, ends_at) = each((true, 2s), (false, 241s))
  if ends_early { Stdin.after(2s, "pey") }
  Stdin.after(ends_at + 500ms, "q")
  Stdin.after(ends_at + 3500ms, "q")
  started = Clock.monotonic()
  expect main() == 0 and last_screen().text().contains("Street 7: ")
  expect Clock.monotonic() - started >= ends_at + 3500ms
}

test "Esc pauses, though another key comes just after it" {
  run_as_written()
  Stdin.after(1s, "\r")
  Stdin.after(2s, "\x1b")
  Stdin.after(2020ms, "d")
  Stdin.after(3s, "\x03")
  _ = main()
  expect Stdout.out.contains("Paused")
}

// Returns what the terminal showed just before the program left it.
fn last_screen() -> tui.Frame {
  leave_screen = "\x1b[?1049l"
  screen_after(Stdout.out.cut_bytes(leave_screen).0)
}

test "the tracks, the asphalt and a cone's dots look different with few colors or none" {
  run_as_written()
  (name, value) = each(("NO_COLOR", "1"), ("TERM", "xterm"), ("TERM", "xterm-256color"))
  Env.vars["TERM"] = "xterm-256color"
  Env.vars[name] = value
  Env.arguments = ["--street", "7"]
  Stdin.after(100ms, "\r")
  Stdin.after(200ms, "aaawwcss")
  Stdin.after(300ms, "\x03")
  _ = main()

  sight = Sight(last_screen(), top: 2)
  rows = [11, 12, 13, 14]
  expect rows.map(y => sight.visible_text_at(Cell { x: 0, y })) == ["› ", "  ", "  ", "› "]
  expect rows.map(y => sight.visible_text_at(Cell { x: 2, y })) == [" ·"; 4]
}

// Starts work, types two keys, and returns the screen from the gutter down, where no car comes.
fn after_keys(first: Str, gap: Duration, second: Str) -> Text {
  Env.arguments = ["--street", "7"]
  Stdout.out = []
  Stdin.after(100ms, "\r")
  Stdin.after(200ms, first)
  Stdin.after(200ms + gap, second)
  Stdin.after(500ms, "\x03")
  _ = main()
  last_screen().text().lines()[17..].join("\n")
}

test "two keys do the same however quickly they're typed" {
  run_as_written()
  keys = ["\x1b", "\x1b[C", "d", " ", "c", "b", "p", "\r"]
  (first, second) = (each(keys), each(keys))
  slowly = after_keys(first, 200ms, second)
  expect slowly.contains("@8") != slowly.contains("Paused")
  for gap in [0ms, 20ms] { expect after_keys(first, gap, second) == slowly }
}

fn spoiled_save(is_half: Bool) -> List<u8> {
  if not is_half { return copy "hello".bytes }
  save_file.store("real", week_with([100, 200]))
  real = Fs.files["real"]
  copy real[..real.size / 2]
}

test "a file that isn't a whole save is named and left alone, and the game doesn't start" {
  run_as_written()
  contents = spoiled_save(each(false, true))
  Fs.files["spoiled"] = contents
  Env.arguments = ["--save", "spoiled"]
  expect main() == 1 and Log.lines == ["mosaic: spoiled isn't a whole save"]
  expect Fs.files["spoiled"] == contents and Stdout.out.is_empty()
}

test "a save that can't be read is named too" {
  run_as_written()
  save_file.store("locked", week_with([100]))
  Fs.denied = ["locked"]
  Env.arguments = ["--save", "locked"]
  expect main() == 1 and Log.lines == [`mosaic: can't read the save: "locked": access is denied`]
}

test "a chosen street plays whatever the save holds, and never touches a file" {
  run_as_written()
  contents = spoiled_save(each(false, true))
  Fs.files["spoiled"] = contents
  Env.arguments = ["--street", "7", "--save", "spoiled"]
  (files, changes) = (copy Fs.files, Fs.changes_tried)
  Stdin.after(1s, "\r")
  Stdin.after(2s, "pey")
  Stdin.after(4s, "n")
  Stdin.after(5s, "pey")
  Stdin.after(7s, "q")
  expect main() == 0 and last_screen().text().contains("Street 8: ")
  expect Fs.files == files and Fs.changes_tried == changes
}

test "with no home folder the game needs a save or a street to be named" {
  run_as_written()
  _ = Env.vars.swap_remove("HOME")
  Env.arguments = each(List<Text>(), ["--save", "mine"], ["--street", "7"])
  Stdin.after(1s, "q")
  expect main() == if Env.arguments.is_empty() { 1 } else { 0 }
  expect Log.lines.any(line => line.contains("--save")) == Env.arguments.is_empty()
}

test "the save is under the home folder, unless another is named" {
  run_as_written()
  save_file.store(".mosaic.save", week_with([100]))
  save_file.store("other", week_with([100, 100]))
  is_named = each(false, true)
  if is_named { Env.arguments = ["--save", "other"] }
  Stdin.after(1s, "q")
  expect main() == 0
  expect last_screen().text().contains(if is_named { "Wednesday of" } else { "Tuesday of" })
}

// Returns a game with something unsaved, and types what takes it to that stage within 3 seconds.
fn unsaved_at(stage: Stage) -> App {
  var time = 500ms
  if stage is :too_small { Terminal.after(time, 60, 20) }
  for (keys, ticks) in stage.route() {
    if not keys.is_empty() { Stdin.after(time, keys) }
    time += 50ms * ticks
  }

  var job = job_with_unsaved_day(List.filled(if stage.is_after_friday() { 5 } else { 1 }, 100))
  job.go_on()
  App.for_job(job)
}

test "on every screen, q either saves all my work, or says which file it couldn't write and why" {
  run_as_written()
  (stage, is_mended) = (each(Stage.all), each(false, true))
  var app = unsaved_at(stage)
  week = (app.job else panic("it's a week")).week
  Stdin.after(4s, "qqy")
  (status, _) = tasks.all(
    () => play(edit app, "no/s"),
    () => {
      _ = tasks.sleep(3500ms)
      if is_mended { io.make_folders("no") }
    },
  )

  expect Terminal.mode is :normal
  expect app.screen == if stages.in_a_shift.has(stage) { :asking(:quit) } else { stage.screen }
  if is_mended {
    expect status == 0 and Log.lines.is_empty()
    expect save_file.load("no/s") == if stage is :new_week { week.next() } else { week }
  } else {
    expect status == 1 and Log.lines.size == 1
    expect Log.lines[0].contains("no/s") and Log.lines[0].contains("no such file or folder")
  }
}

test "Ctrl-C doesn't try the save again, and says nothing of it" {
  run_as_written()
  io.make_folders("home")
  save_file.store("home/save", week_with([100; 5]))
  before = io.read("home/save")
  Env.arguments = ["--save", "home/save"]
  Stdin.after(2s, "ny")
  Stdin.after(4s, "\x03")
  (status, _) = tasks.all(
    () => main(),
    () => {
      _ = tasks.sleep(1s)
      io.rename("home", "away")
      _ = tasks.sleep(2s)
      io.rename("away", "home")
    },
  )

  screen = last_screen().text()
  expect screen.contains("Monday of week 2") and screen.contains("Not saved.")
  expect status == 130 and Log.lines.is_empty() and io.read("home/save") == before
}

// The save that's due at that moment takes that long, and may then fail. Earlier ones fail at once,
// and later ones are as usual.
type SlowDisk { due: MonotonicTime, time: Duration, works: Bool }

SlowDisk is Disk {
  fn publish(self, draft: OpenFile, even_if_canceled: Bool, stays_open: Bool) -> Disk.publish {
    if Clock.monotonic() < @due { return :failed(:full) }
    if Clock.monotonic() < @due + 100ms {
      _ = tasks.sleep(@time)
      if not @works { return :failed(:busy) }
    }

    Disk.publish(draft, even_if_canceled, stays_open)
  }

  forward open, open_like, open_to_change, open_above, save_target, draft, draft_in_turn, draft_like
  forward create_to_replace, copy_range, read_at, read_at_yielding, write_at, sync, sync_yielding
  forward resize, reserve, truncate_and_reopen, size, stat_file, lock, is_locked, sync_parent
  forward unlink, keep_open, free_space, close, real_path
}

// Waits for the text to be on the terminal, and returns how long it stays there.
fn time_on_screen(text: Str) -> Duration {
  var replayed = 0, is_shown = false, shown_for = 0ms
  for _ in 0..1500 {
    _ = tasks.sleep(10ms)
    if Stdout.out.size > replayed { is_shown = screen_after(Stdout.out).text().contains(text) }
    replayed = Stdout.out.size
    if is_shown { shown_for += 10ms } else if shown_for > 0ms { break }
  }

  shown_for
}

test "however slow the save, a held letter leaves a closing view or the show after just a second" {
  run_as_written()
  set_time_limit(120s)
  sim.set_max_delay(0ms)  // The screen is timed by counting sleeps, which mustn't run late.
  (time, works) = (each(0ms, 200ms, 1200ms, 4s), each(true, false))
  (is_show, key) = each((false, "r"), (false, "n"), (false, "q"), (true, "n"), (true, "q"))
  var app = App.for_job(job_with_unsaved_day([100; 5]))

  // Friday's closing view is due at 150 ms. The show saves only if that view couldn't.
  Stdin.after(100ms, "\rpey")
  if is_show { Stdin.after(1500ms, "n") }
  held_from = if is_show { 1500ms } else { 160ms }
  for repeat in 0..(time + 1200ms).ms() / 40 { Stdin.after(held_from + 40ms * repeat, key) }
  Stdin.after(held_from + time + 1300ms, "\x03")
  due = Clock.monotonic() + if is_show { 1500ms } else { 150ms }

  (_, shown_for) = tasks.all(
    () => with Disk = SlowDisk { due, time, works } { play(edit app, "save") },
    () => time_on_screen(if is_show { "n: the next week" } else { "r: this day again" }),
  )

  expect 1s <= shown_for <= 1100ms
}
