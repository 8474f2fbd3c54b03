// Types into the built program, PROGRAM, on a terminal of its own, and checks what it draws.
import exec
import settings
import system { Setting }
import tasks
import extra/tui
import /src/conditions { Conditions }
import /src/outcome { Outcome }
import /src/save_file
import /src/shift { Shift }
import /src/week { Week }

type Game { child: exec.Child, screen: tui.Pane }

// Types the keys, and plays the output on `screen`, a terminal emulator, until that shows `text`.
fn Game.press(edit self, keys: Str, text: Str) {
  terminal = Exec.stream(@child, :input) else panic("it has no terminal")
  terminal.add(keys.bytes)
  while not @screen.frame(0).text().contains(text) {
    output = tasks.limit_waits(10s, () => terminal.next()) catch _ { none }
    _ = @screen.push(output else panic("it didn't show {text}, but {@screen.frame(0).text()}"))
  }
}

// Starts the program with the script's own folder as its home.
fn start(command: exec.Command) -> Game {
  options = exec.Start {
    input: :terminal,
    output: :terminal,
    rows: 24,
    columns: 80,
    settings: [exec.EnvVar { name: "HOME", value: "." }],
    input_permit: exec.any_input(),
  }

  :started(child) = exec.start(command, options) else panic("it didn't start")
  Game { child, screen: tui.Pane.new(80, 24, 0) }
}

// A closing view and the show ignore q for their first second.
fn Game.quit(edit self) {
  _ = tasks.sleep(2s)
  terminal = Exec.stream(@child, :input) else panic("it has no terminal")
  terminal.add("q".bytes)

  // Read to the end, since it can't end while the terminal's buffer is full.
  while tasks.limit_waits(10s, () => terminal.next()) is not none {}
  if not exec.wait_for_end(@child) is :exited(0) { panic("it didn't end cleanly") }
}

fn play_a_shift(program: Setting) {
  var game = start("{program} --street 7")
  game.press("", "start work")
  game.press("\r", "3:59")
  game.press(" ", "Stand in a pothole")
  game.press("b", "No cone is out")
  game.press("pey", "0 whole pictures")
  game.quit()
}

// The largest week that there can be, with every tile set.
fn perfect_week() -> Week {
  var week = Week.first()
  while week.day_to_pass() is some(day) {
    bare = Outcome.of(Shift.new(week.street(day)))
    var potholes = copy bare.potholes
    for spot in bare.potholes.spots { potholes.lay(spot.cell, Conditions {}) }
    while potholes.has_wet_tiles() { _ = potholes.tick([]) }
    _ = week.keep(day, Outcome { ..bare, potholes, score: 4000 })
  }

  week
}

fn begin_the_next_week(command: exec.Command, file: Path) {
  save_file.store(file, perfect_week())
  var game = start(command)
  game.press("", "Best total 20000")
  game.press("dddd", "The show of week 1: Friday")
  _ = tasks.sleep(2s)
  game.press("nn", "Begin week 2?")
  game.press("y", "Monday of week 2")

  var again = start(command)
  again.press("", "start work on street 6")
  again.quit()
  game.quit()
}

fn main() {
  program = settings.text("PROGRAM") else panic("PROGRAM isn't set")
  play_a_shift(program)
  begin_the_next_week("{program}", ".mosaic.save")
  begin_the_next_week("{program} --save named", "named")
}
