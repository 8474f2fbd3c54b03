// What each key and timer does on each screen, and which of them call for a save.
import extra/term_ui as ui
import extra/tui { Frame, Key }
import ./app { App, Question }
import ./save_file
import ./saving
import ./screens
import ./shift { Action }
import ./timing { ticks_per_second }

const tick_time = 1s / ticks_per_second

// For this long a closing view and the show can't be left, since such a key was probably meant for
// the screen before.
const first_second = 1s

const work_keys: List<(Key, Action)> = [
  (:up, :step(:up)),
  (:down, :step(:down)),
  (:left, :step(:left)),
  (:right, :step(:right)),
  (:char('w'), :step(:up)),
  (:char('s'), :step(:down)),
  (:char('a'), :step(:left)),
  (:char('d'), :step(:right)),
  (:char(' '), :lay_tile),
  (:char('c'), :use_cone),
  (:char('b'), :bring_cone),
]

// This runs again after every key or timer, so change the state only inside a handler, such as
// `if is_pressed(…)` or `if ui.every(…)`. Single shifts have no `file` to save in.
pub fn draw_and_respond(edit app: App, file: Path?) {
  claim before App.mark_saved(_) { save_file.store returned _ }

  ui.with_size((columns, rows) => {
    if columns < screens.columns or rows < screens.rows {
      // The game's timer isn't running here, so nothing happens out of sight.
      offer_to_quit(edit app, file)
      ui.text(
        "Paused. Make the terminal at least {screens.columns} by {screens.rows}, or press q to quit."
      )
    } else {
      respond(edit app, file)
      ui.canvas((edit frame) => center(edit frame, screens.draw(app)))
    }
  })
}

fn respond(edit app: App, file: Path?) {
  match app.screen {
    :opening => if is_start_pressed() { app.resume() } else { offer_to_quit(edit app, file) }
    :at_work => work(edit app, file)
    :paused => wait_to_resume(edit app)
    :asking(question) => wait_for_answer(edit app, question, file)
    :closing_view(:first_second) => if ui.after("closing view", first_second) {
      app.end_first_second()
    }
    :closing_view(:seen) => leave_closing_view(edit app, file)
    :show(:first_second) => {
      offer_to_leaf(edit app)
      if ui.after("show", first_second) { app.end_first_second() }
    }
    :show(:seen) => {
      offer_to_leaf(edit app)
      if is_pressed(:char('n')) { app.ask_to_begin_week() } else { offer_to_quit(edit app, file) }
    }
  }
}

// A letter counts in either case, so that Caps Lock makes no difference.
fn is_pressed(key: Key) -> Bool {
  ui.is_pressed(key) or (key is :char(letter) and ui.is_pressed(:char(letter.upper_ascii())))
}

// Space isn't one of these, since a player who's just paused may still be tapping it.
fn is_start_pressed() -> Bool { is_pressed(:enter) or is_pressed(:char('p')) }

fn offer_to_quit(edit app: App, file: Path?) {
  if is_pressed(:char('q')) { quit(edit app, file) }
}

// If this last save fails too, main says so once the terminal has been put back.
fn quit(edit app: App, file: Path?) {
  saving.catch_up(edit app, file)
  ui.quit()
}

// No key that asks a question also answers it, so none can do harm by being held.
fn wait_for_answer(edit app: App, question: Question, file: Path?) {
  proved require app.screen == :asking(question)

  if is_pressed(:escape) {
    app.drop_question()
  } else if is_pressed(:char('y')) {
    match question {
      :quit => quit(edit app, file)
      :end_shift => app.pack_up()
      :begin_week(_) => {
        app.begin_next_week()
        saving.catch_up(edit app, file)
      }
    }
  }
}

fn wait_to_resume(edit app: App) {
  proved require app.screen is :paused

  if is_start_pressed() {
    app.resume()
  } else if is_pressed(:char('e')) {
    app.ask_to_end_shift()
  } else if is_pressed(:char('q')) {
    app.ask_to_quit()
  }
}

fn work(edit app: App, file: Path?) {
  proved require app.screen is :at_work

  for (key, action) in work_keys {
    if is_pressed(key) { app.act(action) }
  }

  // Since q is next to w and a, it only pauses here, so that a slip can't throw a shift away.
  if is_pressed(:char('p')) or is_pressed(:char('q')) or is_pressed(:escape) { app.pause() }

  if ui.every("tick", tick_time) {
    app.tick()
    if app.screen is :closing_view(_) { saving.catch_up(edit app, file) }
  }
}

// None of these is in `work_keys`, so a player who's still steering can't skip the closing view.
fn leave_closing_view(edit app: App, file: Path?) {
  proved require app.screen is :closing_view(:seen)

  if is_pressed(:char('r')) {
    app.play_again()
  } else if is_pressed(:char('n')) {
    app.go_on()
    saving.catch_up(edit app, file)
  } else {
    offer_to_quit(edit app, file)
  }
}

fn offer_to_leaf(edit app: App) {
  if is_pressed(:left) or is_pressed(:char('a')) { app.leaf(-1) }
  if is_pressed(:right) or is_pressed(:char('d')) { app.leaf(1) }
}

fn center(edit frame: Frame, screen: Frame) {
  frame.put_frame(
    max(frame.columns - screen.columns, 0) / 2,
    max(frame.rows - screen.rows, 0) / 2,
    screen,
  )
}
