// Which screen is shown, and what each key does.
import io
import extra/term_ui as ui
import extra/tui { Frame, Key }
import ./app { App, Question }
import ./save_file
import ./screens
import ./shift { Action, ticks_per_second }
import ./week { Week }

const tick_time = 1s / ticks_per_second

// For this long the gallery and the show can't be left, since such a key was probably meant for
// the screen before.
const gallery_time = 1s

const work_keys: List<(Key, Action)> = [
  (:up, :step(:up)),
  (:down, :step(:down)),
  (:left, :step(:left)),
  (:right, :step(:right)),
  (:char('w'), :step(:up)),
  (:char('s'), :step(:down)),
  (:char('a'), :step(:left)),
  (:char('d'), :step(:right)),
  (:char(' '), :lay_tile),
  (:char('c'), :use_cone),
  (:char('b'), :bring_cone),
]

// This runs again after every key or timer, so change the state only inside a handler, such as
// `if is_pressed(…)` or `if ui.every(…)`. Single shifts have no `file` to save in.
pub fn show(edit app: App, file: Path?) {
  claim before App.mark_saved(_) { save_file.store returned _ }

  ui.with_size((columns, rows) => {
    if columns < screens.columns or rows < screens.rows {
      // The game's timer isn't running here, so nothing happens out of sight.
      offer_to_quit(edit app, file)
      ui.text(
        "Paused. Make the terminal at least {screens.columns} by {screens.rows}, or press q to quit."
      )
    } else if app.question is some(question) {
      ui.canvas((edit frame) => center(edit frame, screens.asking(app, question)))
      wait_for_answer(edit app, question, file)
    } else if app.job is some(job) and job.is_at_show {
      ui.canvas((edit frame) => center(edit frame, screens.show(job)))
      visit_show(edit app, file)
    } else if app.shift.phase is :over {
      if ui.after("gallery", gallery_time) { app.see_gallery() }
      if app.has_seen_gallery { leave_gallery(edit app, file) }
      ui.canvas((edit frame) => center(edit frame, screens.gallery(app)))
    } else if app.is_paused {
      wait_to_resume(edit app, file)
      ui.canvas((edit frame) => center(edit frame, screens.instructions(app)))
    } else {
      work(edit app, file)
      ui.canvas((edit frame) => center(edit frame, screens.at_work(app)))
    }
  })
}

// A letter counts in either case, so that Caps Lock makes no difference.
fn is_pressed(key: Key) -> Bool {
  ui.is_pressed(key) or (key is :char(letter) and ui.is_pressed(:char(letter.upper_ascii())))
}

fn offer_to_quit(edit app: App, file: Path?) {
  if is_pressed(:char('q')) { quit(edit app, file) }
}

// If this last save fails too, main says so once the terminal has been put back.
fn quit(edit app: App, file: Path?) {
  save(edit app, file)
  ui.quit()
}

// No key that asks a question also answers it, so none can do harm by being held.
fn wait_for_answer(edit app: App, question: Question, file: Path?) {
  if is_pressed(:escape) { app.drop_question() }
  if not is_pressed(:char('y')) { return }
  match question {
    :quit => quit(edit app, file)
    :end_shift => app.pack_up()
    :begin_week(_) => go_on(edit app, file)
  }
}

fn wait_to_resume(edit app: App, file: Path?) {
  // Space isn't one of these, since a player who's just paused may still be tapping it.
  if is_pressed(:enter) or is_pressed(:char('p')) { app.resume() }
  if app.has_started {
    if is_pressed(:char('e')) { app.ask_to_end_shift() }
    if is_pressed(:char('q')) { app.ask_to_quit() }
  } else {
    offer_to_quit(edit app, file)
  }
}

fn work(edit app: App, file: Path?) {
  for (key, action) in work_keys {
    if is_pressed(key) { app.act(action) }
  }

  // Since q is next to w and a, it only pauses here, so that a slip can't throw a shift away.
  if is_pressed(:char('p')) or is_pressed(:char('q')) or is_pressed(:escape) { app.pause() }

  if ui.every("tick", tick_time) {
    app.tick()
    if app.shift.phase is :over { save(edit app, file) }
  }
}

// None of these is in `work_keys`, so a player who's still steering can't skip the gallery.
fn leave_gallery(edit app: App, file: Path?) {
  if is_pressed(:char('r')) { app.play_again() }
  if is_pressed(:char('n')) { go_on(edit app, file) }
  offer_to_quit(edit app, file)
}

fn visit_show(edit app: App, file: Path?) {
  if is_pressed(:left) or is_pressed(:char('a')) { app.leaf(-1) }
  if is_pressed(:right) or is_pressed(:char('d')) { app.leaf(1) }
  if ui.after("show", gallery_time) { app.see_gallery() }
  if not app.has_seen_gallery { return }
  if is_pressed(:char('n')) { app.go_on() }
  offer_to_quit(edit app, file)
}

fn go_on(edit app: App, file: Path?) {
  app.go_on()
  save(edit app, file)
}

// This runs before the next screen is drawn, so one that doesn't say "Not saved." has been saved.
fn save(edit app: App, file: Path?) {
  if file is some(path) and app.job is some(job) and not job.is_saved {
    store(edit app, path, job.week)

    // The screen was frozen meanwhile. This keeps that time off the timers, so that the next
    // screen's first second starts when it's drawn.
    ui.repaint()
  }
}

fn store(edit app: App, file: Path, week: Week) {
  save_file.store(file, week) catch e {
    app.note_failed_save(match e {
      io.Error(error) => "{error.reason}"
      save_file.NotASave(_) => "the file isn't a whole save"
    })

    return
  }

  app.mark_saved()
}

fn center(edit frame: Frame, screen: Frame) {
  frame.put_frame(
    max(frame.columns - screen.columns, 0) / 2,
    max(frame.rows - screen.rows, 0) / 2,
    screen,
  )
}
