// Saves the week during play, and notes in the App how that went. The view says when.
import extra/term_ui as ui
import ./app { App }
import ./save_file
import ./week { Week }

// Call this before the next screen is drawn, so that the screen can say why a save failed. It does
// nothing if there's nothing to save. Single shifts have no `file`.
pub fn catch_up(edit app: App, file: Path?) {
  if file is some(path) and app.job is some(job) and job.why_unsaved is not none {
    store(edit app, path, job.week)

    // The screen was frozen meanwhile. This keeps that time off the timers, so that the next
    // screen's first second starts when it's drawn.
    ui.repaint()
  }
}

fn store(edit app: App, file: Path, week: Week) {
  save_file.store(file, week) catch failure {
    app.note_failed_save(failure.why_unsaved())
    return
  }

  app.mark_saved()
}
