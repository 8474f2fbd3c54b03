// mosaic [--save FILE] [--street N]
//
// Runs the game on the terminal until the player quits.
import cli
import io
import screen_io { ScreenIo }
import settings
import system
import terminal
import extra/term_ui as ui
import ./app { App }
import ./job { Job }
import ./save_file
import ./view

// Mosaic in the Fast Lane: tile the potholes while the road stays open.
data Options {
  save: cli.File?,  // keep the week in this file, in place of ~/.mosaic.save
  street: u64?,     // play single shifts from this street on, in place of the week
}

Options is cli.Cli { save as "--save FILE", street as "--street N" }

// How long the program has to finish after a signal such as SIGTERM.
const time_to_stop = 5s

// A player may hit Esc while they're steering, which mustn't be read as Alt and the next key.
const ui_options = ui.Options { uses_mouse: false, uses_alt: false }

// Takes over the terminal, runs the view until it ends, and then puts the terminal back.
fn run_on_screen(edit app: App, file: Path?) -> ui.Ending {
  (ending, received) = terminal.full_screen(time_to_stop, screen => with ScreenIo = screen.io() {
    ui.run(edit app, ui_options, (edit draft, edit provider) => with ui.View = edit provider {
      view.draw_and_respond(edit draft, file)
    })
  })

  // If a signal stopped the program, it exits by that signal once main has returned.
  if received is some(signal) { Signals.exit_with_signal(signal) }
  ending
}

fn main() -> u8 {
  options = cli.read<Options>("mosaic") catch e { return cli.report(e) }
  if options.street is some(street) {
    var single = App.new(street)
    return play(edit single, none)
  }

  file = choose_save(options.save) catch e { return io.report(1, "mosaic: {e}") }
  week = save_file.load(file) catch e { return io.report(1, e.load_error(file)) }
  var app = App.for_job(Job.new(week))
  play(edit app, file)
}

fn choose_save(option: cli.File?) -> Path {
  option?.path()
    else settings.path("HOME/.mosaic.save")
    else fail settings.invalid("HOME", "it isn't set, so name a save with --save")
}

fn play(edit app: App, file: Path?) -> u8 {
  // Only Ctrl-C or a signal leaves something unsaved without a word.
  claim if file is not none and app.job is some(job) and job.why_unsaved is not none {
    run_on_screen returned :interrupted or (result == 1 and io.report called)
  }

  ending = run_on_screen(edit app, file) catch e {
    return io.report(1, "mosaic: can't use the terminal: {e}")
  }

  if ending is :interrupted { return 130 }  // as a shell reports Ctrl-C
  if file is some(path) and app.job is some(job) and job.why_unsaved is some(reason) {
    return io.report(1, "mosaic: can't save to {path.display()}: {system.unquoted_line(reason)}")
  }

  0
}
