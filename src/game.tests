// The view with no terminal, for tests to press keys on. It saves in the file "save", so a module
// that uses it needs a FakeDisk.
import extra/term_ui as ui
import extra/tui { Frame }
import ./app { App }
import ./bot
import ./job { Job }
import ./road { Cell, Column, Row }
import ./samples { week_with }
import ./save_file
import ./stages { Stage }
import ./view
import ./week { Week }

pub data Game { app: App, session: ui.Session }

pub fn Game.opened(size: (Int, Int) = (80, 24), app: App = App.new(1)) -> Game {
  var game = Game { app, session: ui.Session.new(size) }
  _ = game.screen()
  game
}

// A game that has just begun.
pub fn Game.new() -> Game {
  var game = Game.opened()
  _ = game.press("\r")
  game
}

pub fn Game.on_street_7() -> Game {
  var game = Game.opened(app: App.new(7))
  _ = game.press("\r")
  game
}

pub fn Game.of_week(week: Week = Week.first()) -> Game {
  Game.opened(app: App.for_job(Job.new(week)))
}

pub fn Game.restarted() -> Game { Game.of_week(save_file.load("save")) }

pub fn Game.frame(edit self) -> Frame {
  @session.render((edit provider) => with ui.View = edit provider {
    view.draw_and_respond(edit @app, "save")
  })
}

pub fn Game.screen(edit self) -> Text { @frame().text() }

pub fn Game.line(edit self) -> Text { @screen().lines()[21].trim() }

pub fn Game.bottom_line(edit self) -> Text { @screen().lines()[23].trim() }

pub fn Game.press(edit self, keys: Str) -> Text {
  @session.send_keys(keys)
  @screen()
}

pub fn Game.escape(edit self) { @session.send_event(:key(:escape, :plain)) }

pub fn Game.wait(edit self, ticks: Int) {
  for _ in 0..ticks {
    @session.advance(50ms)
    _ = @screen()
  }
}

// Repeats a key on every tick, as holding it down does. Like main, it reads Alt as Esc and a key.
pub fn Game.hold(edit self, key: Str, ticks: Int) {
  for _ in 0..ticks {
    @session.send_keys(key, uses_alt: false)
    _ = @screen()
    @wait(1)
  }
}

// Walks along the curb to the first hole in the slow lane, and up into it when no car is near.
pub fn Game.walk_to_a_hole(edit self) {
  corner = @app.shift.potholes.holes[2].corner
  _ = @press("d".repeat(corner.x + 1 - 4))
  while @app.shift.traffic.cars.any(car => car.is_in(2, -5, corner.x + 1)) { @wait(1) }
  _ = @press("w".repeat(road.curb_row - corner.y - 1))
}

// Walks to that cell in the gaps of the traffic, and then presses the keys.
pub fn Game.press_at(edit self, x: Column, y: Row, keys: Str) {
  bot.walk_to(edit @app, Cell { x, y })
  _ = @press(keys)
}

// Has the bot mend that many holes, at eight keys a second, or stop at the tick `until`.
pub fn Game.mend(edit self, holes: Int, until: Int = 4799) {
  while @app.shift.potholes.whole_pictures() < holes and @app.shift.ticks < until {
    if bot.has_key_due(@app.shift, 8) and bot.choose(@app.shift, true, holes) is some(action) {
      @app.act(action)
    }

    @app.tick()
  }
}

pub type Ending = time_up | packed_up | packed_up_with_wet_tile | all_mended

// Plays until the tick on which the closing view appears.
pub fn Game.end_shift(edit self, ending: Ending) {
  @wait(1)
  match ending {
    :time_up => while @app.shift.seconds_left() > 1 { @app.tick() }
    :packed_up => _ = @press("pey")
    :packed_up_with_wet_tile => {
      @walk_to_a_hole()
      _ = @press(" pey")
    }
    :all_mended => while @app.shift.potholes.spots.any(spot => spot.tile.needs_work()) {
      if bot.choose(@app.shift, uses_cones: true) is some(action) { @app.act(action) }
      for _ in 0..4 { @app.tick() }
    }
  }

  while @app.shift.phase is not :over { @wait(1) }
}

// Ends a try by `e` with that many whole pictures, and returns its closing view a second later.
pub fn Game.end_with(edit self, pictures: Int) -> Text {
  @mend(pictures)
  @end_shift(:packed_up)
  @wait(20)
  expect @screen().contains("   {pictures} whole picture")
  @screen()
}

// A game at that stage. It's of a single street unless it `is_week`, or the stage needs one.
pub fn Game.at(stage: Stage, is_week: Bool) -> Game {
  var game = if stage.is_after_friday() {
    Game.of_week(week_with([100; 5]))
  } else if is_week {
    Game.of_week()
  } else {
    Game.opened()
  }

  if stage is :too_small { game.session.resize((60, 20)) }
  for (keys, ticks) in stage.route() {
    _ = game.press(keys)
    game.wait(ticks)
  }

  _ = game.screen()
  expect game.app.screen == stage.screen
  expect game.app.shift.potholes.has_wet_tiles() == (stage is :packed_up)
  game
}
