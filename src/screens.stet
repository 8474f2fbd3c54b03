// What each screen shows. They're all the same size.
import extra/tui { Frame, Style, truncate }
import ./app { App, Question }
import ./artist { max_tiles }
import ./cone { max_cones }
import ./day { Day }
import ./job { Job }
import ./outcome { Outcome }
import ./palette
import ./picture { Picture }
import ./score
import ./shift { Notice, Shift }
import ./stops
import ./street_art

pub const columns = street_art.columns
pub const rows = 24

const day_row = 1
const street_row = 2
const warning_row = 20
const message_row = 21
const totals_row = 22
const help_row = 23

const banner: [Picture; 6] = [:heart, :boat, :cat, :tulip, :moon, :toadstool]

const how_to_play = """
  You have four minutes to fill nine potholes, and the road stays open.

  Move   arrows   You are the @. The painted lines are safe, until someone
         or wasd  changes lanes. The curb is always safe, and has more tiles.

  Tile   space    Lay one in the hole underfoot. It counts down the seconds
                  until it's permanent. Till then a wheel will ruin it, but
                  cars pass harmlessly over whatever is between their wheels.

  Cone   c        Put one just left of a hole, or pick it up again. Drivers
                  go around it when they find a gap, and over something else.
         b        Bring the cone that has been out longest to where you stand.

  Tiles score 10, 20 or 30 by their lane, and a whole picture counts double.
  """

pub fn draw(app: App) -> Frame {
  match app.screen {
    :opening | :paused => instructions(app)
    :at_work => at_work(app)
    :closing_view(_) => closing_view(app)
    :show(_) => show(app.job_at_show())
    :asking(:begin_week(number)) => with_question(show(app.job_at_show()), :begin_week(number))
    :asking(question) => with_question(instructions(app), question)
  }
}

fn instructions(app: App) -> Frame {
  var frame = Frame.new((columns, rows))

  // The rest moves aside to make room for a day's briefing.
  (title_row, banner_row, text_row) = if app.job is none { (1, 3, 8) } else { (0, 1, 9) }
  title = "M O S A I C   I N   T H E   F A S T   L A N E"
  put_centered(edit frame, title_row, title, Style { color: palette.orange, bold: true })
  for index, picture in banner {
    street_art.draw_picture(edit frame, 6 + index * 12, banner_row, picture)
  }

  if app.job is some(job) {
    goal = "{day_and_week(job)}. Goal: {job.day.goal} whole pictures."
    put_centered(edit frame, text_row - 3, goal, Style { color: palette.orange, bold: true })
    put_centered(edit frame, text_row - 2, briefing(job.day), Style { bold: true })
    warn_if_unsaved(edit frame, text_row - 1, job)
  }

  for index, line in how_to_play.lines() { frame.put(2, text_row + index, line, Style {}) }

  prompt: Text = if app.screen is :opening {
    "enter: start work on street {app.street}   q: quit"
  } else {
    "Paused.   enter: go on   e: end the shift   q: quit"
  }

  put_centered(edit frame, help_row, prompt, Style { bold: true })
  frame
}

fn day_and_week(job: Job) -> Text { "{job.day.title} of week {job.week.number}" }

table briefing(day: Day) -> Str {
  :monday    => "Nothing new today."
  :tuesday   => "Rain: every tile takes twice as long to set."
  :wednesday => "Trucks: their rear wheels fill the lane, so narrow pictures need cones too."
  :thursday  => "Rush hour from the first second."
  :friday    => "Rain, trucks, and rush hour from the first second."
}

fn at_work(app: App) -> Frame {
  var frame = Frame.new((columns, rows))
  draw_supplies(edit frame, app.shift)
  frame.put(36, 0, "Score {score.total(app.shift)}", Style {})
  draw_clock(edit frame, app.shift)
  if app.job is some(job) {
    progress = "{app.shift.potholes.whole_pictures()} of {job.day.goal} whole pictures"
    put_centered(edit frame, day_row, "{job.day.title}: {progress}", Style {})
  }

  frame.put_frame(0, street_row, street_art.busy_street(app.shift))
  if app.notice is some(notice) {
    style = Style { color: if notice is :picture_whole { :green } else { :red }, bold: true }
    put_centered(edit frame, message_row, notice_text(notice), style)
  } else {
    put_centered(edit frame, message_row, advice(app.shift), Style {})
  }

  put_help(
    edit frame,
    "arrows or wasd: move   space: lay a tile   c: cone   b: bring a cone   p: pause",
  )
  frame
}

fn closing_view(app: App) -> Frame {
  outcome = Outcome.of(app.shift)
  var frame = street_and_results(app.street, outcome)
  if app.job is some(job) {
    draw_verdict(edit frame, job, outcome)
    warn_if_unsaved(edit frame, warning_row, job)
  } else {
    put_help(edit frame, "r: this street again   n: the next street   q: quit")
  }

  frame
}

fn draw_verdict(edit frame: Frame, job: Job, outcome: Outcome) {
  has_passed = outcome.passes(job.day)
  verdict = if has_passed { "This try passed" } else { "This try hasn't passed" }
  text = "{day_and_week(job)}: {verdict}. The goal is {job.day.goal} whole pictures."
  put_centered(edit frame, day_row, text, Style {
    color: if has_passed { :green } else { :red },
    bold: true,
  })

  next = Day.all.get(Int(job.day) + 1)?.title else "the week's show"
  offer: Text = if job.can_go_on() { "n: {next}   " } else { "" }
  put_help(edit frame, "r: this day again   {offer}q: quit")
}

fn show(job: Job) -> Frame {
  require job.is_at_show

  week = job.week
  var frame = street_and_results(job.street(), week.kept[Int(job.day)])
  title = "The show of week {week.number}: {job.day.title}"
  put_centered(edit frame, day_row, title, Style { color: palette.orange, bold: true })
  totals = "This week's total {week.total()}   Best total {week.best_total()}"
  put_centered(edit frame, totals_row, totals, Style { bold: true })
  put_help(edit frame, "left and right, or a and d: leaf through   n: the next week   q: quit")
  warn_if_unsaved(edit frame, warning_row, job)
  frame
}

// A question takes the bottom line of the screen that it was asked on.
fn with_question(take frame: Frame, question: Question) -> Frame {
  frame.put(0, help_row, " ".repeat(columns), Style {})
  put_centered(edit frame, help_row, question_text(question), Style { bold: true })
  frame
}

fn question_text(question: Question) -> Text {
  match question {
    :quit => "Quit, and lose this shift?   y: quit   esc: stay"
    :end_shift => "End the shift now?   y: end it   esc: stay"
    :begin_week(number) =>
      "Begin week {number}? This week's pictures won't be kept.   y: begin   esc: stay"
  }
}

fn warn_if_unsaved(edit frame: Frame, row: Int, job: Job) {
  reason = job.why_unsaved else return
  warning = truncate("Not saved. Reason: {reason}", columns)
  put_centered(edit frame, row, warning, Style { color: :red, bold: true })
}

// What a closing view and the show have in common.
fn street_and_results(street: u64, outcome: Outcome) -> Frame {
  whole = outcome.potholes.whole_pictures()
  var frame = Frame.new((columns, rows))
  put_centered(edit frame, 0, "Street {street}: {review(whole)}", Style { bold: true })
  frame.put_frame(0, street_row, street_art.quiet_street(outcome.potholes))

  bonus: Text = if outcome.seconds_to_spare > 0 {
    " with {outcome.seconds_to_spare} s to spare"
  } else {
    ""
  }

  results = [
    "Score {outcome.score}{bonus}",
    whole.with_noun("whole picture", "whole pictures"),
    outcome.tiles_ruined.with_noun("tile ruined", "tiles ruined"),
    outcome.near_misses.with_noun("dive", "dives"),
  ]
  put_centered(edit frame, message_row, results.join("   "), Style {})
  frame
}

table review(whole_pictures: Int) -> Str {
  0     => "The potholes win this round."
  1..=2 => "A passer-by stops to take a photo."
  3..=5 => "The neighbors come out to look."
  6..=8 => "You make the evening news."
  else  => "The city declares it a gallery."
}

fn put_centered(edit frame: Frame, row: Int, text: Str, style: Style) {
  frame.put((frame.columns - text.char_count()) / 2, row, text, style)
}

fn put_help(edit frame: Frame, text: Str) {
  put_centered(edit frame, help_row, text, Style { dim: true })
}

fn draw_supplies(edit frame: Frame, shift: Shift) {
  tiles = shift.artist.tiles
  frame.put(1, 0, "Tiles", Style {})
  frame.put(7, 0, "■".repeat(tiles) + "·".repeat(max_tiles - tiles), Style { color: :cyan })

  placed = shift.traffic.cones.size
  frame.put(18, 0, "Cones", Style {})
  frame.put(24, 0, "▲".repeat(max_cones - placed) + "·".repeat(placed), Style {
    color: palette.orange,
  })
}

fn draw_clock(edit frame: Frame, shift: Shift) {
  seconds = shift.seconds_left()
  style = Style { color: if shift.flow() is :rush_hour { :red } else { :usual }, bold: true }
  frame.put(75, 0, "{seconds / 60}:{(seconds % 60).zero_pad(2)}", style)
  if shift.flow() is :rush_hour { frame.put(64, 0, "Rush hour", style) }
}

table notice_text(notice: Notice) -> Str {
  :out_of_tiles                 => "You're out of tiles. Go back to the curb for more."
  :cannot_lay(:no_hole)         => "Stand in a pothole to lay a tile."
  :cannot_lay(:already_tiled)   => "There's a tile here already."
  :cannot_cone(:none_left)      => "All three cones are out. Stand by one and press c to lift it."
  :cannot_cone(:none_out)       => "No cone is out. Press c to put one down."
  :cannot_cone(:here_already)   => "There's a cone here already."
  :cannot_cone(:not_in_lane)    => "A cone has to go inside a lane."
  :cannot_cone(:last_open_lane) => "The road stays open! One lane has to be free of cones."
  :cannot_cone(:in_the_way)     => "A car is already using that part of the lane."
  :near_miss                    => "HONK! You dive for the curb, and need a moment."
  :tile_ruined                  => "Crunch! A wheel went through wet work."
  :picture_whole                => "Bravo! That picture is whole, and counts double."
}

// Describes what's underfoot, if that's a hole, and otherwise the road.
fn advice(shift: Shift) -> Text {
  if shift.phase is not :working { return "The cones are packed. Will the last tiles survive?" }

  spot = shift.potholes.spot_at(shift.artist.cell) else {
    if shift.traffic.has_stuck_driver() { return "Drivers are stuck behind your cones. Move one." }
    if stops.has_long_queue(shift.traffic) {
      return "Drivers are queuing. Leave your cones be, and they'll clear."
    }

    return "Wheels run on the dark tracks. A cone keeps cars off the dots behind it."
  }

  picture = spot.picture
  state: Text = match spot.tile {
    :bare | :ruined =>
      "a tile here sets in {shift.conditions.setting_ticks(picture)} undisturbed ticks"
    :wet(left) => "this tile sets in {left.with_noun("tick", "ticks")}"
    :permanent => "this tile is permanent"
  }

  "The {picture.name} ({shift.potholes.surviving(picture)} of {shift.potholes.size_of(picture)} set): {state}."
}
