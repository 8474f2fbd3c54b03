import extra/tui { Color }
import ./app { app_with_notice }
import ./bot
import ./conditions { Conditions }
import ./darts { Dart }
import ./job { Job }
import ./potholes { Hole, Potholes }
import ./road { Cell, Column, Row }
import ./samples { job_with_unsaved_day, week_with }
import ./shift { Action }
import ./sight { Sight }
import ./stopwatch { Stopwatch }

// Returns the color of that text, or none if it isn't on that row.
fn color_of(frame: Frame, row: Int, text: Str) -> Color? {
  frame.runs()[row].first_where(run => run.text.contains(text))?.style.color
}

test "each notice says its own reason, fits on the screen, and is red unless it's praise" {
  (notice, words) = each(
    (Notice.out_of_tiles, "out of tiles"),
    (:cannot_lay(:no_hole), "in a pothole"),
    (:cannot_lay(:already_tiled), "here already"),
    (:cannot_cone(:none_left), "three cones"),
    (:cannot_cone(:none_out), "No cone is out"),
    (:cannot_cone(:here_already), "a cone here"),
    (:cannot_cone(:not_in_lane), "inside a lane"),
    (:cannot_cone(:last_open_lane), "stays open"),
    (:cannot_cone(:in_the_way), "A car"),
    (:near_miss, "dive"),
    (:tile_ruined, "wet work"),
    (:picture_whole, "is whole"),
  )

  expect notice_text(notice).contains(words) and notice_text(notice).char_count() <= columns
  expect color_of(at_work(app_with_notice(notice)), 21, notice_text(notice))
    == some(if notice is :picture_whole { :green } else { :red })
}

expect notice_text(:picture_whole) == "Bravo! That picture is whole, and counts double."

test "the advice has the terminal's usual color" {
  expect color_of(at_work(App.new(1)), 21, "Wheels run") == some(:usual)
}

test "rush hour is announced when a minute is left, and turns the clock red" {
  var app = App.new(1)
  for _ in 0..3599 { app.tick() }
  expect not at_work(app).text().contains("Rush hour")
  expect color_of(at_work(app), 0, "1:01") == some(:usual)
  app.tick()
  expect at_work(app).text().contains("Rush hour  1:00")
  expect color_of(at_work(app), 0, "1:00") == some(:red)
}

test "a shift that's all rush hour says so from the start" {
  expect at_work(App.new(4, Conditions { is_all_rush_hour: true }))
    .text()
    .contains("Rush hour  4:00")
}

test "the potholes win only if no picture is whole" {
  whole = each(0..=9)
  expect review(whole).contains("potholes win") == (whole == 0)
}

test "a closing view is headed by what the street makes of its whole pictures" {
  (whole, words) = each(
    (1, "A passer-by stops to take a photo."),
    (2, "A passer-by stops to take a photo."),
    (3, "The neighbors come out to look."),
    (5, "The neighbors come out to look."),
    (6, "You make the evening news."),
    (8, "You make the evening news."),
  )

  expect street_and_results(7, samples.outcome(whole, 0)).text().lines()[0].trim()
    == "Street 7: {words}"
}

test "a closing view counts one of each thing in the singular" {
  outcome = Outcome { ..samples.outcome(1, 100), tiles_ruined: 1, near_misses: 1 }
  results = street_and_results(7, outcome).text().lines()[21]
  expect results.ends_with("   1 whole picture   1 tile ruined   1 dive")
}

test "a day's verdict is green if the try passed, and red if it didn't" {
  (whole, words, color) = each((4, "This try passed", Color.green), (3, "hasn't passed", :red))
  var frame = Frame.new((columns, rows))
  draw_verdict(edit frame, Job.new(week_with([])), samples.outcome(whole, 100))
  expect color_of(frame, 1, words) == color
}

test "under their title, the instructions show six whole pictures in their own colors" {
  (app, title, top) = each((App.new(7), 1, 3), (App.for_job(Job.new(week_with([100]))), 0, 1))
  var holes = List<Hole>()
  for index, picture in [Picture.heart, :boat, :cat, :tulip, :moon, :toadstool] {
    holes.push(Hole { picture, lane: 0, corner: Cell { x: Column(3 + index * 6), y: Row(top) } })
  }

  frame = instructions(app)
  expect frame.text().lines()[title].contains("M O S A I C")
  Sight(frame).expect_mosaics(holes, Potholes.new(holes).spots.map(spot => spot.cell))
}

const stuck_words = "Drivers are stuck behind your cones. Move one."

fn App.line(self) -> Text { at_work(self).text().lines()[message_row].trim() }

fn App.wait(edit self, ticks: Int) {
  for _ in 0..ticks { @tick() }
}

fn App.is_car_at(self, lane: Int, nose: Int) -> Bool {
  @shift.traffic.cars.any(car => car.lane == lane and car.nose() == nose)
}

// The middle lane's dots run alongside the driver who'll stop at the fast lane's cone.
fn app_with_dead_end() -> App {
  var app = App.new(7)
  bot.use_cone_at(edit app, Cell { x: 18, y: 3 })
  bot.use_cone_at(edit app, Cell { x: 7, y: 8 })
  bot.walk_to(edit app, Cell { x: 7, y: 16 })
  expect app.shift.traffic.cones.size == 2
  while not app.is_car_at(0, 13) {
    expect app.line().starts_with("Wheels run")
    app.tick()
  }

  app
}

test "the player is told of a stuck driver, while the other lanes' cars keep passing" {
  var app = app_with_dead_end(), homes = List<Int>()
  for _ in 0..60 {
    app.wait(19)
    expect app.line() == stuck_words and app.is_car_at(0, 13)
    passing = app.shift.traffic.cars.filter(car => car.tail > 30)
    for car in passing { homes.push(car.home else car.lane) }
  }

  expect homes.last_items(10).has(1) and homes.last_items(10).has(2)
}

test "messages and the hole underfoot come before the words about stuck drivers" {
  var app = app_with_dead_end()
  app.act(:lay_tile)
  expect app.line() == "Stand in a pothole to lay a tile."
  app.wait(41)
  expect app.line() == stuck_words

  hole = app.shift.potholes.holes[2]
  bot.walk_to(edit app, Cell { x: Column(hole.corner.x + 1), y: Row(hole.corner.y + 1) })
  expect app.line().starts_with("The {hole.picture.name} (0 of") and app.is_car_at(0, 13)
}

test "when the cone in their way is lifted, the words go and the stuck driver moves" {
  var app = app_with_dead_end()
  wait = each(0, 1200, 3700)
  app.wait(wait)
  bot.use_cone_at(edit app, Cell { x: 7, y: 8 })
  expect app.shift.traffic.cones.size == 1
  expect app.line().starts_with(if wait == 0 { "Wheels run" } else { queuing_words })

  lifted_at = app.shift.ticks
  while app.is_car_at(0, 13) and app.shift.ticks <= lifted_at + 400 { app.tick() }
  expect app.shift.ticks <= lifted_at + 400
}

test "drivers who only wait their turn aren't called stuck" {
  var app = App.new(7)
  bot.use_cone_at(edit app, Cell { x: 20, y: 3 })
  bot.use_cone_at(edit app, Cell { x: 20, y: 8 })
  bot.walk_to(edit app, Cell { x: 20, y: 16 })
  expect app.shift.traffic.cones.size == 2
  for _ in 0..60 {
    app.wait(19)
    expect app.line().starts_with("Wheels run")
  }
}

// Stands at the corner of the slow lane's narrow hole, and returns that cell.
fn App.go_to_narrow_hole(edit self) -> Cell {
  holes = @shift.potholes.holes.filter(hole => hole.lane == 2 and hole.picture.is_narrow())
  bot.walk_to(edit self, holes[0].corner)
  @shift.artist.cell
}

fn App.look_at(self, cell: Cell) -> Text { Sight(at_work(self), top: street_row).text_at(cell) }

test "in rain a narrow hole's tile is stated to take 200 ticks, and does" {
  var app = App.new(2, Conditions { has_rain: true })
  cell = app.go_to_narrow_hole()
  expect app.line().contains("a tile here sets in 200 undisturbed ticks")
  for action in [Action.lay_tile, :step(:down), :step(:down), :step(:down)] { app.act(action) }
  expect app.look_at(cell) == "10"
  for tick in 1..=200 {
    app.tick()
    expect app.shift.potholes.spot_at(cell)?.tile
      == some(if tick < 200 { :wet(200 - tick) } else { :permanent })
    if tick is 19 | 20 {
      expect app.look_at(cell) == if tick == 19 { "10" } else { "~9" }
    }
  }
}

test "in rain the closing view waits for a tile that's laid in the last second" {
  var app = App.new(2, Conditions { has_rain: true })
  cell = app.go_to_narrow_hole()
  bot.walk_to(edit app, Cell { x: cell.x, y: 15 })
  while app.shift.seconds_left() > 1 { app.tick() }
  for action in [Action.step(:up), :step(:up), :step(:up), :lay_tile] { app.act(action) }
  expect app.shift.artist.cell == cell
  app.wait(199)
  expect app.shift.phase is :packed_up and app.shift.ticks > 4960
  app.tick()
  expect app.shift.phase is :over
  Sight(closing_view(app), top: street_row).expect_mosaics(app.shift.potholes.holes, [cell])
}

test "the instructions and the help line name b, with nothing cut off or overwritten" {
  passed = each(0..=5)
  var app = if passed == 5 {
    App.new(7)
  } else {
    App.for_job(Job.new(week_with(List.filled(passed, 100))))
  }

  has_started = each(false, true)
  if has_started { app.resume() }

  // Each line of the text is there whole, with nothing else on its row, and then the prompt.
  shown = instructions(app).text().lines().map(line => line.trim())
  expect instructions(app).columns == 80 and shown.size == 24
  text = how_to_play.lines().map(line => line.trim())
  top = shown.find(text[0]) else panic("the text is missing")
  expect shown[top..top + text.size] == text and shown[23].ends_with("q: quit")
  expect shown.has("b        Bring the cone that has been out longest to where you stand.")
  if app.job is some(job) { expect shown.has(briefing(job.day)) }

  expect at_work(app).text().lines()[23].trim()
    == "arrows or wasd: move   space: lay a tile   c: cone   b: bring a cone   p: pause"
}

// Returns the lines of each screen that can say "Not saved.", on the day after the last kept one.
fn screens_that_warn(job: Job) -> List<List<Text>> {
  var app = App.for_job(job)
  var frames: List<Frame> = [instructions(app), closing_view(app)]
  if job.is_at_show {
    frames.push(show(job))
  } else {
    app.resume()
    app.pause()
    frames.push(instructions(app))
  }

  frames.map(frame => frame.text().lines().map(line => Text(line.trim())))
}

test "the reason for an unsaved day is cut to fit a line that was blank, and nothing else changes" {
  var job = job_with_unsaved_day(List.filled(each(1..=5), 100))
  job.go_on()
  (reason, warning) = each(
    (Text("the disk is full"), Text("Not saved. Reason: the disk is full")),
    ("x".repeat(61), "Not saved. Reason: {"x".repeat(61)}"),
    ("x".repeat(62), "Not saved. Reason: {"x".repeat(60)}…"),
  )

  job.note_failed_save(reason)
  unsaved = screens_that_warn(job)
  job.mark_saved()
  for index, saved in screens_that_warn(job) {
    expect unsaved[index].count(line => line == warning) == 1
    expect unsaved[index].map(line => if line == warning { Text() } else { line }) == saved
  }
}

const queuing_words = "Drivers are queuing. Leave your cones be, and they'll clear."

fn App.dart_until(edit self, tick: Int, moves: [Dart]) {
  while @shift.ticks < tick { darts.tick(edit self, moves) }
}

// Returns the ticks for which the car at these columns has stood, in or leaving the fast lane.
fn App.stop_at(self, tail: Int, nose: Int) -> Int? {
  @shift.traffic.cars.first_where(
    car => car.is_in(0, tail, tail) and car.nose() == nose
  )?.ticks_stood
}

const spoiled_gap: List<Dart> = [
  (567, :use_cone, 38, 8),
  (674, :use_cone, 35, 3),
  (1584, :use_cone, 24, 3),
  (1763, :bring_cone, 17, 3),
]

test "once a car in sight has stood for more than 20 seconds, the line says drivers are queuing" {
  var app = App.new(7)
  var stopwatch = Stopwatch(app.shift.traffic.cars)
  while app.shift.ticks < 1900 {
    darts.tick(edit app, spoiled_gap)
    stopwatch.see_tick(app.shift.traffic.cars, app.shift.traffic.cones)
    is_due = stopwatch.cars.any(timed => timed.stood > 400 and timed.car.nose() >= 0)
    expect (advice(app.shift) == queuing_words) == is_due

    tick = app.shift.ticks
    if tick is 1393..=1866 { expect app.stop_at(3, 7) == tick - 1393 }
    if tick == 1867 { expect app.stop_at(3, 7) is none }
    if tick == 1700 { expect app.line().starts_with("Wheels run") }
    if tick == 1830 { expect app.line() == queuing_words }
  }
}

test "the line says so however often the cones move, and stops when the queue has cleared" {
  moves: List<Dart> = [
    (252, :use_cone, 35, 3),
    (293, :use_cone, 33, 8),
    (1042, :use_cone, 22, 3),
    (1166, :bring_cone, 24, 8),
    (1246, :bring_cone, 10, 3),
    (1306, :bring_cone, 16, 3),
    (1658, :bring_cone, 16, 8),
  ]

  var app = App.new(7)
  for tick in [1400, 1600, 1631] {
    app.dart_until(tick, moves)
    expect app.stop_at(11, 15) == tick - 921 and app.line() == queuing_words
  }

  app.dart_until(2200, moves)
  expect app.line().starts_with("Wheels run")
}

test "messages, the hole underfoot and packing up come before the words about queuing" {
  var app = App.new(7)
  app.dart_until(1800, spoiled_gap)
  app.act(:lay_tile)
  expect app.line() == "Stand in a pothole to lay a tile."
  app.wait(41)
  expect app.line() == queuing_words

  hole = app.shift.potholes.holes[2]
  darts.run_to(edit app, Cell { x: Column(hole.corner.x + 1), y: Row(hole.corner.y + 1) })
  expect app.line().starts_with("The {hole.picture.name} (0 of")
  app.pack_up()
  expect app.line().starts_with("The cones are packed") and stops.has_long_queue(app.shift.traffic)
}

test "the words about stuck drivers come first, and a long stop out of sight gets none" {
  var app = App.new(7)
  nose = each(-1, 0)
  app.dart_until(900, [(0, :use_cone, nose + 5, 3), (25, :use_cone, 0, 8)])
  expect app.line() == stuck_words

  app.dart_until(901, [(900, :use_cone, 0, 8)])
  expect app.shift.traffic.cars.any(car => car.nose() == nose and car.ticks_stood > 400)
  expect app.line().starts_with(if nose == 0 { queuing_words } else { "Wheels run" })
}
