// Whole shifts, played by a bot at a person's speed, and watched by a referee and a warden.
import random
import extra/tui { Frame }
import ./app { App }
import ./artist { Direction }
import ./conditions { Conditions }
import ./cone { Cone }
import ./day { Day }
import ./potholes { Hole }
import ./road { Cell, Column, Row, curb_row }
import ./score
import ./screens
import ./shift { Action, Shift }
import ./sight { Sight }
import ./traffic_warden { Warden }

fn is_dangerous(shift: Shift, cell: Cell) -> Bool {
  shift.traffic.cars.any(car => {
    is_stopped_by_cone = shift.traffic.cones.any(cone => {
      car.holds(cone.lane) and car.nose() < cone.cell.x <= cell.x
    })

    reach = if is_stopped_by_cone { 0 } else { 20 / car.pace }
    car.top() <= cell.y <= car.bottom() and car.tail <= cell.x <= car.nose() + reach
  })
}

// Drivers queue and merge just before a cone, so it's safer to cross its lane just after it.
fn crossing(shift: Shift, goal: Cell) -> Int {
  (from, to) = (shift.artist.cell.y / 5, goal.y / 5)
  in_the_way = shift.traffic.cones.filter(cone => {
    min(from, to) <= cone.lane <= max(from, to)
      and cone.lane != to
      and cone.cell.x - goal.x is 0..12
  })

  in_the_way.map(cone => min(cone.cell.x + 1, road.length - 1)).max() else goal.x
}

// Walks along and then across, and waits on the painted lines for a gap.
pub fn walk(shift: Shift, goal: Cell) -> Action? {
  here = shift.artist.cell
  column = crossing(shift, goal)
  direction: Direction = if here.x != column {
    if here.x < column { :right } else { :left }
  } else if here.y < goal.y {
    :down
  } else {
    :up
  }

  next = try shift.artist.cell_toward(direction)
  if is_dangerous(shift, next) { none } else { :step(direction) }
}

pub fn go_and(shift: Shift, goal: Cell, action: Action) -> Action? {
  if shift.artist.cell == goal { action } else { walk(shift, goal) }
}

fn cone_cell(hole: Hole) -> Cell {
  Cell { x: Column(hole.corner.x - 1), y: Row(road.top_row(hole.lane) + 2) }
}

fn protects_wet_work(shift: Shift, cone: Cone) -> Bool {
  shift.potholes.spots.any(spot => {
    spot.tile is :wet(_)
      and road.lane_at(spot.cell.y) is some(lane)
      and cone.shelters(lane, spot.cell.x, spot.cell.x)
  })
}

// Mends the holes one by one. With cones, it shelters each, and fetches a cone that's idle if it
// must. It leaves alone all but the first `holes`.
pub fn choose(shift: Shift, uses_cones: Bool, holes: Int = 9) -> Action? {
  here = shift.artist.cell
  if is_dangerous(shift, here) {
    return :step(if here.y % 5 <= 2 { :up } else { :down })
  }

  if shift.artist.tiles == 0 { return walk(shift, Cell { ..here, y: curb_row }) }

  // Without a cone, it's no use trying a ruined cell again.
  todo =
    shift.potholes.spots.filter(spot => spot.tile is :bare or (uses_cones and spot.tile is :ruined))
  picture = (try todo.first()).picture
  hole = try shift.potholes.holes.first_items(holes)
    .first_where(each_hole => each_hole.picture == picture)
  if uses_cones {
    // Two cones jam the last lane, so a cone that has done its job is fetched at once.
    (ours, others) =
      (cone_cell(hole), shift.traffic.cones.filter(cone => cone.cell != cone_cell(hole)))
    if others.first_where(cone => not protects_wet_work(shift, cone)) is some(idle) {
      return go_and(shift, idle.cell, :use_cone)
    }

    if others.size == shift.traffic.cones.size { return go_and(shift, ours, :use_cone) }
  }

  nearest = try todo
    .filter(spot => spot.picture == picture)
    .min_by(spot => { (spot.cell.x - here.x).abs() + (spot.cell.y - here.y).abs() })
  go_and(shift, nearest.cell, :lay_tile)
}

// Keeps its own account of each tile, from the spec's words, and calls none of the game's rules.
type Referee {
  conditions: Conditions,
  // For each cell that has a tile in it, the tick at which that will be permanent.
  sets_at: Map<(Int, Int), Int> = Map(),
  laid_since_curb: Int = 0,
  tiles_ruined: Int = 0,
}

fn Referee.see_action(edit self, shift: Shift) {
  here = shift.artist.cell
  if here.y == 16 { @laid_since_curb = 0 }
  spot = shift.potholes.spots.first_where(each_spot => each_spot.cell == here) else return
  if spot.tile is :wet(_) and not @sets_at.has((here.x, here.y)) {
    slowness = if @conditions.has_rain { 2 } else { 1 }
    @sets_at[(here.x, here.y)] = shift.ticks + spot.picture.setting_ticks * slowness
    @laid_since_curb += 1
    expect @laid_since_curb <= 8
  }
}

fn Referee.see_tick(edit self, shift: Shift) {
  if shift.artist.cell.y == 16 { @laid_since_curb = 0 }
  for car in shift.traffic.cars {
    top = [1, 6, 11][car.lane] + car.offset
    for x in [car.tail + 1, car.tail + car.model.length - 2] {
      is_full_axle = car.model is :short_truck | :long_truck and x == car.tail + 1
      for y in top..=top + 3 {
        if top < y < top + 3 and not is_full_axle { continue }
        if @sets_at.get((x, y)) is some(tick) and tick >= shift.ticks {
          _ = @sets_at.swap_remove((x, y))
          @tiles_ruined += 1
        }
      }
    }
  }

  for spot in shift.potholes.spots {
    if @sets_at.get((spot.cell.x, spot.cell.y)) is some(tick) {
      expect spot.tile == if tick > shift.ticks { :wet(tick - shift.ticks) } else { :permanent }
    } else {
      expect spot.tile is :bare | :ruined
    }
  }
}

// The pictures and the score have to be those of the tiles that the referee saw survive.
fn Referee.see_closing_view(self, frame: Frame, shift: Shift) {
  survivors = @sets_at.keys().map(((x, y)) => Cell { x: Column(x), y: Row(y) })
  Sight(frame, top: 2).expect_mosaics(shift.potholes.holes, survivors)

  var points = 0, whole = 0
  for hole in shift.potholes.holes {
    pieces = hole.picture.pieces()
    count = pieces.count(piece => {
      @sets_at.has((hole.corner.x + piece.column, hole.corner.y + piece.row))
    })

    if count == pieces.size { whole += 1 }
    points += count * [30, 20, 10][hole.lane] * if count == pieces.size { 2 } else { 1 }
  }

  spare = if whole == 9 { max(4800 - shift.ticks, 0) / 20 } else { 0 }
  bonus: Text = if spare > 0 { " with {spare} s to spare" } else { "" }
  expect frame.text().contains("Score {points + spare * 20}{bonus}   {whole} whole picture")
  expect frame.text().contains("   {@tiles_ruined} tile")
  expect frame.text().contains("   {shift.near_misses} dive")
  expect frame.text().contains("The city declares it a gallery.") == (whole == 9)
}

// Spreads that many keys evenly over each second.
pub fn has_key_due(shift: Shift, keys_per_second: Int) -> Bool {
  shift.ticks * keys_per_second % 20 < keys_per_second
}

// A player who `quits` packs up as soon as six tiles are wet.
fn play(
  street: Int,
  player: fn(Shift) -> Action?,
  quits: Bool = false,
  conditions: Conditions = Conditions {},
  keys_per_second: Int = 5,
) -> Shift {
  var app = App.new(u64(street), conditions)
  var referee = Referee { conditions }
  var warden = Warden(app.shift)
  while app.shift.phase is not :over {
    if has_key_due(app.shift, keys_per_second) and player(app.shift) is some(action) {
      app.act(action)
      referee.see_action(app.shift)
      warden.see_action(action, app.shift)
    }

    if quits and app.shift.potholes.spots.count(spot => spot.tile is :wet(_)) >= 6 {
      app.pack_up()
      warden.see_packing_up()
    }

    app.tick()
    referee.see_tick(app.shift)
    warden.see_tick(app.shift)

    // That's four minutes, and the time that the slowest tile takes.
    expect app.shift.ticks <= 4800 + if conditions.has_rain { 320 } else { 160 }
  }

  referee.see_closing_view(screens.draw(app), app.shift)
  app.shift
}

test "without cones only the narrow pictures survive whole, and with them most do" {
  street = each(1..=6)
  careless = play(street, shift => choose(shift, uses_cones: false))
  careful = play(street, shift => choose(shift, uses_cones: true))
  expect careless.potholes.holes.all(hole => {
    careless.potholes.is_whole(hole.picture) == hole.picture.is_narrow()
  })

  expect careful.potholes.whole_pictures() >= 7
  expect score.total(careful) > score.total(careless)
}

test "a whole street can be mended, and the time to spare is paid" {
  shift = play(1, now => choose(now, uses_cones: true))
  expect shift.potholes.whole_pictures() == 9 and shift.seconds_to_spare() == 41
  expect score.total(shift) == 4100 + 41 * 20
}

test "the rules hold for a player who drops cones and wanders at random" {
  street = each(1..=6)
  var rng = random.new(street)
  shift = play(street, now => match rng.below(12) {
    // It starts without cones, which could otherwise shelter all its work by chance.
    0 if now.ticks >= 600 => :use_cone
    1 | 2 => :step(Direction.all[rng.below(4)])
    else => choose(now, uses_cones: false)
  })

  expect shift.tiles_ruined > 0
}

test "the rules hold in rain, for a careful player and a careless one" {
  uses_cones = each(true, false)
  shift = play(2, now => choose(now, uses_cones), conditions: Conditions { has_rain: true })
  expect shift.potholes.whole_pictures() >= 3 and (uses_cones or shift.tiles_ruined > 0)
}

test "with trucks about, the narrow pictures need cones too" {
  (uses_cones, has_rain) = (each(true, false), each(true, false))
  conditions = Conditions { has_rain, has_trucks: true }
  shift = play(3, now => choose(now, uses_cones), conditions: conditions)
  whole = shift.potholes.whole_pictures()
  expect if uses_cones { whole >= 6 } else { whole < 3 }
}

test "a player at eight keys a second can reach each goal of week 1" {
  day = each(Day.all)
  shift = play(
    Int(day) + 1,
    now => choose(now, uses_cones: true),
    conditions: day.conditions(),
    keys_per_second: 8,
  )
  expect shift.potholes.whole_pictures() >= day.goal
}

test "the rules hold for a player who packs up early, with wet tiles on the road" {
  shift = play(each(1..=6), now => choose(now, uses_cones: true), quits: true)
  expect shift.ticks < 4800 and not shift.potholes.are_all_mended()
}

test "the screen shows every car, cone and tile as it is, all through a minute's work" {
  (street, is_hard) = each((1, false), (2, false), (5, true))
  conditions = Conditions { has_rain: is_hard, has_trucks: is_hard }
  var app = App.new(u64(street), conditions), merging = 0, braking = 0
  app.resume()
  for tick in 0..1200 {
    if tick % 4 == 0 and choose(app.shift, uses_cones: true) is some(action) { app.act(action) }
    app.tick()
    if tick % 13 != 0 { continue }
    frame = screens.draw(app)
    Sight(frame, top: 2).expect_street(app.shift)
    expect frame.text().contains("Score {score.total(app.shift)} ")
    visible = app.shift.traffic.cars.filter(car => 0 <= car.tail < road.length)
    merging += visible.count(car => car.is_merging())
    braking += visible.count(car => car.is_braking)
  }

  expect merging > 0 and braking > 0 and app.shift.potholes.whole_pictures() > 0
}

// Each errand is a cell to walk to, and how much longer than five seconds it has.
fn run_errands(street: u64, errands: [(Cell, u8)], task_of: fn(Int) -> Action) {
  var shift = Shift.new(street), warden = Warden(shift)
  for index, (goal, ticks) in errands {
    task = task_of(index)
    var is_done = false
    for _ in 0..100 + Int(ticks) {
      if not is_done and go_and(shift, goal, task) is some(action) {
        _ = shift.act(action)
        warden.see_action(action, shift)
        is_done = action == task
      }

      _ = shift.tick()
      warden.see_tick(shift)
    }
  }
}

test "the rules hold wherever and whenever a player moves cones" (
  street: u64,
  errands: [(Cell, u8); 8],
) {
  run_errands(street, errands, _ => :use_cone)
}

test "the rules hold wherever and whenever a player brings cones" (
  street: u64,
  errands: [(Cell, u8); 8],
) {
  run_errands(street, errands, index => if index is 0 | 1 | 4 { :use_cone } else { :bring_cone })
}

test "the rules hold on each day for a player who presses b at random as they work" {
  day = each(Day.all)
  var rng = random.new(Int(day))
  shift = play(
    Int(day) + 1,
    now => match rng.below(12) {
      0 if now.traffic.cones.size <= Int(day) % 3 => :use_cone
      1 | 2 => :bring_cone
      3 => :step(Direction.all[rng.below(4)])
      else => choose(now, uses_cones: false)
    },
    conditions: day.conditions(),
  )

  expect shift.tiles_ruined > 0
}
