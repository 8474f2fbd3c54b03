// Whole shifts, played by a bot at a person's speed, and watched by a referee and a warden.
import random
import ./app { App }
import ./artist { Direction }
import ./bot
import ./conditions { Conditions }
import ./day { Day }
import ./referee { Referee }
import ./road { Cell }
import ./score
import ./screens
import ./shift { Action, Shift }
import ./sight { Sight }
import ./traffic_warden { Warden }

// A player who `quits` packs up as soon as six tiles are wet.
fn play(
  street: Int,
  player: fn(Shift) -> Action?,
  quits: Bool = false,
  conditions: Conditions = Conditions {},
  keys_per_second: Int = 5,
) -> Shift {
  var app = App.new(u64(street), conditions)
  var referee = Referee(conditions)
  var warden = Warden(app.shift)
  while app.shift.phase is not :over {
    if bot.has_key_due(app.shift, keys_per_second) and player(app.shift) is some(action) {
      app.act(action)
      referee.see_action(app.shift)
      warden.see_action(action, app.shift)
    }

    if quits and app.shift.potholes.spots.count(spot => spot.tile is :wet(_)) >= 6 {
      app.pack_up()
      warden.see_packing_up()
    }

    app.tick()
    referee.see_tick(app.shift)
    warden.see_tick(app.shift)

    // That's four minutes, and the time that the slowest tile takes.
    expect app.shift.ticks <= 4800 + if conditions.has_rain { 320 } else { 160 }
  }

  referee.see_closing_view(screens.draw(app), app.shift)
  app.shift
}

test "without cones only the narrow pictures survive whole, and with them most do" {
  street = each(1..=6)
  careless = play(street, shift => bot.choose(shift, uses_cones: false))
  careful = play(street, shift => bot.choose(shift, uses_cones: true))
  expect careless.potholes.holes.all(hole => {
    careless.potholes.is_whole(hole.picture) == hole.picture.is_narrow()
  })

  expect careful.potholes.whole_pictures() >= 7
  expect score.total(careful) > score.total(careless)
}

test "a whole street can be mended, and the time to spare is paid" {
  shift = play(1, now => bot.choose(now, uses_cones: true))
  expect shift.potholes.whole_pictures() == 9 and shift.seconds_to_spare() == 41
  expect score.total(shift) == 4100 + 41 * 20
}

test "the rules hold for a player who drops cones and wanders at random" {
  street = each(1..=6)
  var rng = random.new(street)
  shift = play(street, now => match rng.below(12) {
    // It starts without cones, which could otherwise shelter all its work by chance.
    0 if now.ticks >= 600 => :use_cone
    1 | 2 => :step(Direction.all[rng.below(4)])
    else => bot.choose(now, uses_cones: false)
  })

  expect shift.tiles_ruined > 0
}

test "the rules hold in rain, for a careful player and a careless one" {
  uses_cones = each(true, false)
  shift = play(2, now => bot.choose(now, uses_cones), conditions: Conditions { has_rain: true })
  expect shift.potholes.whole_pictures() >= 3 and (uses_cones or shift.tiles_ruined > 0)
}

test "with trucks about, the narrow pictures need cones too" {
  (uses_cones, has_rain) = (each(true, false), each(true, false))
  conditions = Conditions { has_rain, has_trucks: true }
  shift = play(3, now => bot.choose(now, uses_cones), conditions: conditions)
  whole = shift.potholes.whole_pictures()
  expect if uses_cones { whole >= 6 } else { whole < 3 }
}

test "a player at eight keys a second can reach each goal of week 1" {
  day = each(Day.all)
  shift = play(
    Int(day) + 1,
    now => bot.choose(now, uses_cones: true),
    conditions: day.conditions,
    keys_per_second: 8,
  )
  expect shift.potholes.whole_pictures() >= day.goal
}

test "the rules hold for a player who packs up early, with wet tiles on the road" {
  shift = play(each(1..=6), now => bot.choose(now, uses_cones: true), quits: true)
  expect shift.ticks < 4800 and not shift.potholes.are_all_mended()
}

test "the screen shows every car, cone and tile as it is, all through a minute's work" {
  (street, is_hard) = each((1, false), (2, false), (5, true))
  conditions = Conditions { has_rain: is_hard, has_trucks: is_hard }
  var app = App.new(u64(street), conditions), merging = 0, braking = 0
  app.resume()
  for tick in 0..1200 {
    if tick % 4 == 0 and bot.choose(app.shift, uses_cones: true) is some(action) { app.act(action) }
    app.tick()
    if tick % 13 != 0 { continue }
    frame = screens.draw(app)
    Sight(frame, top: 2).expect_street(app.shift)
    expect frame.text().contains("Score {score.total(app.shift)} ")
    visible = app.shift.traffic.cars.filter(car => 0 <= car.tail < road.length)
    merging += visible.count(car => car.is_merging())
    braking += visible.count(car => car.is_braking)
  }

  expect merging > 0 and braking > 0 and app.shift.potholes.whole_pictures() > 0
}

// Each errand is a cell to walk to, and how much longer than five seconds it has.
fn run_errands(street: u64, errands: [(Cell, u8)], task_of: fn(Int) -> Action) {
  var shift = Shift.new(street), warden = Warden(shift)
  for index, (goal, ticks) in errands {
    task = task_of(index)
    var is_done = false
    for _ in 0..100 + Int(ticks) {
      if not is_done and bot.go_and(shift, goal, task) is some(action) {
        _ = shift.act(action)
        warden.see_action(action, shift)
        is_done = action == task
      }

      _ = shift.tick()
      warden.see_tick(shift)
    }
  }
}

test "the rules hold wherever and whenever a player moves cones" (
  street: u64,
  errands: [(Cell, u8); 8],
) {
  run_errands(street, errands, _ => :use_cone)
}

test "the rules hold wherever and whenever a player brings cones" (
  street: u64,
  errands: [(Cell, u8); 8],
) {
  run_errands(street, errands, index => if index is 0 | 1 | 4 { :use_cone } else { :bring_cone })
}

test "the rules hold on each day for a player who presses b at random as they work" {
  day = each(Day.all)
  var rng = random.new(Int(day))
  shift = play(
    Int(day) + 1,
    now => match rng.below(12) {
      0 if now.traffic.cones.size <= Int(day) % 3 => :use_cone
      1 | 2 => :bring_cone
      3 => :step(Direction.all[rng.below(4)])
      else => bot.choose(now, uses_cones: false)
    },
    conditions: day.conditions,
  )

  expect shift.tiles_ruined > 0
}
