// Playing a day of the week: its goal, passing it, and going on to the next.
import system { FakeDisk }
import ./day { Day }
import ./game { Game }
import ./samples { week_with }

with Fs, Disk, FileInfo, FileControl = FakeDisk.new()

test "each day opens paused, on its goal and what it brings" {
  (passed, goal, brings) = each(
    (0, "Monday of week 1. Goal: 4 whole pictures.", "Nothing new"),
    (1, "Tuesday of week 1. Goal: 5 whole pictures.", "Rain: every tile takes twice as long"),
    (2, "Wednesday of week 1. Goal: 6 whole pictures.", "Trucks: their rear wheels"),
    (3, "Thursday of week 1. Goal: 6 whole pictures.", "Rush hour from the first second."),
    (4, "Friday of week 1. Goal: 7 whole pictures.", "Rain, trucks, and rush hour"),
  )

  var game = Game.of_week(week_with(List.filled(passed, 100)))
  game.wait(5)
  screen = game.screen()
  expect screen.contains(goal) and screen.contains(brings) and game.app.shift.ticks == 0
  expect screen.contains("enter: start work on street {passed + 1} ")
  expect game.press("\r").contains("Rush hour  4:00") == (passed >= 3)
}

test "Monday is street 1 as it has always been" {
  var monday = Game.of_week(), single = Game.new()
  _ = monday.press("\r")
  for _ in 0..100 {
    expect monday.screen().lines()[2..] == single.screen().lines()[2..]
    monday.wait(1)
    single.wait(1)
  }

  expect monday.app.shift.traffic.cars == single.app.shift.traffic.cars
  expect single.screen().lines()[1].is_blank()
}

test "at work I see the day, and my whole pictures against the goal" {
  var game = Game.of_week(week_with([100]))
  expect game.press("\r").contains("Tuesday: 0 of 5 whole pictures")
  game.mend(2)
  expect game.screen().contains("Tuesday: 2 of 5 whole pictures")
}

test "short of the goal, n is neither offered nor works, and r plays the day again at once" {
  var game = Game.of_week()
  _ = game.press("\r")
  view = game.end_with(each(0, 3))
  expect view.contains("This try hasn't passed") and view.contains("r: this day again   q: quit")
  game.wait(20)
  expect game.press("n") == view
  screen = game.press("r")
  expect screen.contains("Monday: 0 of 4") and screen.contains("4:00") and game.app.street == 1
}

test "r keeps the day's rain, trucks and rush hour" {
  var game = Game.of_week(week_with([100; 4]))
  start = game.press("\r")
  _ = game.end_with(0)
  expect game.press("r") == start and game.app.shift.conditions == Day.friday.conditions
}

test "once a try has passed, n opens the next day, even after a worse one" {
  var game = Game.of_week()
  _ = game.press("\r")
  view = game.end_with(4)
  expect view.contains("This try passed") and view.contains("n: Tuesday")
  if each(false, true) {
    _ = game.press("r")
    worse = game.end_with(0)
    expect worse.contains("This try hasn't passed") and worse.contains("n: Tuesday")
  }

  expect game.press("n").contains("Tuesday of week 1. Goal: 5") and game.app.street == 2
}

test "a try passes by a picture that becomes whole only after packing up" {
  var game = Game.of_week()
  _ = game.press("\r")
  var rehearsal = Game.of_week()
  rehearsal.mend(4)
  game.mend(4, until: rehearsal.app.shift.ticks - 5)
  expect game.press("pey").contains("Monday: 3 of 4")
  game.wait(5)
  expect game.screen().contains("This try passed") and game.screen().contains("n: Tuesday")
}
