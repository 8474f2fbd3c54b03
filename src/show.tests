// The show that ends a week. questions.tests has leaving it for the next.
import system { FakeDisk }
import extra/tui { Frame }
import ./day { Day }
import ./game { Game }
import ./samples { week_with }
import ./score

with Fs, Disk, FileInfo, FileControl = FakeDisk.new()

test "a week's show leafs through its five kept closing views, and adds up their scores" {
  var game = Game.of_week(), views = List<Frame>(), total = 0
  for day in Day.all {
    _ = game.press("\r")
    _ = game.end_with(day.goal)
    if day is :tuesday {
      _ = game.press("r")
      _ = game.end_with(day.goal + 1)
    }

    views.push(game.frame())
    total += score.total(game.app.shift)
    if day is :monday {
      _ = game.press("r")
      _ = game.end_with(0)
    }

    expect game.screen().contains("n: the week's show") == (day is :friday)
    _ = game.press("n")
  }

  (left, right) = each(("a", "d"), ("\x1b[D", "\x1b[C"))
  for (key, index) in [
    ("", 0),
    (left, 0),
    (right, 1),
    (right, 2),
    (right, 3),
    (right, 4),
    (right, 4),
    (left, 3),
  ] {
    screen = game.press(key)
    expect screen.contains("The show of week 1: {Day.all[index].title}")
    expect screen.lines()[22].trim() == "This week's total {total}   Best total {total}"
    expect screen.lines()[0] == views[index].text().lines()[0]
    expect game.frame().runs()[2..22] == views[index].runs()[2..22]
  }

  var restarted = Game.restarted()
  _ = game.press("aaaa")
  for _ in Day.all {
    expect restarted.frame().runs() == game.frame().runs()
    _ = restarted.press("d")
    _ = game.press("d")
  }
}

test "the show ignores n and q for its first second, and r altogether" {
  var game = Game.of_week(week_with([100; 4]))
  if each(true, false) {
    game = Game.of_week(week_with([100; 5]))
  } else {
    _ = game.press("\r")
    _ = game.end_with(7)
    _ = game.press("n")
  }

  view = game.screen()
  expect view.contains("The show of week 1: Monday")
  for _ in 0..20 {
    expect game.press("nqNQ") == view
    game.wait(1)
  }

  expect game.press("rpe\r ") == view and not game.session.has_quit()
  if each(true, false) {
    expect game.press("ny").contains("Monday of week 2. Goal: 4") and game.app.street == 6
  } else {
    _ = game.press("q")
    expect game.session.has_quit()
  }
}

test "after a week with a lower total, the show still gives the best" {
  var game = Game.of_week(week_with([100; 5], week_with([300; 5]).next()))
  expect game.screen().contains("This week's total 500   Best total 1500")
  expect game.press("d").contains("The show of week 2: Tuesday")
    and game.screen().contains("Street 7: ")
}
