import ./samples { outcome, week_with }

fn Week.scores(self) -> List<Int> { @kept.map(kept => kept.score) }

test "week 1 is streets 1 to 5, and week 2 is streets 6 to 10" {
  week = week_with([1; 5])
  expect Day.all.map(day => week.street(day)) == [1, 2, 3, 4, 5]
  expect Day.all.map(day => week.next().street(day)) == [6, 7, 8, 9, 10]
}

test "a try passes with the day's goal, and not with one picture fewer" {
  (index, goal) = each((0, 4), (1, 5), (2, 6), (3, 6), (4, 7))
  day = Day.all[index]
  var week = week_with(List.filled(index, 100))
  expect not week.keep(day, outcome(goal - 1, 9000)) and week.day_to_pass() == day
  expect week.keep(day, outcome(goal, 100)) and week.day_to_pass() == Day.all.get(index + 1)
}

test "only a try that passes with a higher score replaces the kept one" {
  (whole, score, is_kept) =
    each((0, 0, false), (3, 2000, false), (5, 999, false), (5, 1000, false), (4, 1001, true))
  var week = week_with([1000, 500])
  (before, again) = (copy week.kept, outcome(whole, score))
  expect week.keep(:monday, again) == is_kept
  expect week.kept == [if is_kept { again } else { before[0] }, before[1]]
}

test "the best total is that of any week, this one included" {
  first = week_with([100, 200, 300, 400, 500])
  expect first.total() == 1500 and first.best_total() == 1500
  expect first.next().scores() == [] and first.next().day_to_pass() == Day.monday

  second = week_with([100; 5], first.next())
  expect second.total() == 500 and second.best_total() == 1500

  third = week_with([400; 5], second.next())
  expect third.best_earlier_total == 1500 and third.best_total() == 2000
}
