// Tries and weeks for tests, made without playing them.
import ./day { Day }
import ./outcome { Outcome }
import ./shift { Shift }
import ./week { Week }

// A try on this street that mended its first `whole` holes, and nothing else.
pub fn outcome(whole: Int, score: Int, street: u64 = 1) -> Outcome {
  bare = Outcome.of(Shift.new(street))
  var potholes = copy bare.potholes
  pictures = bare.potholes.holes[..whole].map(hole => hole.picture)
  for spot in bare.potholes.spots {
    if pictures.has(spot.picture) { potholes.lay(spot.cell) }
  }

  for _ in 0..160 { _ = potholes.tick([]) }
  Outcome { ..bare, potholes, score }
}

// A week whose first days have just met their goals, with these scores.
pub fn week_with(scores: [Int], start: Week = Week.first()) -> Week {
  var week = copy start
  for index, score in scores {
    day = Day.all[index]
    _ = week.keep(day, outcome(day.goal, score, week.street(day)))
  }

  week
}
