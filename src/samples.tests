// Tries, weeks and jobs for tests, made without playing them.
import ./conditions { Conditions }
import ./day { Day }
import ./job { Job }
import ./outcome { Outcome }
import ./potholes { Potholes }
import ./shift { Shift }
import ./week { Week }

// Lets ticks pass with no car about. With no rain, 160 are enough for any tile.
pub fn let_set(edit potholes: Potholes, ticks: Int = 160) {
  for _ in 0..ticks { _ = potholes.tick([]) }
}

// A try on this street that mended its first `whole` holes, and nothing else.
pub fn outcome(whole: Int, score: Int, street: u64 = 1) -> Outcome {
  bare = Outcome.of(Shift.new(street))
  var potholes = copy bare.potholes
  pictures = bare.potholes.holes[..whole].map(hole => hole.picture)
  for spot in bare.potholes.spots {
    if pictures.has(spot.picture) { potholes.lay(spot.cell, Conditions {}) }
  }

  let_set(edit potholes)
  Outcome { ..bare, potholes, score }
}

// A week whose first days have just met their goals, with these scores.
pub fn week_with(scores: [Int], start: Week = Week.first()) -> Week {
  var week = copy start
  for index, score in scores {
    day = Day.all[index]
    _ = week.keep(day, outcome(day.goal, score, week.street(day)))
  }

  week
}

// A job whose last day of these has just been passed. That day is still open, and isn't saved.
pub fn job_with_unsaved_day(scores: [Int]) -> Job {
  last = scores.size - 1
  var job = Job.new(week_with(scores[..last]))
  job.end_try(week_with(scores).kept[last])
  job
}
