// How a shift turned out, which is all that its closing view shows.
import ./day { Day }
import ./potholes { Potholes }
import ./score
import ./shift { Shift }

pub data Outcome {
  potholes: Potholes,
  score: Int,
  seconds_to_spare: Int,
  tiles_ruined: Size,
  near_misses: Size,
}

pub fn Outcome.of(shift: Shift) -> Outcome {
  Outcome {
    potholes: shift.potholes,
    score: score.total(shift),
    seconds_to_spare: shift.seconds_to_spare(),
    tiles_ruined: shift.tiles_ruined,
    near_misses: shift.near_misses,
  }
}

pub fn Outcome.passes(self, day: Day) -> Bool {
  claim result == (@potholes.whole_pictures() >= [4, 5, 6, 6, 7][Int(day)])

  @potholes.whole_pictures() >= day.goal
}
