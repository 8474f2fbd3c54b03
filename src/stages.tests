// The places that a player can be in, for the tests that have to hold in all of them.
import ./app { Screen }

pub table Stage | screen: Screen {
  opening       | :opening
  too_small     | :opening
  just_begun    | :at_work
  at_work       | :at_work
  paused        | :paused
  packed_up     | :at_work
  closing_view  | :closing_view(:seen)
  played_again  | :at_work
  show          | :show(:seen)
  new_week      | :opening
}

pub const in_a_shift: List<Stage> = [:just_begun, :at_work, :paused, :packed_up, :played_again]

// These are reached from a finished week, and the others from a shift's instructions.
pub fn Stage.is_after_friday(self) -> Bool { self is :show | :new_week }

// Returns the keys that lead there, each with the ticks to wait after it. No key makes the terminal
// too small, so that's up to the caller.
pub fn Stage.route(self) -> List<(Str, Int)> {
  match self {
    :opening | :too_small => []
    :just_begun => [("\r", 0)]
    :at_work => [("\r", 1), ("w", 0)]
    :paused => [("\r", 1), ("p", 0)]
    // A wet tile keeps the closing view waiting. Streets 1 and 2 both have a gap for it just then.
    :packed_up => [("\r", 35), ("dddddddwww pey", 0)]
    :closing_view => [("\r", 1), ("pey", 40)]
    :played_again => [("\r", 1), ("pey", 40), ("r", 0)]
    :show => [("dd", 20)]
    :new_week => [("", 40), ("ny", 0)]
  }
}
