// Where the player is in the week: on one of its days, or at the show that ends it.
import ./day { Day }
import ./outcome { Outcome }
import ./week { Week, loses_nothing, supersedes }

// The player doesn't see this, since a save is tried before the next screen is drawn.
const not_tried = "no save has been tried yet"

pub type Job {
  pub readonly week: Week,
  // At the show, this is the day whose closing view is up.
  pub readonly day: Day,
  pub readonly is_at_show: Bool = false,
  // This is none just when the save has all of this week.
  pub readonly why_unsaved: Text? = none,
}
  // No day opens until those before it have been passed, and nor does the show.
  claim Int(@day) <= @week.kept.size
  claim if @is_at_show { @week.kept.size == 5 }

  // Nothing that was kept is lost until the player leaves the show for the next week.
  claim every method except [go_on] { loses_nothing(old @week, @week) }

  // Only a save that works clears a change to the week.
  claim every method except [mark_saved] {
    if @why_unsaved is none { old @why_unsaved is none and @week == old @week }
  }

pub fn Job.new(take week: Week) -> Job {
  claim result.week == old week
  claim result.is_at_show == (result.week.kept.size == 5)
  claim Int(result.day) == if result.is_at_show { 0 } else { result.week.kept.size }

  day = week.day_to_pass() else return Job { week, day: :monday, is_at_show: true }
  Job { week, day }
}

pub fn Job.street(self) -> u64 { @week.street(@day) }

pub fn Job.end_try(edit self, outcome: Outcome) {
  claim @day == old @day and @is_at_show == old @is_at_show
  claim if outcome.passes(@day) {
    @can_go_on() and @week.kept[Int(@day)].score >= outcome.score
  }

  if @week.keep(@day, outcome) { @why_unsaved = not_tried }
}

pub fn Job.mark_saved(edit self) { @why_unsaved = none }
pub fn Job.note_failed_save(edit self, take reason: Text) { @why_unsaved = reason }

pub fn Job.can_go_on(self) -> Bool { @week.has_passed(@day) }

// Goes from a day to the next, from Friday to the show, and from the show to the next week.
pub fn Job.go_on(edit self) {
  proved require @can_go_on()

  claim supersedes(@week, old @week)
  claim if old @is_at_show {
    @week.number == (old @week).number + 1 and @day is :monday and not @is_at_show
  } else {
    @week == old @week
      and Int(@day) == (Int(old @day) + 1) % 5
      and @is_at_show == (old @day is :friday)
  }

  if @is_at_show {
    self = Job { week: @week.next(), day: :monday, why_unsaved: not_tried }
  } else if Day.all.get(Int(@day) + 1) is some(next) {
    @day = next
  } else {
    (@day, @is_at_show) = (:monday, true)
  }
}

// Turns the show by that many days, unless that's past either end.
pub fn Job.leaf(edit self, days: Int) {
  if @is_at_show and Day.all.get(Int(@day) + days) is some(day) { @day = day }
}
