// The week so far: the try that's kept for each day. Only this module can change one.
import bytes { Bytes }
import ./day { Day }
import ./outcome { Outcome }

pub type WeekNumber = Int where it >= 1

// `kept` has a try for each day that has been passed, from Monday on.
pub type Week {
  pub readonly number: WeekNumber = 1,
  pub readonly kept: List<Outcome> = [],
  pub readonly best_earlier_total: Int = 0,
}
  claim @kept.size <= 5
  claim every i in 0..@kept.size { @kept[i].passes(Day.all[i]) }
  claim every method { loses_nothing(old self, self) }

pub Week is Bytes { is_saved = true }

// It's the same week, no day has been lost, and no score is lower.
pub spec fn loses_nothing(before: Week, after: Week) -> Bool {
  after.number == before.number
    and after.best_earlier_total >= before.best_earlier_total
    and after.kept.size >= before.kept.size
    and every i in 0..before.kept.size { after.kept[i].score >= before.kept[i].score }
}

// Nothing of `before` is lost in `after`, or else a later week has begun, which knows its total.
pub spec fn supersedes(after: Week, before: Week) -> Bool {
  loses_nothing(before, after)
    or (after.number > before.number
      and after.best_earlier_total >= before.best_earlier_total
      and after.best_earlier_total >= before.kept.sum(outcome => outcome.score))
}

pub fn Week.first() -> Week { Week {} }

pub fn Week.street(self, day: Day) -> u64 { u64((@number - 1) * Day.all.size + Int(day) + 1) }

pub fn Week.has_passed(self, day: Day) -> Bool { Int(day) < @kept.size }

// Returns the first day that hasn't been passed, or none if they all have.
pub fn Week.day_to_pass(self) -> Day? { Day.all.get(@kept.size) }

pub fn Week.total(self) -> Int { @kept.sum(outcome => outcome.score) }

pub fn Week.best_total(self) -> Int { max(@best_earlier_total, @total()) }

// Keeps a try if it's the best that has passed that day, and returns whether it is.
pub fn Week.keep(edit self, day: Day, outcome: Outcome) -> Bool {
  proved require Int(day) <= @kept.size

  spec before = old @kept
  spec index = Int(day)
  claim result
    == (outcome.passes(day) and (index == before.size or outcome.score > before[index].score))
  claim @kept.size == if result { max(before.size, index + 1) } else { before.size }
  claim every i in 0..@kept.size {
    @kept[i] == if result and i == index { outcome } else { before[i] }
  }

  if not outcome.passes(day) { return false }
  if not @has_passed(day) {
    @kept.push(outcome)
    return true
  }

  if outcome.score <= @kept[Int(day)].score { return false }
  @kept[Int(day)] = outcome
  true
}

pub fn Week.next(self) -> Week {
  proved require @kept.size == 5

  claim result.number == @number + 1 and result.kept.is_empty()
  claim result.best_earlier_total == max(@best_earlier_total, @kept.sum(outcome => outcome.score))

  Week { number: @number + 1, best_earlier_total: @best_total() }
}

// Returns the better of two accounts of the player's work, day by day. A tie keeps this one's try.
pub fn Week.merged_with(self, other: Week) -> Week {
  claim supersedes(result, self) and supersedes(result, other)
  claim result.number == max(@number, other.number)

  if @number != other.number {
    (earlier, later) = if @number < other.number { (self, other) } else { (other, self) }
    return Week { ..later, best_earlier_total: max(later.best_earlier_total, earlier.best_total()) }
  }

  var merged = Week {
    ..self,
    best_earlier_total: max(@best_earlier_total, other.best_earlier_total),
  }

  for index, outcome in other.kept { _ = merged.keep(Day.all[index], outcome) }
  merged
}
