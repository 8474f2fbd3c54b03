// The state of the interface around a shift: which screen is up, and how one leads to another. It
// knows nothing about drawing or the keys.
import ./conditions { Conditions }
import ./job { Job }
import ./outcome { Outcome }
import ./shift { Action, Notice, Shift }
import ./timing { ticks_per_second }
import ./week { loses_nothing }

const notice_ticks = 2 * ticks_per_second

// What the player is asked before they throw any work away.
pub type Question = quit | end_shift | begin_week(Int)

// The player can't leave a closing view or the show until they've had time to see it.
pub type Viewing = first_second | seen

pub type Screen =
  | opening  // the instructions, before the shift has begun
  | at_work  // the street, even after packing up
  | paused   // the instructions again
  | closing_view(Viewing)
  | show(Viewing)
  | asking(Question)

pub type App {
  // The seed of the shift, which the player sees as the street's number.
  pub readonly street: u64,
  pub readonly shift: Shift,
  // This is none if the player chose a street, and is playing single shifts.
  pub readonly job: Job? = none,
  pub readonly screen: Screen = :opening,
  pub readonly notice: Notice? = none,
  notice_ends: Size = 0,
}
  // In a week, the shift is that of the day that's open.
  claim if @job is some(job) and not job.is_at_show {
    @street == (job.week.number - 1) * 5 + Int(job.day) + 1
      and @shift.conditions == job.day.conditions
  }

  // The screen is always one that suits the shift and the job.
  claim (@screen is :closing_view(_)) == (@shift.phase is :over)
  claim (@screen is :show(_) | :asking(:begin_week(_))) == (@job is some(job) and job.is_at_show)

  // Nothing that the player does loses a kept try, but for leaving the show after being asked.
  claim every method {
    if old @job is some(before) {
      @job is some(after)
        and (loses_nothing(before.week, after.week)
          or (before.is_at_show
            and after.week.number == before.week.number + 1
            and old @screen is :asking(:begin_week(_))))
    } else {
      @job is none
    }
  }

// The shift isn't over, though it may not have begun.
spec fn is_in_shift(screen: Screen) -> Bool {
  screen is :opening | :at_work | :paused | :asking(:quit | :end_shift)
}

pub fn App.new(street: u64, conditions: Conditions = Conditions {}) -> App {
  App { street, shift: Shift.new(street, conditions) }
}

pub fn App.for_job(take job: Job) -> App {
  screen: Screen = if job.is_at_show { :show(:first_second) } else { :opening }
  App { ..App.new(job.street(), job.day.conditions), job, screen }
}

pub fn App.play_again(edit self) {
  proved require @screen is :closing_view(:seen)

  self = App { ..App.new(@street, @shift.conditions), job: @job, screen: :at_work }
}

// A single shift's next street starts at once. A week's next day, or its show, opens only if this
// day has been passed.
pub fn App.go_on(edit self) {
  proved require @screen is :closing_view(:seen)

  if edit @job is some(job) {
    if not job.can_go_on() { return }
    job.go_on()
    self = App.for_job(job)
  } else {
    self = App { ..App.new(@street +% 1), screen: :at_work }
  }
}

pub fn App.begin_next_week(edit self) {
  proved require @screen is :asking(:begin_week(_))

  var job = copy @job_at_show()
  job.go_on()
  self = App.for_job(job)
}

pub fn App.job_at_show(self) -> read Job { @job else panic("only a week has a show") }

pub fn App.leaf(edit self, days: Int) {
  if edit @job is some(job) { job.leaf(days) }
}

pub fn App.mark_saved(edit self) {
  if edit @job is some(job) { job.mark_saved() }
}

pub fn App.note_failed_save(edit self, take reason: Text) {
  if edit @job is some(job) { job.note_failed_save(reason) }
}

pub fn App.act(edit self, action: Action) {
  notice = @shift.act(action)
  @announce(notice)
}

pub fn App.pause(edit self) {
  proved require @screen is :at_work

  @screen = :paused
}

pub fn App.resume(edit self) {
  proved require @screen is :opening | :paused

  @screen = :at_work
}

pub fn App.end_first_second(edit self) {
  proved require @screen is :closing_view(_) | :show(_)

  @screen = if @screen is :show(_) { :show(:seen) } else { :closing_view(:seen) }
}

pub fn App.ask_to_quit(edit self) {
  proved require @screen is :paused

  @screen = :asking(:quit)
}

pub fn App.ask_to_end_shift(edit self) {
  proved require @screen is :paused

  @screen = :asking(:end_shift)
}

pub fn App.ask_to_begin_week(edit self) {
  proved require @screen is :show(:seen)

  @screen = :asking(:begin_week(@job_at_show().week.number + 1))
}

pub fn App.drop_question(edit self) {
  proved require @screen is :asking(_)

  @screen = if @screen is :asking(:begin_week(_)) { :show(:seen) } else { :paused }
}

pub fn App.pack_up(edit self) {
  proved require is_in_shift(@screen)

  @shift.pack_up()
  @screen = :at_work
}

pub fn App.tick(edit self) {
  proved require is_in_shift(@screen)

  // A try is judged only once it's over, and by what its closing view shows.
  claim if @shift.phase is not :over { @job == old @job }
  claim if @shift.phase is :over and @job is some(job) and Outcome.of(@shift).passes(job.day) {
    job.can_go_on() and job.week.kept[Int(job.day)].score >= Outcome.of(@shift).score
  }

  if @shift.ticks >= @notice_ends { @notice = none }
  notice = @shift.tick()
  if @shift.phase is :over {
    @screen = :closing_view(:first_second)
    if edit @job is some(job) { job.end_try(Outcome.of(@shift)) }
  }

  @announce(notice)
}

fn App.announce(edit self, notice: Notice?) {
  if notice is none { return }
  @notice = notice
  @notice_ends = @shift.ticks + notice_ticks
}
