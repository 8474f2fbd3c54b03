// The state of the interface around a shift. It knows nothing about the screen or the keys.
import ./conditions { Conditions }
import ./job { Job }
import ./outcome { Outcome }
import ./shift { Action, Notice, Shift, ticks_per_second }
import ./week { loses_nothing }

const notice_ticks = 2 * ticks_per_second

// What the player is asked before they throw any work away.
pub type Question = quit | end_shift | begin_week(Int)

pub type App {
  // The seed of the shift, which the player sees as the street's number.
  pub readonly street: u64,
  pub readonly shift: Shift,
  // This is none if the player chose a street, and is playing single shifts.
  pub readonly job: Job? = none,
  // The game opens on its instructions.
  pub readonly is_paused: Bool = true,
  // Whether the player has left those instructions, even if no tick has passed yet.
  pub readonly has_started: Bool = false,
  // The player can't leave the closing view, or the show, until they've had time to see it.
  pub readonly has_seen_gallery: Bool = false,
  pub readonly question: Question? = none,
  pub readonly notice: Notice? = none,
  notice_ends: Size = 0,
}
  // In a week, the shift is that of the day that's open.
  claim if @job is some(job) and not job.is_at_show {
    @street == (job.week.number - 1) * 5 + Int(job.day) + 1
      and @shift.conditions == job.day.conditions()
  }

  // Nothing that the player does loses a kept try, but for leaving the show after being asked.
  claim every method {
    if old @job is some(before) {
      @job is some(after)
        and (loses_nothing(before.week, after.week)
          or (before.is_at_show
            and after.week.number == before.week.number + 1
            and old @question is some(:begin_week(_))))
    } else {
      @job is none
    }
  }

pub fn App.new(street: u64, conditions: Conditions = Conditions {}) -> App {
  App { street, shift: Shift.new(street, conditions) }
}

pub fn App.for_job(take job: Job) -> App {
  App { ..App.new(job.street(), job.day.conditions()), job }
}

pub fn App.play_again(edit self) {
  self = App { ..App.new(@street, @shift.conditions), job: @job }
  @resume()
}

// A single shift's next street starts at once. A week's next day opens on its instructions, and
// only if this one has been passed. At the show, the first call only asks.
pub fn App.go_on(edit self) {
  if edit @job is some(job) {
    if not job.can_go_on() { return }
    if job.is_at_show and @question is not some(:begin_week(_)) {
      @question = :begin_week(job.week.number + 1)
      return
    }

    job.go_on()
    self = App.for_job(job)
  } else {
    self = App.new(@street +% 1)
    @resume()
  }
}

pub fn App.leaf(edit self, days: Int) {
  if edit @job is some(job) { job.leaf(days) }
}

pub fn App.mark_saved(edit self) {
  if edit @job is some(job) { job.mark_saved() }
}

pub fn App.note_failed_save(edit self, take reason: Text) {
  if edit @job is some(job) { job.note_failed_save(reason) }
}

pub fn App.act(edit self, action: Action) {
  notice = @shift.act(action)
  @announce(notice)
}

pub fn App.pause(edit self) { @is_paused = true }
pub fn App.resume(edit self) { (@is_paused, @has_started) = (false, true) }
pub fn App.see_gallery(edit self) { @has_seen_gallery = true }
pub fn App.ask_to_quit(edit self) { @question = :quit }
pub fn App.ask_to_end_shift(edit self) { @question = :end_shift }
pub fn App.drop_question(edit self) { @question = none }

pub fn App.pack_up(edit self) {
  @shift.pack_up()
  @drop_question()
  @resume()
}

pub fn App.tick(edit self) {
  // A try is judged only once it's over, and by what its closing view shows.
  claim if @shift.phase is not :over { @job == old @job }
  claim if @shift.phase is :over and @job is some(job) and Outcome.of(@shift).passes(job.day) {
    job.can_go_on() and job.week.kept[Int(job.day)].score >= Outcome.of(@shift).score
  }

  if @shift.ticks >= @notice_ends { @notice = none }
  notice = @shift.tick()
  @announce(notice)
  if @shift.phase is :over and edit @job is some(job) { job.end_try(Outcome.of(@shift)) }
}

fn App.announce(edit self, notice: Notice?) {
  if notice is none { return }
  @notice = notice
  @notice_ends = @shift.ticks + notice_ticks
}
