// The state of the interface around a shift. It knows nothing about the screen or the keys.
import ./conditions { Conditions }
import ./shift { Action, Notice, Shift, ticks_per_second }

const notice_ticks = 2 * ticks_per_second

pub type App {
  // The seed of the shift, which the player sees as the street's number.
  pub readonly street: u64,
  pub readonly shift: Shift,
  // The game opens on its instructions.
  pub readonly is_paused: Bool = true,
  // The player can't leave the closing view until they've had time to see it.
  pub readonly has_seen_gallery: Bool = false,
  pub readonly notice: Notice? = none,
  notice_ends: Size = 0,
}

pub fn App.new(street: u64, conditions: Conditions = Conditions {}) -> App {
  App { street, shift: Shift.new(street, conditions) }
}

pub fn App.play(edit self, street: u64) {
  self = App.new(street)
  @resume()
}

pub fn App.act(edit self, action: Action) {
  notice = @shift.act(action)
  @announce(notice)
}

pub fn App.has_started(self) -> Bool { @shift.ticks > 0 }
pub fn App.pause(edit self) { @is_paused = true }
pub fn App.resume(edit self) { @is_paused = false }
pub fn App.see_gallery(edit self) { @has_seen_gallery = true }

pub fn App.pack_up(edit self) {
  @shift.pack_up()
  @resume()
}

pub fn App.tick(edit self) {
  if @shift.ticks >= @notice_ends { @notice = none }
  notice = @shift.tick()
  @announce(notice)
}

fn App.announce(edit self, notice: Notice?) {
  if notice is none { return }
  @notice = notice
  @notice_ends = @shift.ticks + notice_ticks
}
