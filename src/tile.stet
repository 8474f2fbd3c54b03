// What's in one cell of a pothole, and what a tick does to it.

pub type SettingTicks = Int where it >= 1

pub type Tile =
  | bare
  | wet(SettingTicks)  // It holds the ticks that are left.
  | ruined
  | permanent

pub fn Tile.needs_work(self) -> Bool { self is :bare | :ruined }

pub fn Tile.after_tick(self, is_under_wheel: Bool) -> Tile {
  claim if self is not :wet(_) { result == self }
  claim if self is :wet(_) { (result is :ruined) == is_under_wheel }

  :wet(left) = self else return self
  if is_under_wheel { :ruined } else if left == 1 { :permanent } else { :wet(left - 1) }
}

// `wheels` says, for each tick, whether a wheel was on the tile.
spec fn after_ticks(tile: Tile, wheels: [Bool]) -> Tile {
  last = wheels.last() else return tile
  after_ticks(tile, wheels[..wheels.size - 1]).after_tick(last)
}

// A tile's whole life, whatever the traffic does. Only the first `stated` ticks matter: one wheel
// in them ruins it, and otherwise it's wet until the last of them and permanent from then on.
pub proof fn sets_after_its_stated_ticks(stated: SettingTicks, wheels: [Bool]) {
  spec tile = after_ticks(:wet(stated), wheels)
  claim if wheels[..min(stated, wheels.size)].has(true) {
    tile is :ruined
  } else if wheels.size < stated {
    tile is :wet(left) and left == stated - wheels.size
  } else {
    tile is :permanent
  }

  if wheels.size > 0 {
    sets_after_its_stated_ticks(stated, wheels[..wheels.size - 1])
  }
}

expect Tile.wet(2).after_tick(false) == :wet(1)
expect Tile.wet(1).after_tick(false) == :permanent
expect Tile.wet(1).after_tick(true) == :ruined
expect Tile.permanent.after_tick(true) == :permanent
