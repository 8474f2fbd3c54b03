// What makes one shift harder than another on the same street.
import ./picture { Picture }
import ./tile { SettingTicks }

pub data Conditions {
  has_rain: Bool = false,
  has_trucks: Bool = false,
  is_all_rush_hour: Bool = false,
}

// The ticks that a fresh tile of this picture takes to set.
pub fn Conditions.setting_ticks(self, picture: Picture) -> SettingTicks {
  claim result == picture.setting_ticks * if @has_rain { 2 } else { 1 }

  if @has_rain { picture.setting_ticks * 2 } else { picture.setting_ticks }
}
