// The five days of a working week, which get harder.
import ./conditions { Conditions }

// The goal is in whole pictures.
pub table Day | title: Str | goal: Int | has_rain: Bool | has_trucks: Bool
    | is_all_rush_hour: Bool {
  monday    | "Monday"    | 4 | false | false | false
  tuesday   | "Tuesday"   | 5 | true  | false | false
  wednesday | "Wednesday" | 6 | false | true  | false
  thursday  | "Thursday"  | 6 | false | false | true
  friday    | "Friday"    | 7 | true  | true  | true
}

pub fn Day.conditions(self) -> Conditions {
  Conditions { has_rain: @has_rain, has_trucks: @has_trucks, is_all_rush_hour: @is_all_rush_hour }
}
