// The five days of a working week, which get harder.
import ./conditions { Conditions }

const all_three = Conditions { has_rain: true, has_trucks: true, is_all_rush_hour: true }

// The goal is in whole pictures.
pub table Day | title: Str  | goal: Int | conditions: Conditions {
  monday      | "Monday"    | 4         | Conditions {}
  tuesday     | "Tuesday"   | 5         | Conditions { has_rain: true }
  wednesday   | "Wednesday" | 6         | Conditions { has_trucks: true }
  thursday    | "Thursday"  | 6         | Conditions { is_all_rush_hour: true }
  friday      | "Friday"    | 7         | all_three
}
