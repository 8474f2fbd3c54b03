// How long cars stand. Two different times are measured against the same 20 seconds:
//
// - A *calm stop* counts only since a cone was last put down, lifted or brought. Rule 8 in NOTES.md
//   limits it, and foresight.stet keeps to that limit.
// - A car's *whole stop* counts since it last went forward. Moving cones can make that longer than
//   the limit, and then the player is told to leave them be.
import ./car { Car }
import ./driver
import ./timing { ticks_per_second }
import ./traffic { Traffic }

pub const limit = 20 * ticks_per_second

// Returns the ticks of the longest calm stop that's going on. It leaves out the drivers who are
// stuck, and those who are queued behind them.
pub fn longest_calm(traffic: Traffic) -> Int {
  var longest = 0
  for car in traffic.cars {
    stop = min(car.ticks_stood, traffic.calm_ticks)
    if stop > longest and not is_stuck_in_queue(car, traffic) { longest = stop }
  }

  longest
}

fn is_stuck_in_queue(car: Car, traffic: Traffic) -> Bool {
  driver.is_stuck(car, traffic.cones) or traffic.cars.any(next => {
    driver.is_queued_behind(car, next) and is_stuck_in_queue(next, traffic)
  })
}

// Returns whether the whole stop of a car in sight is over the limit.
pub fn has_long_queue(traffic: Traffic) -> Bool {
  traffic.cars.any(car => car.nose() >= 0 and car.ticks_stood > limit)
}
