// Keeps every calm stop within the limit of stops.stet. Taking turns nearly always does that by
// itself, so this looks ahead, and changes the order of the drivers only when it wouldn't.
import ./arrivals { Arrivals, Flow }
import ./cone { Cone }
import ./stops
import ./traffic { Traffic }

// A stop that will be too long is seen 250 to 300 ticks before it is, which leaves time to clear a
// queue out of its way.
const ticks_foreseen = 300
const ticks_between_looks = 50

// Call this before each tick of the traffic. `flow_in` gives the flow that many ticks from now.
pub fn look_ahead(edit traffic: Traffic, arrivals: Arrivals, flow_in: fn(Int) -> Flow) {
  claim traffic.cars == (old traffic).cars and traffic.cones == (old traffic).cones

  if traffic.calm_ticks % ticks_between_looks != 0 { return }
  traffic.give_priority(choose_priority(traffic, arrivals, flow_in))
}

// Returns the cone whose driver should go first, or none if they can all take their usual turns.
fn choose_priority(traffic: Traffic, arrivals: Arrivals, flow_in: fn(Int) -> Flow) -> Cone? {
  var best: Cone? = none, shortest = overrun(traffic, arrivals, none, flow_in)
  for cone in traffic.cones {
    if shortest == 0 { break }
    ticks = overrun(traffic, arrivals, cone, flow_in)
    if ticks < shortest { (best, shortest) = (cone, ticks) }
  }

  best
}

// Rehearses the traffic with that priority, and returns by how much the longest stop is too long.
fn overrun(traffic: Traffic, arrivals: Arrivals, priority: Cone?, flow_in: fn(Int) -> Flow) -> Int {
  var future = copy traffic, coming = copy arrivals, longest = stops.limit
  future.give_priority(priority)
  for tick in 0..=ticks_foreseen {
    stop = stops.longest_calm(future)
    longest = max(longest, stop)
    if stop + ticks_foreseen - tick <= longest { break }  // No stop can grow longer in what's left.
    coming.tick(edit future, flow_in(tick))
    future.tick()
  }

  longest - stops.limit
}
