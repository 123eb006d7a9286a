// Turns a car's calls into the places where it's wanted.

import ./call { Call, Calls }
import ./car { Car, Goals }
import ./parking { is_idle }

pub fn goals_for(index: Int, car: Car, calls: Calls, now: Moment) -> Goals {
  var goals = Goals {}
  if not car.is_working() { return goals }

  kept_for = most_overdue(index, calls, now)
  for call, waiting in calls {
    // People get into whichever car is open in front of them.
    is_in_reach = call.floor == car.floor and car.phase is :open
    if waiting.owner != index and not is_in_reach { continue }
    if not car.has_room_for(call.need) { continue }
    if kept_for is some(overdue) and overdue.shuts_out(call) { continue }

    if call.floor > car.floor {
      goals.above = true
    } else if call.floor < car.floor {
      goals.below = true
    } else if call.direction is :up {
      goals.here_going_up = true
    } else {
      goals.here_going_down = true
    }
  }

  // A parking place gives way to any call that an open car could answer.
  if car.parks_at is some(floor) and not car.has_open_doors() and is_idle(index, car, calls) {
    (goals.above, goals.below) = (floor > car.floor, floor < car.floor)
  }

  goals
}

// Returns the call that a car keeps its room for. Without this, a crowd at the top would fill every
// car, and the floors below would wait until it had gone.
fn most_overdue(index: Int, calls: Calls, now: Moment) -> Call? {
  var first: Call? = none, earliest = now
  for call, waiting in calls {
    is_earlier = if first is none { waiting.due <= now } else { waiting.due < earliest }
    if waiting.owner == index and is_earlier { (first, earliest) = (call, waiting.due) }
  }

  first
}
