// Turns a car's calls into the places where it's wanted.

import ./call { Calls }
import ./car { Car, Goals }

pub fn goals_for(index: Int, car: Car, calls: Calls) -> Goals {
  var goals = Goals {}
  if not car.is_working() { return goals }

  for call, waiting in calls {
    // People get into whichever car is open in front of them.
    is_in_reach = call.floor == car.floor and car.phase is :open
    if waiting.owner != index and not is_in_reach { continue }

    if call.floor > car.floor {
      goals.above = true
    } else if call.floor < car.floor {
      goals.below = true
    } else if call.direction is :up {
      goals.here_going_up = true
    } else {
      goals.here_going_down = true
    }
  }

  goals
}
