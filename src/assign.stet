// Decides which car each call belongs to.

import ./call { Call, Calls }
import ./car { Car }
import ./estimate { cost_of }
import ./settings { Settings }

// Finds an owner for each call that has no working one. In a review, the other calls may move too.
pub fn assign_calls(edit calls: Calls, cars: [Car], settings: Settings, is_review: Bool) {
  for call in calls.keys() {
    owner = calls[call].owner
    if not is_review and owner is some(index) and cars[index].is_working() { continue }
    calls[call].owner = best_car(call, owner, calls, cars, settings)
  }
}

fn best_car(call: Call, owner: Int?, calls: Calls, cars: [Car], settings: Settings) -> Int? {
  // The owner gets a head start, so that a call doesn't go back and forth between similar cars.
  head_start = settings.stop_time.float_seconds() / 2.0

  var best: Int? = none, least = 0.0
  for index, car in cars {
    if not car.is_working() { continue }
    cost = cost_of(call, index, car, calls, settings)
      - if owner == index { head_start } else { 0.0 }
    if best is none or cost < least { (best, least) = (index, cost) }
  }

  best
}
