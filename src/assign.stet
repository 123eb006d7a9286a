// Decides which car each call belongs to.

import ./call { Calls }
import ./car { Car }

// Gives each call that has no working owner to the nearest working car, if there is one.
pub fn assign_calls(edit calls: Calls, cars: [Car]) {
  for call, edit waiting in calls {
    if waiting.owner is some(owner) and cars[owner].is_working() { continue }
    waiting.owner = nearest_car(call.floor, cars)
  }
}

fn nearest_car(floor: Int, cars: [Car]) -> Int? {
  var best: Int? = none, least = 0
  for index, car in cars {
    distance = (car.floor - floor).abs()
    if car.is_working() and (best is none or distance < least) { (best, least) = (index, distance) }
  }

  best
}
