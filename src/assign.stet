// Decides which car each call belongs to.

import ./call { Call, Calls, Waiting }
import ./car { Car }
import ./estimate { Outlook, cost_of }

// A full car can still own a call, so long as somebody is going to get out of it.
fn can_serve(car: Car) -> Bool { car.is_working() and (not car.is_full() or car.may_unload()) }

// Finds an owner for each call whose car can't serve it. In a review, the others may move too.
pub fn assign_calls(edit calls: Calls, cars: [Car], outlook: Outlook, is_review: Bool) {
  for call in calls.keys() {
    if not is_review and calls[call].owner is some(owner) and can_serve(cars[owner]) { continue }
    calls[call].owner = best_car(call, calls, cars, outlook, car => can_serve(car))
  }
}

// Makes up for a full car going past: the call there is due at once, and if it was that car's, it
// goes to one with room.
pub fn reassign_passed(edit calls: Calls, index: Int, cars: [Car], outlook: Outlook) {
  call = Call { floor: cars[index].floor, direction: cars[index].heading }
  waiting = calls.get(call) else return

  // A car that's taking people in may fill too, and two such cars could trade the call forever.
  relief = if waiting.owner == index {
    best_car(
      call,
      calls,
      cars,
      outlook,
      car => car.is_working() and not car.is_full() and not car.has_boarded,
    )
  } else {
    none
  }

  calls[call] = Waiting { owner: relief else waiting.owner, due: min(waiting.due, outlook.now) }
}

fn best_car(
  call: Call,
  calls: Calls,
  cars: [Car],
  outlook: Outlook,
  is_fit: pure fn(Car) -> Bool,
) -> Int? {
  // The owner gets a head start, so that a call doesn't go back and forth between similar cars.
  owner = calls.get(call)?.owner
  head_start = outlook.settings.stop_time.float_seconds() / 2.0

  var best: Int? = none, least = 0.0
  for index, car in cars {
    if not is_fit(car) { continue }
    var cost = cost_of(call, index, car, calls, outlook)
    if owner == index { cost -= head_start }
    if best is none or cost < least { (best, least) = (index, cost) }
  }

  best
}
