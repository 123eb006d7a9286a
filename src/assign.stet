// Decides which car each call belongs to.

import ./call { Call, Calls, Waiting }
import ./car { Car }
import ./estimate { Outlook, cost_of }
import ./misses { is_too_tight, will_have_room }
import ./parking { is_idle }
import ./rules { is_well_owned, stands_ready, suits }

// A car with no room can still own a call, so long as somebody is going to get out of it. The next
// three each ask more of a car than this does.
fn may_own(car: Car, call: Call) -> Bool {
  may_make_room = car.limit_for(call.need) > 0 and car.may_unload()
  car.is_working() and car.suits(call) and (car.has_room_for(call.need) or may_make_room)
}

// These cars come first, or one with a trolley in it could open in vain while the others stood by.
fn has_room_once_riders_leave(car: Car, call: Call, waiting: Waiting) -> Bool {
  may_own(car, call) and will_have_room(car, call, waiting)
}

fn has_room_already(car: Car, call: Call) -> Bool {
  may_own(car, call) and car.has_room_for(call.need)
}

// A car that's taking people in may fill too, and two such cars could trade a call forever.
fn may_relieve_full_car(car: Car, call: Call, waiting: Waiting) -> Bool {
  has_room_already(car, call) and not is_too_tight(car, waiting) and not car.may_still_fill()
}

// Returns true if a car with room and nothing else to do is at the call's floor or the next. The
// call's own car counts too, or being given the call would lose it the call.
fn has_car_at_hand(call: Call, waiting: Waiting, calls: Calls, cars: [Car]) -> Bool {
  claim if result {
    any car in cars { has_room_already(car, call) }
  }

  claim result or every index, car in cars { not stands_idle_beside(index, car, call, calls) }

  for index, car in cars {
    if not has_room_already(car, call) or car.may_still_fill() { continue }
    is_near = call.floor - 1 <= car.soonest_stop() and car.soonest_stop() - 1 <= call.floor
    is_own = waiting.owner == index and car.stops.is_empty()
    if is_near and (is_own or is_idle(index, car, calls)) { return true }
  }

  false
}

// Finds an owner for each call whose car can't serve it. In a review, the others may move too.
pub fn assign_calls(edit calls: Calls, cars: [Car], outlook: Outlook, is_review: Bool) {
  proved require every _, waiting in calls {
    if waiting.owner is some(owner) { 0 <= owner < cars.size }
  }

  claim every call: Call { calls.has(call) == (old calls).has(call) }
  claim every call, waiting in calls { is_well_owned(call, waiting.owner, cars) }

  before = copy calls
  for call, waiting in before {
    invariant every key: Call { calls.has(key) == before.has(key) }
    invariant every key, each in calls {
      if _rest.has(key) { each == before[key] } else { is_well_owned(key, each.owner, cars) }
    }

    // Most reports leave most calls as they were, which saves looking them up.
    next = with_owner(call, waiting, calls, cars, outlook, is_review)
    if next != waiting { calls[call] = next }
  }
}

// Returns the call as it should be now, which is usually as it was.
fn with_owner(
  call: Call,
  waiting: Waiting,
  calls: Calls,
  cars: [Car],
  outlook: Outlook,
  is_review: Bool,
) -> Waiting {
  require if waiting.owner is some(owner) { 0 <= owner < cars.size }

  claim is_well_owned(call, result.owner, cars)

  // Whatever makes a due call leave its owner uses something up, until it keeps to one car.
  claim result.moves_left <= waiting.moves_left and result.losses_left <= waiting.losses_left
  claim if waiting.due <= outlook.now and waiting.losses_left > 0 and waiting.owner is not none {
    result.owner == waiting.owner
      or result.moves_left < waiting.moves_left
      or result.losses_left < waiting.losses_left
  }

  // A wheelchair isn't left waiting for a car to empty beside an idle one, if its call may move.
  spec may_move =
    waiting.losses_left > 0 and (waiting.owner is none or (is_review and waiting.moves_left > 0))
  claim if call.need is :wheelchair and may_move {
    every index, car in cars {
      if stands_idle_beside(index, car, call, calls) {
        result.owner is some(owner) and cars[owner].has_room_for(:wheelchair)
      }
    }
  }

  if car_to_keep_to(call, waiting, cars) is some(owner) { return Waiting { ..waiting, owner } }

  tie = tie_to_owner(call, waiting, cars, outlook.now)
  if stays_put(tie, call, waiting, cars, is_review) { return waiting }

  owner = choose_owner(tie, call, waiting, calls, cars, outlook)
  handed_to(owner, tie, waiting, outlook.now)
}

// Returns the car that a call keeps to once it has lost too many. The same one gets it back after
// each stall, and so gets there in the end.
fn car_to_keep_to(call: Call, waiting: Waiting, cars: [Car]) -> Int? {
  if waiting.losses_left > 0 { return none }
  cars.find_where(car => has_room_once_riders_leave(car, call, waiting))
}

// How firmly a call belongs to its car.
type Tie =
  // It has no car, or one that may no longer own it.
  | broken
  // A review may move it.
  | loose
  // It's due, and has no moves left.
  | settled

fn tie_to_owner(call: Call, waiting: Waiting, cars: [Car], now: Moment) -> Tie {
  require if waiting.owner is some(owner) { 0 <= owner < cars.size }

  owner = waiting.owner else return :broken
  if not may_own(cars[owner], call) { return :broken }
  if waiting.due <= now and waiting.moves_left == 0 { :settled } else { :loose }
}

// Returns true if there's no need to look for a better car. Even a settled call leaves a last
// choice, once there is one.
fn stays_put(tie: Tie, call: Call, waiting: Waiting, cars: [Car], is_review: Bool) -> Bool {
  require if waiting.owner is some(owner) { 0 <= owner < cars.size }

  match tie {
    :broken => false
    :loose => not is_review
    :settled => not is_review
      or (waiting.owner is some(owner) and has_room_once_riders_leave(cars[owner], call, waiting))
  }
}

// Returns the best car that will have room. Failing that, a settled call stays where it is, and any
// other goes to the best car that may own it at all.
fn choose_owner(
  tie: Tie,
  call: Call,
  waiting: Waiting,
  calls: Calls,
  cars: [Car],
  outlook: Outlook,
) -> Int? {
  if best_car_with_room(call, waiting, calls, cars, outlook) is some(best) { return best }
  if tie is :settled { return waiting.owner }
  best_car(call, calls, cars, outlook, car => may_own(car, call))
}

// A guess allows nothing for riders to get out, though a wheelchair may wait for all of them. So if
// it has a car at hand, only those that have room already count.
fn best_car_with_room(
  call: Call,
  waiting: Waiting,
  calls: Calls,
  cars: [Car],
  outlook: Outlook,
) -> Int? {
  if call.need is :wheelchair and has_car_at_hand(call, waiting, calls, cars) {
    best_car(call, calls, cars, outlook, car => has_room_already(car, call))
  } else {
    best_car(call, calls, cars, outlook, car => has_room_once_riders_leave(car, call, waiting))
  }
}

// Gives the call this owner. If it's due and leaves a car, that uses up a move or a loss.
fn handed_to(owner: Int?, tie: Tie, waiting: Waiting, now: Moment) -> Waiting {
  var next = Waiting { ..waiting, owner }
  if now < waiting.due or waiting.owner is none or owner == waiting.owner { return next }
  if tie is :loose and next.moves_left > 0 {
    next.moves_left -= 1
  } else if next.losses_left > 0 {
    next.losses_left -= 1
  }

  next
}

spec fn stands_idle_beside(index: Int, car: Car, call: Call, calls: Calls) -> Bool {
  stands_ready(car, call)
    and not car.progress.is_stalled
    and car.stops.is_empty()
    and -1 <= car.floor - call.floor <= 1
    and every _, waiting in calls { waiting.owner != index }
}

// Makes up for a full car going past: the calls that it meets are due at once, and those that were
// its own go to cars with room, unless they're keeping to it.
pub fn reassign_passed(edit calls: Calls, index: Int, cars: [Car], outlook: Outlook) {
  require 0 <= index < cars.size
  proved require every call, waiting in calls { is_well_owned(call, waiting.owner, cars) }
  claim every call: Call { calls.has(call) == (old calls).has(call) }
  claim every call, waiting in calls { is_well_owned(call, waiting.owner, cars) }

  // It's no full car passing for those that it couldn't have carried.
  claim every call, earlier in old calls {
    suits(cars[index].service, call) or calls[call] == earlier
  }

  // Nobody is left waiting for the full car while another that suits them is shut and has room.
  claim every call, earlier in old calls { is_relieved(call, earlier, calls[call], index, cars) }

  keys = calls.keys()
  for at, call in keys {
    invariant every later in keys[at..] { calls[later] == (old calls)[later] }
    invariant every done in keys[..at] {
      is_relieved(done, (old calls)[done], calls[done], index, cars)
    }

    if not cars[index].meets(call) { continue }
    waiting = calls[call]
    relief = if waiting.owner == index and waiting.losses_left > 0 {
      best_car(call, calls, cars, outlook, car => may_relieve_full_car(car, call, waiting))
    } else {
      none
    }

    calls[call] = Waiting {
      ..waiting,
      owner: relief else waiting.owner,
      due: min(waiting.due, outlook.now),
    }
  }
}

spec fn is_relieved(
  call: Call,
  earlier: Waiting,
  waiting: Waiting,
  index: Int,
  cars: [Car],
) -> Bool {
  is_passed = 0 <= index < cars.size
    and call.floor == cars[index].floor
    and call.direction == cars[index].heading
    and suits(cars[index].service, call)
  is_free_to_go = earlier.losses_left > 0 and earlier.missed is none
  has_relief = any car in cars {
    car.is_working()
      and suits(car.service, call)
      and not car.has_open_doors()
      and car.has_room_for(call.need)
  }

  if is_passed and earlier.owner == index and is_free_to_go and has_relief {
    waiting.owner is some(owner) and 0 <= owner < cars.size and cars[owner].has_room_for(call.need)
  }
}

fn best_car(
  call: Call,
  calls: Calls,
  cars: [Car],
  outlook: Outlook,
  is_fit: pure fn(Car) -> Bool,
) -> Int? {
  claim if result is some(index) {
    0 <= index < cars.size and is_fit(cars[index])
  } else {
    every car in cars { not is_fit(car) }
  }

  // The owner gets a head start, so that a call doesn't go back and forth between similar cars.
  owner = calls.get(call)?.owner
  head_start = outlook.settings.stop_time.float_seconds() / 2.0

  var best: Int? = none, least = 0.0
  for index, car in cars {
    if not is_fit(car) { continue }
    var cost = cost_of(call, index, car, calls, outlook)
    if owner == index { cost -= head_start }
    if best is none or cost < least { (best, least) = (index, cost) }
  }

  best
}
