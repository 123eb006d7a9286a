// A car keeps its room for the call of its own that fell due first. Without this, a crowd at the
// top would fill every car, and the floors below would wait until it had gone.

import ./call { Call, Calls, Waiting }
import ./car { Car }
import ./misses { needs_whole_car, will_have_room }

pub type KeptRoom {
  call: Call,
  // Whether the car picks up nobody elsewhere, even if they're going the other way.
  goes_straight: Bool,
}

// Returns the room that the car, which is number `index`, is keeping now.
pub fn room_to_keep(index: Int, car: Car, calls: Calls, now: Moment) -> KeptRoom? {
  call = try most_overdue(index, car, calls, now)
  KeptRoom { call, goes_straight: needs_whole_car(car, call, try calls.get(call), now) }
}

// Returns true if the car mustn't stop for this other call.
pub fn KeptRoom.rules_out(self, other: Call) -> Bool {
  @call.shuts_out(other) or (@goes_straight and not other.is_at(@call.floor, @call.direction))
}

fn most_overdue(index: Int, car: Car, calls: Calls, now: Moment) -> Call? {
  var first: Call? = none, earliest = now
  for call, waiting in calls {
    if waiting.owner != index { continue }
    due = keeps_room_from(car, call, waiting) else continue
    is_earlier = if first is none { due <= now } else { due < earliest }
    if is_earlier { (first, earliest) = (call, due) }
  }

  first
}

// A car that's too tight for a missed call still has to get there with what room it has. That call
// only counts from the end of its pause, so someone who never fits can't stay ahead of the others.
fn keeps_room_from(car: Car, call: Call, waiting: Waiting) -> Moment? {
  if car.fixed.load >= car.limit_for(call.need) { return none }
  missed = waiting.missed else return waiting.due
  if will_have_room(car, call, waiting) { waiting.due } else { max(waiting.due, missed.retry_at) }
}
