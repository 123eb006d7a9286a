// A miss is a loaded car that boards and takes nobody. It wasn't full, but may have had too little
// room for the next person. If their call began afresh each time that they pressed again, it would
// never fall due, and they could wait for as long as a crowd lasted.

import ./call { Call, Calls, Room, Waiting }
import ./car { Car }

// A press within this time of a miss is taken to be from someone who was left behind.
const memory_span = 1m

data Miss { at: Moment, room: Room }

// The last miss at each button, with the most room of any in a row.
pub type Misses { by_call: Map<Call, Miss> = Map() }

pub fn Misses.new() -> Misses { Misses {} }

// Learns from a car that has just shut its doors after boarding. This is only about standard calls,
// since the planner has said how much room a wheelchair needs.
pub fn Misses.note_departure(edit self, car: Car, edit calls: Calls, now: Moment) {
  require car.load <= car.capacity

  call = Call { floor: car.floor, direction: car.heading }
  if car.load == 0 or car.load_boarded() > 0 {
    @by_call.swap_remove(call)
    return
  }

  room = max(car.capacity - car.load, @too_little_room(call, now) else 0)
  @by_call[call] = Miss { at: now, room }
  @make_up_for(call, edit calls, now)
}

// If the call is waiting and was lately missed, makes it due, and has its car chosen anew.
pub fn Misses.make_up_for(edit self, call: Call, edit calls: Calls, now: Moment) {
  waiting = calls.get(call) else return
  too_little_room = @too_little_room(call, now) else return
  calls[call] = Waiting { due: min(waiting.due, now), too_little_room }
}

fn Misses.too_little_room(self, call: Call, now: Moment) -> Room? {
  miss = try @by_call.get(call)
  if now - miss.at <= memory_span { miss.room } else { none }
}

// Returns true if the car, as it's loaded now, is likely to miss the call again.
pub fn is_too_tight(car: Car, waiting: Waiting) -> Bool {
  too_little = waiting.too_little_room else return false
  room = car.capacity - car.load
  if room <= too_little { return true }

  // Nobody knows how much room was lacking, and a large step saves trying one tight car after
  // another. But a car with no stops left may get no emptier.
  room - too_little < car.capacity / 4 and not car.stops.is_empty()
}

// Returns true if the car would miss the call again, even once its passengers had got out.
pub fn stays_too_tight(car: Car, waiting: Waiting) -> Bool {
  waiting.too_little_room is some(too_little) and car.capacity - car.fixed_load <= too_little
}
