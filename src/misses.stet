// A miss is a loaded car that boards for everyone and takes nobody. It wasn't full, but may have
// had too little room for the next person. If their call began afresh each time that they pressed
// again, it would never fall due, and they could wait for as long as a crowd lasted.

import ./call { Call, Calls, Waiting }
import ./car { Car }
import ./memory { Memory }

// Each answer in vain ends the call for a while, which can keep a roomier car from ever being sent.
// So the pause before the next is as long as the misses have gone on, up to this.
const longest_pause = 5m

// Misses that have gone on for this long may have ruled out the wrong car.
const doubt_after = 1m

// Once a missed call has waited this long, any car that's keeping room for it goes straight there.
const go_straight_after = 5m

// The part of a car's capacity that's free.
type Room = Int where it >= 0

// One or more misses in a row at one button. The bank remembers this between presses, and a call
// that's waiting has a copy.
pub data Missed {
  first_at: Moment,
  // The most room that any of those cars had, or just the last one's after `doubt_after`.
  too_little_room: Room,
  // When a car that has no more room than that may try again.
  retry_at: Moment,
  // When the last miss was, or when the button was pressed again if that came later.
  waiting_since: Moment,
}

pub type Misses { recent: Memory<Missed> = Memory.new() }

pub fn Misses.new() -> Misses { Misses {} }

// Learns from a car that has just shut its doors after boarding, about the calls that it met. This
// is only for standard calls, since the planner has said how much room a wheelchair needs.
pub fn Misses.note_departure(edit self, car: Car, met: [Call], edit calls: Calls, now: Moment) {
  require car.load <= car.capacity

  // It says nothing about those who weren't let in.
  if not car.visit.has_invited_others() { return }

  is_as_good_as_empty = is_roomy(car) and car.load == car.fixed.load

  // A tight car may keep opening for other destinations, and mustn't each time take a call that it
  // passes over from the car that's keeping room. But if it meets no other standard button, then
  // its `board` for everyone was to this call's people, and they didn't get in.
  is_only_button = met.size == 1
  for call in met {
    if is_as_good_as_empty or car.visit.has_taken_others() {
      @recent.forget(call)
    } else if is_only_button or not was_passed_over(call, car, calls) {
      @recent.store(call, @with_miss_by(car, call, now), is_waiting: false, now: now)
      @make_up_for(call, edit calls, now)
    }
  }
}

// Returns true if a missed call has waited all through the car's stop.
pub fn was_passed_over(call: Call, car: Car, calls: Calls) -> Bool {
  calls.get(call)?.missed is some(missed) and missed.waiting_since < car.progress.stop_began_at
}

// Returns the call's misses, with one more by this car.
fn Misses.with_miss_by(self, car: Car, call: Call, now: Moment) -> Missed {
  require car.load <= car.capacity

  // Someone who can't use a roomy car may never fit, and so mustn't stay ahead of everyone else.
  earlier = @recent.recall(call, now)
  first_at = if is_roomy(car) { now } else { earlier?.first_at else now }

  // A miss may be a fluke, and the car that made it the only one that's any use. So in the end a
  // tighter car's miss gives the roomier ones another try.
  is_in_doubt = now - first_at >= doubt_after
  earlier_room = if is_in_doubt { 0 } else { earlier?.too_little_room else 0 }
  Missed {
    first_at,
    too_little_room: max(car.capacity - car.load, earlier_room),
    retry_at: now + min(now - first_at, longest_pause),
    waiting_since: now,
  }
}

// If the call is waiting and was lately missed, makes it due since the first miss, and has its car
// chosen anew.
pub fn Misses.make_up_for(edit self, call: Call, edit calls: Calls, now: Moment) {
  waiting = calls.get(call) else return
  missed = @recent.recall(call, now) else return
  calls[call] = Waiting {
    due: min(waiting.due, missed.first_at),
    missed: Missed { ..missed, waiting_since: now },
  }

  @recent.note_call(call, now)
}

// Returns true if the car is over half empty, so that anyone is taken to fit.
pub fn is_roomy(car: Car) -> Bool { car.capacity - car.load > car.capacity / 2 }

// Returns true if the car, as it's loaded now, is likely to miss the call again.
pub fn is_too_tight(car: Car, waiting: Waiting) -> Bool {
  too_little = too_little_in(car, waiting) else return false
  room = car.capacity - car.load
  if room <= too_little { return true }

  // Nobody knows how much room was lacking, and a large step saves trying one tight car after
  // another. But a car with no stops left may get no emptier.
  room - too_little < car.capacity / 4 and not car.stops.is_empty()
}

// Returns true if the car could take the call, without missing it again, once its passengers had
// got out.
pub fn will_have_room(car: Car, call: Call, waiting: Waiting) -> Bool {
  if car.fixed.load >= car.limit_for(call.need) { return false }
  too_little = too_little_in(car, waiting) else return true
  car.capacity - car.fixed.load > too_little
}

// Returns true if a car that's too tight for the call has yet to wait before it tries again.
pub fn is_pausing(waiting: Waiting, now: Moment) -> Bool {
  waiting.missed is some(missed) and now < missed.retry_at
}

// Returns true if a car that's keeping room for a missed call should pick up nobody on its way. A
// rider who presses late may be carried the long way round, and so leave it too tight each time.
pub fn needs_whole_car(car: Car, call: Call, waiting: Waiting, now: Moment) -> Bool {
  missed = waiting.missed else return false
  now - missed.waiting_since >= go_straight_after or not will_have_room(car, call, waiting)
}

// A roomy car most likely took nobody because nobody was there, which mustn't rule out every car.
fn too_little_in(car: Car, waiting: Waiting) -> Room? {
  min(try waiting.missed?.too_little_room, car.capacity / 2)
}
