// A miss is a loaded car that boards for everyone and takes nobody. It wasn't full, but may have
// had too little room for the next person. If their call began afresh each time that they pressed
// again, it would never fall due, and they could wait for as long as a crowd lasted.

import ./call { Call, Calls, Room, Waiting }
import ./car { Car }
import ./memory { Memory }

// Each answer in vain ends the call for a while, which can keep a roomier car from ever being sent.
// So the pause before the next is as long as the misses have gone on, up to this.
const longest_pause = 5m

// Misses that have gone on for this long may have ruled out the wrong car.
const doubt_after = 1m

// One or more misses in a row at one button.
data Run { began_at: Moment, most_room: Room, retry_at: Moment }

pub type Misses { recent: Memory<Run> = Memory.new() }

pub fn Misses.new() -> Misses { Misses {} }

// Learns from a car that has just shut its doors after boarding, about the calls that it met. This
// is only for standard calls, since the planner has said how much room a wheelchair needs.
pub fn Misses.note_departure(edit self, car: Car, met: [Call], edit calls: Calls, now: Moment) {
  require car.load <= car.capacity

  // It says nothing about those who weren't let in.
  if not car.visit.has_invited_others() { return }

  is_as_good_as_empty = is_roomy(car) and car.load == car.fixed.load
  for call in met {
    if is_as_good_as_empty or car.visit.has_taken_others() {
      @recent.forget(call)
    } else if met.size == 1 or not was_passed_over(call, car, calls) {
      @note_miss(car, call, now)
      @make_up_for(call, edit calls, now)
    }
  }
}

// Returns true if a missed call has waited all through the car's stop. A tight car may keep opening
// for other destinations, and mustn't each time take this call from the car that's keeping room.
pub fn was_passed_over(call: Call, car: Car, calls: Calls) -> Bool {
  calls.get(call)?.missed_since is some(since) and since < car.progress.stop_began_at
}

fn Misses.note_miss(edit self, car: Car, call: Call, now: Moment) {
  require car.load <= car.capacity

  // Someone who can't use a roomy car may never fit, and so mustn't stay ahead of everyone else.
  earlier = @recent.recall(call, now)
  began_at = if is_roomy(car) { now } else { earlier?.began_at else now }

  // A miss may be a fluke, and the car that made it the only one that's any use. So in the end a
  // tighter car's miss gives the roomier ones another try.
  is_in_doubt = now - began_at >= doubt_after
  earlier_room = if is_in_doubt { 0 } else { earlier?.most_room else 0 }
  run = Run {
    began_at,
    most_room: max(car.capacity - car.load, earlier_room),
    retry_at: now + min(now - began_at, longest_pause),
  }

  @recent.store(call, run, is_waiting: false, now: now)
}

// If the call is waiting and was lately missed, makes it due since the first miss, and has its car
// chosen anew.
pub fn Misses.make_up_for(edit self, call: Call, edit calls: Calls, now: Moment) {
  waiting = calls.get(call) else return
  run = @recent.recall(call, now) else return
  calls[call] = Waiting {
    due: min(waiting.due, run.began_at),
    too_little_room: run.most_room,
    retry_at: run.retry_at,
    missed_since: now,
  }

  @recent.note_call(call, now)
}

// Returns true if the car is over half empty, so that anyone is taken to fit.
pub fn is_roomy(car: Car) -> Bool { car.capacity - car.load > car.capacity / 2 }

// Returns true if the car, as it's loaded now, is likely to miss the call again.
pub fn is_too_tight(car: Car, waiting: Waiting) -> Bool {
  too_little = too_little_in(car, waiting) else return false
  room = car.capacity - car.load
  if room <= too_little { return true }

  // Nobody knows how much room was lacking, and a large step saves trying one tight car after
  // another. But a car with no stops left may get no emptier.
  room - too_little < car.capacity / 4 and not car.stops.is_empty()
}

// Returns true if the car could take the call, without missing it again, once its passengers had
// got out.
pub fn will_have_room(car: Car, call: Call, waiting: Waiting) -> Bool {
  if car.fixed.load >= car.limit_for(call.need) { return false }
  too_little = too_little_in(car, waiting) else return true
  car.capacity - car.fixed.load > too_little
}

// Returns true if a car that's keeping room for a missed call should pick up nobody on its way. A
// rider who presses late may be carried the long way round, and so leave it too tight each time.
pub fn needs_whole_car(car: Car, call: Call, waiting: Waiting, now: Moment) -> Bool {
  since = waiting.missed_since else return false
  now - since >= longest_pause or not will_have_room(car, call, waiting)
}

// A roomy car most likely took nobody because nobody was there, which mustn't rule out every car.
fn too_little_in(car: Car, waiting: Waiting) -> Room? {
  min(try waiting.too_little_room, car.capacity / 2)
}
