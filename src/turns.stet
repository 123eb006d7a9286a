// Wheelchairs get in first, so a stream of them could fill every car, and the others at their floor
// would wait for as long as it lasted. Once that has gone on for `long_wait`, they get a turn.

import ./call { Call, Calls }
import ./car { Car }
import ./memory { Memory }
import ./misses { is_roomy, was_passed_over }
import ./service { Service }
import ./settings { Settings }

// What's owed to the people behind one standard button.
data Turn {
  begins_at: Moment,
  // The kinds of car that have answered a wheelchair and left without them.
  earned_by: List<Service>,
}

pub type Turns {
  owed: Memory<Turn> = Memory.new(),
  // The wheelchair calls that have stood aside for a turn, since they were last new.
  stood_aside: Set<Call> = Set(),
}

pub fn Turns.new() -> Turns { Turns {} }

// Learns from a car that has just shut its doors after boarding, and met these standard calls.
pub fn Turns.note_departure(
  edit self,
  car: Car,
  met: [Call],
  calls: Calls,
  now: Moment,
  settings: Settings,
) {
  for call in met { @settle(call, car, calls, now, settings) }
  if car.visit.wheelchair.keeping is not :yielded { return }
  for call, _ in calls {
    if call.need is :wheelchair and car.meets(call) { @stood_aside.add(call) }
  }
}

// Works out what's owed to a call, now that the car has left.
fn Turns.settle(edit self, call: Call, car: Car, calls: Calls, now: Moment, settings: Settings) {
  if car.visit.has_taken_others() or (car.visit.audience is :everyone and is_roomy(car)) {
    // A car that was too tight to answer a missed call may have left whoever made it.
    if not was_passed_over(call, car, calls) { @owed.forget(call) }
    return
  }

  earlier = @owed.recall(call, now)
  is_waiting = calls.has(call)
  were_there = is_waiting or car.visit.has_invited_others()
  if not were_there or (earlier is none and not car.has_answered_wheelchair()) { return }

  var earned_by: List<Service> = earlier?.earned_by else []
  if car.has_answered_wheelchair() { earned_by.push_unique(car.service) }
  begins_at = earlier?.begins_at else now + settings.long_wait
  @owed.store(call, Turn { begins_at, earned_by }, is_waiting, now)
}

pub fn Turns.note_call(edit self, call: Call, now: Moment) {
  @stood_aside.swap_remove(call)
  @owed.note_call(call, now)
}

// Returns true if a car that could answer this standard call, or those wheelchair calls, should
// answer this one.
pub fn Turns.goes_first(self, call: Call, wheelchairs: [Call], now: Moment) -> Bool {
  turn = @owed.recall(call, now) else return false
  now >= turn.begins_at and wheelchairs.all(wheelchair => @must_stand_aside(wheelchair, turn))
}

// Cars that are no use to a wheelchair could earn a new turn before each visit of the only one that
// is. So it only stands aside once for those.
fn Turns.must_stand_aside(self, wheelchair: Call, turn: Turn) -> Bool {
  not @stood_aside.has(wheelchair) or turn.earned_by.any(service => service.suits(wheelchair))
}
