// Wheelchairs get in first, so a stream of them could fill every car, and the others at their floor
// would wait for as long as it lasted. Once that has gone on for `long_wait`, they get a turn.

import ./call { Call, Calls }
import ./car { Car }
import ./misses { is_roomy, memory_span }
import ./settings { Settings }

// What's owed to the people behind one standard button.
data Turn {
  begins_at: Moment,
  // This is none while their call is waiting.
  forget_after: Moment?,
}

pub type Turns { by_call: Map<Call, Turn> = Map() }

pub fn Turns.new() -> Turns { Turns {} }

// Learns from a car that has just shut its doors after boarding, about a standard call that it met.
pub fn Turns.note_departure(
  edit self,
  car: Car,
  call: Call,
  calls: Calls,
  now: Moment,
  settings: Settings,
) {
  if car.has_taken_others() or (car.audience is :everyone and is_roomy(car)) {
    @by_call.swap_remove(call)
    return
  }

  earlier = @turn_at(call, now)
  were_there = calls.has(call) or car.has_invited_others()
  if not were_there or (earlier is none and not car.has_answered_wheelchair()) { return }
  @by_call[call] = Turn {
    begins_at: earlier?.begins_at else now + settings.long_wait,
    forget_after: if calls.has(call) { none } else { now + memory_span },
  }
}

pub fn Turns.note_call(edit self, call: Call, now: Moment) {
  turn = @turn_at(call, now) else return
  @by_call[call] = Turn { ..turn, forget_after: none }
}

// Returns true if the next car to answer this call should do so ahead of any wheelchair's.
pub fn Turns.goes_first(self, call: Call, now: Moment) -> Bool {
  @turn_at(call, now) is some(turn) and now >= turn.begins_at
}

fn Turns.turn_at(self, call: Call, now: Moment) -> Turn? {
  turn = try @by_call.get(call)
  if turn.forget_after is some(limit) and now > limit { none } else { turn }
}
