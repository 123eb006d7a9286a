// Remembers something about the people behind each button, for as long as they seem to be there.
// They are while their call is waiting, and for a minute after a car has left them behind.

import ./call { Call }

// A press within this time is taken to be from someone who was left behind.
const span = 1m

pub type Memory<Fact: Owned> { by_call: Map<Call, Entry<Fact>> = Map() }

// `forget_after` is none while the call is waiting.
data Entry<Fact: Owned> { fact: Fact, forget_after: Moment? }

pub fn Memory.new() -> Memory<Fact> { Memory {} }

pub fn Memory.recall(self, call: Call, now: Moment) -> read Fact? {
  entry = try @by_call.get(call)
  if entry.is_stale(now) { none } else { entry.fact }
}

// Stores a fact as a car leaves.
pub fn Memory.store(edit self, call: Call, take fact: Fact, is_waiting: Bool, now: Moment) {
  @by_call[call] = Entry { fact, forget_after: if is_waiting { none } else { now + span } }
}

// Notes that the call is waiting again, which keeps its fact unless that's forgotten already.
pub fn Memory.note_call(edit self, call: Call, now: Moment) {
  edit entry = @by_call.get(call) else return
  if not entry.is_stale(now) { entry.forget_after = none }
}

pub fn Memory.forget(edit self, call: Call) { _ = @by_call.swap_remove(call) }

fn Entry.is_stale(self, now: Moment) -> Bool { @forget_after is some(limit) and now > limit }
