// What a car has done at the floor where it has opened.

import ./boarding { Audience }
import ./wheelchair_hold { WheelchairHold }

// A visit begins when a standing car is told to open, and goes on if its doors have to reopen. It's
// remembered once they have shut, until the car moves off or begins another.
pub type Visit {
  // Whether the car boarded in a visit to this floor just before, so that it's the other way's
  // turn.
  pub readonly is_other_ways_turn: Bool = false,
  // Whether it has let people in, for the way that it's heading.
  pub readonly has_boarded: Bool = false,
  // Whom it last boarded for.
  pub readonly audience: Audience = :everyone,
  // The load that has got in and stayed, since the car was at its emptiest after boarding.
  pub readonly load_boarded: Int = 0,
  // The load that has got in while everyone could, or none if they couldn't yet.
  pub readonly load_of_others: Int? = none,
  pub wheelchair: WheelchairHold = WheelchairHold.new(),
  doors_open_until: Moment = Moment.epoch(),
}
  claim @has_boarded or @load_boarded == 0

pub fn Visit.new() -> Visit { Visit {} }

// Returns the visit that begins if the car opens now.
pub fn Visit.next(self) -> Visit { Visit { is_other_ways_turn: @has_boarded } }

pub fn Visit.has_invited_others(self) -> Bool { @load_of_others is not none }

pub fn Visit.has_taken_others(self) -> Bool { @load_of_others is some(others) and others > 0 }

pub fn Visit.hold_doors(edit self, until: Moment) {
  @doors_open_until = max(@doors_open_until, until)
}

pub fn Visit.holds_doors(self, now: Moment) -> Bool {
  now < @doors_open_until or now < @wheelchair.doors_open_until
}

// Latecomers don't add to the time, or a steady stream of them would keep the car here.
pub fn Visit.board(edit self, audience: Audience, until: Moment) {
  were_held_back = @audience is :wheelchairs_only and audience is :everyone
  if were_held_back or not @has_boarded { @hold_doors(until) }
  if audience is :everyone and @load_of_others is none { @load_of_others = 0 }
  (@audience, @has_boarded) = (audience, true)
}

// Counts who has got in, from a change in the car's whole load.
pub fn Visit.note_load(edit self, from: Int, to: Int) {
  proved require to >= 0 and 0 <= @load_boarded <= from
  proved require if @load_of_others is some(others) { 0 <= others <= from }

  change = to - from
  if @has_boarded { @load_boarded = max(@load_boarded + change, 0) }
  if @load_of_others is some(others) {
    @load_of_others = if @audience is :everyone { max(others + change, 0) } else { min(others, to) }
  }
}
