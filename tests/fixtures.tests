// The times, cars and calls that tests of every kind use.

import /src/call { Call }
import /src/settings { CarSpec }

pub fn at(seconds: Int) -> Moment { Moment.from_seconds(seconds) }

// The usual car, whose loads are in kilograms.
pub const lift = CarSpec { capacity: 1600, start_floor: 0, wheelchair_space: 450 }
pub const big_lift = CarSpec { ..lift, capacity: 5000 }

// These are for six floors.
pub const low_car = CarSpec { ..lift, skips: [4, 5] }
pub const express = CarSpec { ..lift, skips: [1, 2, 3] }

pub fn lift_at(floor: Int) -> CarSpec { CarSpec { ..lift, start_floor: floor } }

pub fn up(floor: Int) -> Call { Call { floor, direction: :up } }
pub fn down(floor: Int) -> Call { Call { floor, direction: :down } }

// Returns a call that names its destination.
pub fn trip(from: Int, to: Int) -> Call {
  Call { floor: from, direction: if to > from { :up } else { :down }, destination: to }
}

pub fn wheelchair(call: Call) -> Call { Call { ..call, need: :wheelchair } }
