// The floors at which a car may stop, and so the calls that it's any use for.

import ./call { Call }
import ./direction { Direction }

pub type Service {
  pub readonly skips: Set<Int>,
  // The ends of the car's travel.
  pub readonly lowest: Int,
  pub readonly highest: Int,
}
  claim 0 <= @lowest <= @highest and not @skips.has(@lowest) and not @skips.has(@highest)

pub fn Service.new(skipped: [Int], start_floor: Int, top_floor: Int) -> Service {
  require 0 <= start_floor <= top_floor and not skipped.has(start_floor)

  skips = Set.of(skipped)
  (lowest, highest) =
    (first_served(skips, 0, start_floor), first_served(skips, top_floor, start_floor))
  Service { skips, lowest, highest }
}

pub fn Service.serves(self, floor: Int) -> Bool {
  @lowest <= floor <= @highest and not @skips.has(floor)
}

pub fn Service.has_two_floors(self) -> Bool { @lowest < @highest }

// Returns the last floor that's served that way.
pub fn Service.end(self, direction: Direction) -> Int {
  if direction is :up { @highest } else { @lowest }
}

// Returns this floor if it's served, and otherwise the next that is.
pub fn Service.first_from(self, floor: Int, direction: Direction) -> Int {
  first_served(@skips, floor, @end(direction))
}

// Returns true if the car could carry anyone who might have made the call.
pub fn Service.suits(self, call: Call) -> Bool {
  @serves(call.floor) and match call.destination {
    some(destination) => @serves(destination)
    none => not @skips.any(floor => call.direction.leads(call.floor, floor))
  }
}

// Returns the first floor that isn't skipped on the way from one to the other, or else the last.
fn first_served(skips: Set<Int>, from: Int, to: Int) -> Int {
  var floor = from
  while floor != to and skips.has(floor) {
    floor += if floor < to { 1 } else { -1 }
  }

  floor
}
