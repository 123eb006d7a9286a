// The floors at which a car may stop, and so the calls that it's any use for.

import ./call { Call }
import ./direction { Direction }
import ./rules

pub type Service {
  pub readonly top_floor: Int,
  pub readonly skips: Set<Int>,
  // The ends of the car's travel.
  pub readonly lowest: Int,
  pub readonly highest: Int,
}
  claim 0 <= @lowest <= @highest <= @top_floor
  claim not @skips.has(@lowest) and not @skips.has(@highest)
  claim every floor in 0..=@top_floor { @lowest <= floor <= @highest or @skips.has(floor) }
  claim every floor in @skips { 0 <= floor <= @top_floor }

pub fn Service.new(skipped: [Int], start_floor: Int, top_floor: Int) -> Service {
  require 0 <= start_floor <= top_floor and not skipped.has(start_floor)
  proved require every floor in skipped { 0 <= floor <= top_floor }

  claim result.top_floor == top_floor and result.serves(start_floor)
  claim every floor: Int { result.skips.has(floor) == skipped.has(floor) }

  skips = Set.of(skipped)
  (lowest, highest) =
    (first_served(skips, 0, start_floor), first_served(skips, top_floor, start_floor))
  Service { top_floor, skips, lowest, highest }
}

pub fn Service.serves(self, floor: Int) -> Bool {
  @lowest <= floor <= @highest and not @skips.has(floor)
}

pub fn Service.has_two_floors(self) -> Bool { @lowest < @highest }

// Returns the last floor that's served that way.
pub fn Service.end(self, direction: Direction) -> Int {
  if direction is :up { @highest } else { @lowest }
}

// Returns this floor if it's served, and otherwise the next that is.
pub fn Service.first_from(self, floor: Int, direction: Direction) -> Int {
  first_served(@skips, floor, @end(direction))
}

// Returns true if the car could carry anyone who might have made the call.
pub fn Service.suits(self, call: Call) -> Bool {
  claim result == rules.suits(self, call)
  claim if result { @serves(call.floor) }

  @serves(call.floor) and match call.destination {
    some(destination) => @serves(destination)
    none => not @skips.any(floor => call.direction.leads(call.floor, floor))
  }
}

// Returns the first floor that isn't skipped on the way from one to the other, or else the last.
fn first_served(skips: Set<Int>, from: Int, to: Int) -> Int {
  claim min(from, to) <= result <= max(from, to) and (result == to or not skips.has(result))
  claim every floor in min(from, result)..=max(from, result) { floor == result or skips.has(floor) }

  var floor = from
  while floor != to and skips.has(floor) {
    decreases max(floor - to, to - floor)

    floor += if floor < to { 1 } else { -1 }
  }

  floor
}
