// Turns a car's calls into the places where it's wanted.

import ./call { Call, Calls, Need, Waiting }
import ./car { Car, Goals }
import ./demand { Demand }
import ./direction { Direction }
import ./kept_room { room_to_keep }
import ./misses { is_pausing, is_too_tight }
import ./parking { is_idle }
import ./turns { Turns }

pub fn goals_for(
  index: Int,
  cars: [Car],
  calls: Calls,
  demand: Demand,
  turns: Turns,
  now: Moment,
) -> Goals {
  require 0 <= index < cars.size

  var goals = places_wanted(index, cars, calls, demand, now)
  if goals.here_going_up {
    goals.first_going_up = first_in_line(index, cars[index], :up, calls, turns, now)
  }

  if goals.here_going_down {
    goals.first_going_down = first_in_line(index, cars[index], :down, calls, turns, now)
  }

  goals
}

fn places_wanted(index: Int, cars: [Car], calls: Calls, demand: Demand, now: Moment) -> Goals {
  require 0 <= index < cars.size

  car = cars[index]
  if not car.is_working() or car.is_busy() { return Goals {} }

  var goals = goals_from_calls(index, car, calls, now)
  if is_idle(index, car, calls) {
    open_for_crowds(edit goals, index, cars, demand)
    head_for_parking(edit goals, car)
  }

  goals
}

fn goals_from_calls(index: Int, car: Car, calls: Calls, now: Moment) -> Goals {
  var goals = Goals {}
  kept_room = room_to_keep(index, car, calls, now)
  for call, waiting in calls {
    if waiting.owner != index and not is_in_reach(call, car) { continue }
    if not would_board_for(index, car, call, waiting, now) { continue }
    if kept_room is some(kept) and kept.rules_out(call) and not was_held_back(call, car) {
      continue
    }

    add_call(edit goals, call, car)
  }

  goals
}

// People get into whichever car is open in front of them.
fn is_in_reach(call: Call, car: Car) -> Bool { call.floor == car.floor and car.phase is :open }

// Those who stood aside for a wheelchair would otherwise have been let in with it, so the car keeps
// no room from them.
fn was_held_back(call: Call, car: Car) -> Bool {
  is_in_reach(call, car) and car.visit.audience is :wheelchairs_only
}

fn add_call(edit goals: Goals, call: Call, car: Car) {
  if call.floor > car.floor {
    goals.above = true
  } else if call.floor < car.floor {
    goals.below = true
  } else if call.direction is :up {
    goals.here_going_up = true
  } else {
    goals.here_going_down = true
  }
}

fn open_for_crowds(edit goals: Goals, index: Int, cars: [Car], demand: Demand) {
  require 0 <= index < cars.size

  if is_needed_for_crowd(index, :up, cars, demand) { goals.here_going_up = true }
  if is_needed_for_crowd(index, :down, cars, demand) { goals.here_going_down = true }
}

// A parking place gives way to anyone who could get in here.
fn head_for_parking(edit goals: Goals, car: Car) {
  is_wanted_here = car.has_open_doors() or goals.here_going_up or goals.here_going_down
  if car.parks_at is some(floor) and not is_wanted_here {
    (goals.above, goals.below) = (floor > car.floor, floor < car.floor)
  }
}

// Returns true if the car, which is number `index`, would answer the call as it's loaded now.
// In the end an owner with no stops left offers what room it has, or the call could wait forever.
pub fn would_board_for(index: Int, car: Car, call: Call, waiting: Waiting, now: Moment) -> Bool {
  if not car.suits(call) or car.holds_back(call.need) { return false }

  is_last_resort = waiting.owner == index and car.stops.is_empty() and not is_pausing(waiting, now)
  car.has_room_for(call.need) and (is_last_resort or not is_too_tight(car, waiting))
}

// Returns whose call the car would answer ahead of the other button's, if it boarded here.
fn first_in_line(
  index: Int,
  car: Car,
  direction: Direction,
  calls: Calls,
  turns: Turns,
  now: Moment,
) -> Need? {
  claim if result == :standard { car.visit.wheelchair.keeping is :free }
  claim if result == :wheelchair { not car.holds_back(:wheelchair) }

  // No wheelchair call that the car could answer is overlooked.
  claim result is not none or every call, waiting in calls {
    call.need is :standard
      or not call.is_at(car.floor, direction)
      or not would_board_for(index, car, call, waiting, now)
  }

  var others = List<Call>(), wheelchairs = List<Call>()
  for call, waiting in calls {
    if call.is_at(car.floor, direction) and would_board_for(index, car, call, waiting, now) {
      if call.need is :wheelchair { wheelchairs.push(call) } else { others.push(call) }
    }
  }

  if car.visit.wheelchair.keeping is :free
      and others.any(call => turns.goes_first(call, wheelchairs, now)) {
    return :standard
  }

  if wheelchairs.is_empty() { none } else { :wheelchair }
}

// Returns true if an idle car should board beside one that's boarding already. Nobody presses the
// button while a car is open for them, so otherwise a crowd would all go through one doorway.
fn is_needed_for_crowd(index: Int, direction: Direction, cars: [Car], demand: Demand) -> Bool {
  require 0 <= index < cars.size

  car = cars[index]
  if car.is_boarding() or car.floor == car.service.end(direction) { return false }
  if not cars.any(other => boards_at(other, car.floor, direction)) { return false }

  demand.crowded_calls(car.floor, direction)
    .any(call => car.suits(call) and lacks_a_doorway(call, cars, demand))
}

// Returns true if the call's crowd is getting into a car, and could fill another.
fn lacks_a_doorway(call: Call, cars: [Car], demand: Demand) -> Bool {
  var open_cars = 0, is_any_boarding = false
  for car in cars {
    if car.floor != call.floor or not car.suits(call) { continue }
    is_boarding = boards_at(car, call.floor, call.direction)
    if is_boarding { is_any_boarding = true }
    if is_boarding or car.phase is :opening { open_cars += 1 }
  }

  is_any_boarding and demand.could_fill_another(call, open_cars)
}

fn boards_at(car: Car, floor: Int, direction: Direction) -> Bool {
  car.is_boarding() and car.floor == floor and car.heading == direction
}
