// Guesses how long a car would take to reach a call. A bad guess makes people wait longer, but
// can't break a rule.

import ./call { Call, Calls }
import ./car { Car }
import ./demand { Demand }
import ./settings { Settings }

// What a guess draws on, apart from the cars and their calls.
pub data Outlook { settings: Settings, demand: read Demand, now: Moment }

// A car sweeps on to its furthest stop, back to the other end, and then forward again.
type Sweep = ahead | back | behind

// A place on a car's route. Its height is its floor, negated if the car is heading down, so that
// the first sweep always climbs.
data Place { sweep: Sweep, height: F64 }

fn height_of(floor: Int, car: Car) -> F64 {
  if car.heading is :up { F64(floor) } else { -F64(floor) }
}

fn place_of_stop(floor: Int, car: Car) -> Place {
  is_behind = car.heading.leads(floor, car.soonest_stop())
  Place { sweep: if is_behind { :back } else { :ahead }, height: height_of(floor, car) }
}

fn place_of_call(call: Call, car: Car, crowd: F64) -> Place {
  height = height_of(call.floor, car)
  if call.direction != car.heading { return Place { sweep: :back, height } }

  is_leaving =
    call.floor == car.floor and car.visit.has_boarded and car.phase is :closing | :standing
  is_behind = is_leaving
    or car.heading.leads(call.floor, car.soonest_stop())
    or load_past(call.floor, car, crowd) >= F64(car.limit_for(call.need))
  Place { sweep: if is_behind { :behind } else { :ahead }, height }
}

// Guesses how much of the car's load is going beyond a floor that's ahead, by sharing it out among
// the car's stops. The crowd is the load that it's expected to leave with, if it's boarding.
fn load_past(floor: Int, car: Car, crowd: F64) -> F64 {
  load = max(F64(car.load), crowd)
  if car.stops.is_empty() {
    return if car.visit.has_boarded { load } else { 0.0 }
  }

  load * F64(car.stops.count(stop => car.heading.leads(floor, stop))) / F64(car.stops.size)
}

fn Place.comes_before(self, other: Place) -> Bool {
  if @sweep != other.sweep { return Int(@sweep) < Int(other.sweep) }
  if @sweep is :back { @height > other.height } else { @height < other.height }
}

// What a car has to do before it can answer a call.
data Route {
  goal: Place,
  // The heights at which the car turns around.
  highest: F64,
  lowest: F64,
  stops_before: F64 = 0.0,
  // How many calls, this one or others, would have to wait for another round of the building.
  extra_rounds: F64 = 0.0,
}

fn Route.visit(edit self, place: Place) {
  if not place.comes_before(@goal) { return }
  @reach(place.height)

  // A car that stops at the call's floor anyway can usually answer it in the same stop.
  if place.height != @goal.height { @stops_before += 1.0 }
}

fn Route.reach(edit self, height: F64) {
  (@highest, @lowest) = (max(@highest, height), min(@lowest, height))
}

fn Route.floors_from(self, start: F64) -> F64 {
  match @goal.sweep {
    :ahead => @goal.height - start
    :back => (@highest - start) + (@highest - @goal.height)
    :behind => (@highest - start) + (@highest - @lowest) + (@goal.height - @lowest)
  }
}

// Returns true if a car that owned both calls would have to leave the second for another round,
// because it was keeping room for the first, or had filled up there.
fn crowds_out(first: Call, second: Call, car: Car, calls: Calls, outlook: Outlook) -> Bool {
  is_due = calls.get(first) is some(waiting) and waiting.due <= outlook.now
  if is_due and first.shuts_out(second) { return true }

  first.is_upstream_of(second) and outlook.demand.crowd_at(first) >= F64(car.limit_for(second.need))
}

// Returns false if a call that only names another destination has been counted, and counts this
// one.
fn is_first(call: Call, edit counted: Set<Call>) -> Bool {
  call.destination is none or counted.add(Call { ..call, destination: none })
}

// Returns the cost in seconds of giving the call to the car, which is number `index`.
pub fn cost_of(call: Call, index: Int, car: Car, calls: Calls, outlook: Outlook) -> F64 {
  crowd = if car.is_boarding() { outlook.demand.crowd_for(car) } else { 0.0 }
  (goal, start) = (place_of_call(call, car, crowd), height_of(car.soonest_stop(), car))
  var route = Route { goal, highest: start, lowest: start }
  if goal.sweep is :back { route.reach(goal.height) } else { route.lowest = goal.height }

  for stop in car.stops { route.visit(place_of_stop(stop, car)) }

  // Calls for several destinations are answered together, and so count once.
  var visited = Set<Call>(), crowded_out = Set<Call>()
  for other, waiting in calls {
    if waiting.owner != index or other.is_at(call.floor, call.direction) { continue }
    if crowds_out(other, call, car, calls, outlook)
        or crowds_out(call, other, car, calls, outlook) {
      if is_first(other, edit crowded_out) { route.extra_rounds += 1.0 }
    }

    if not is_first(other, edit visited) { continue }
    place = place_of_call(other, car, crowd)
    route.visit(place)

    // Nobody knows yet where those people are going, so allow for the end of the car's travel.
    if place.sweep != goal.sweep and place.comes_before(goal) {
      route.reach(height_of(car.service.end(other.direction), car))
    }
  }

  stop_under_way = if car.has_open_doors() and call.floor != car.floor { 0.5 } else { 0.0 }
  travel = F64(car.service.highest - car.service.lowest)
  floors = route.floors_from(start) + route.extra_rounds * 2.0 * travel
  stops = route.stops_before + stop_under_way + route.extra_rounds * 2.0
  floors * outlook.settings.floor_time.float_seconds()
    + stops * outlook.settings.stop_time.float_seconds()
}
