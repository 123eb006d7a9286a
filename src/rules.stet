// The rules of NOTES.md, as terms for the claims on `Bank.report`. Each rule about a car relates
// the car before a report, what was reported of it, what it was told, and the car afterward.

import ./call { Call, Calls, Notice, Status, Waiting }
import ./car { Action, Car, CarEvent }
import ./direction { Direction }
import ./service { Service }
import ./settings { CarSpec, Settings }

// **Doors.** They count as open from an `open` until the next `closed`, and no `move` comes then.
pub spec fn minds_doors(before: Car, heard: CarEvent?, told: Action?, after: Car) -> Bool {
  were_open = is_open(before) and heard != :closed
  is_open(after) == (were_open or told == :open) and not (were_open and told is some(:move(_)))
}

spec fn is_open(car: Car) -> Bool { car.phase is not :standing | :moving | :arriving | :stopping }

// **Doors open at rest.** A car is at rest from a `stopped` until the next `move`. Its doors are
// only worked then, and until then it goes on the same way and is never left without a task.
pub spec fn opens_at_rest(before: Car, heard: CarEvent?, told: Action?, after: Car) -> Bool {
  was_at_rest = is_at_rest(before) or heard == :stopped
  is_at_rest(after) == (was_at_rest and told is not some(:move(_))) and match told {
    some(:move(way)) => was_at_rest or way == before.heading
    some(:stop) => not was_at_rest
    some(:open) => was_at_rest
    some(:board(_) | :close) => was_at_rest and is_open(before) and heard != :closed
    none => was_at_rest or task_of(after) is not none
  }
}

spec fn is_at_rest(car: Car) -> Bool { car.phase is not :moving | :arriving | :stopping }

// **One thing at a time.** Any instruction but `board` is a car's task until it's reported as over,
// and the car is told nothing else meanwhile.
pub spec fn takes_turns(before: Car, heard: CarEvent?, told: Action?, after: Car) -> Bool {
  if task_of(before) is some(task) and not ends(task, heard) {
    told is none and task_of(after) == task
  } else {
    task_of(after) == if told is some(:board(_)) { none } else { told }
  }
}

spec fn task_of(car: Car) -> Action? {
  match car.phase {
    :moving => :move(car.heading)
    :stopping => :stop
    :opening => :open
    :closing => :close
    :standing | :arriving | :open | :reopening => none
  }
}

spec fn ends(task: Action, heard: CarEvent?) -> Bool {
  match task {
    :move(_) => heard is some(:arrived(_))
    :stop => heard == :stopped
    :open => heard == :opened
    :board(_) => true
    :close => heard is some(:closed | :blocked)
  }
}

// **No turning back.** A car is where it last arrived, and heads the way that it last moved or
// boarded. That only changes when it has no stop further on.
pub spec fn keeps_going(before: Car, heard: CarEvent?, told: Action?, after: Car) -> Bool {
  floor = if heard is some(:arrived(reached)) { reached } else { before.floor }
  heading = match told {
    some(:move(way)) => way
    some(:board(boarding)) => boarding.direction
    else => before.heading
  }

  after.floor == floor
    and after.heading == heading
    and (heading == before.heading or every stop in after.stops {
      if before.heading is :up { stop <= floor } else { stop >= floor }
    })
}

// **Nobody is forgotten.** A stop lasts until the doors open there, and the car doesn't go past it.
// It ends then, and there's none that nobody pressed.
pub spec fn keeps_stops(before: Car, heard: CarEvent?, told: Action?, after: Car) -> Bool {
  (every stop in before.stops { honors_stop(stop, after, told == :open) })
    and (if heard is some(:pressed(stop)) {
      honors_stop(stop, after, told == :open or before.phase is :opening | :open)
    })
    and not (told is some(:move(_) | :open) and after.stops.has(after.floor))
    and every stop in after.stops { before.stops.has(stop) or heard == :pressed(stop) }
}

// A car honors a stop by still having it, or by letting people out there. Doors that are closing
// let nobody out, so they don't end a stop.
spec fn honors_stop(stop: Int, car: Car, lets_out: Bool) -> Bool {
  car.stops.has(stop) or (car.floor == stop and is_open(car) and lets_out)
}

// A car that has a stop or an overload isn't left standing shut, and only a working car boards.
pub spec fn strands_nobody(told: Action?, after: Car) -> Bool {
  (if after.phase is :standing { after.stops.is_empty() and after.load <= after.capacity })
    and (if told is some(:board(_)) { after.is_in_service and not after.progress.is_stalled })
}

// **Safe travel.** A car isn't sent out of its shaft, and only carries on with too great a load if
// it has been told nothing since its last `move`.
pub spec fn travels_safely(before: Car, told: Action?, after: Car) -> Bool {
  was_under_way = before.phase is :moving | :arriving
  if told is some(:move(way)) {
    (if way is :up { after.floor < after.service.top_floor } else { after.floor > 0 })
      and (was_under_way or after.load <= after.capacity)
  } else {
    after.phase is not :moving | :arriving or (was_under_way and told is none)
  }
}

// **Skipped means skipped.** A car only stops, opens or parks at a floor that it serves, and only
// moves or boards toward one.
pub spec fn minds_skips(told: Action?, after: Car) -> Bool {
  (if is_at_rest(after) { serves(after.service, after.floor) })
    and (if after.parks_at is some(floor) { serves(after.service, floor) })
    and match told {
      some(:move(way)) => serves_beyond(after, way)
      some(:board(boarding)) => serves_beyond(after, boarding.direction)
      some(:stop | :open | :close) => serves(after.service, after.floor)
      none => true
    }
}

spec fn serves(service: Service, floor: Int) -> Bool {
  0 <= floor <= service.top_floor and not service.skips.has(floor)
}

// Any floor that's served would do, and the car's own ends show that there is one.
spec fn serves_beyond(car: Car, way: Direction) -> Bool {
  if way is :up {
    car.floor < car.service.highest and serves(car.service, car.service.highest)
  } else {
    car.floor > car.service.lowest and serves(car.service, car.service.lowest)
  }
}

// A car suits a call if it serves the call's floor, and wherever the caller may go.
pub spec fn suits(service: Service, call: Call) -> Bool {
  opaque

  serves(service, call.floor)
    and if call.destination is some(floor) {
      serves(service, floor)
    } else {
      every floor in 0..=service.top_floor {
        is_beyond = if call.direction is :up { floor > call.floor } else { floor < call.floor }
        if is_beyond { serves(service, floor) }
      }
    }
}

// Returns true if the building has such a button.
pub spec fn could_be_called(call: Call, top_floor: Int) -> Bool {
  if call.direction is :up {
    0 <= call.floor < (call.destination else top_floor) <= top_floor
  } else {
    0 <= (call.destination else 0) < call.floor <= top_floor
  }
}

// A car's lowest load is the least since it was told to open at this stop, and its highest is the
// most since that was first reached.
pub spec fn tracks_loads(before: Car, heard: CarEvent?, told: Action?, after: Car) -> Bool {
  if told == :open and is_free(before, heard) {
    extremes(after) == (after.load, after.load)
  } else if not is_open(before) {
    extremes(after) == extremes(before)
  } else if after.load < before.progress.lowest_at_stop {
    extremes(after) == (after.load, after.load)
  } else {
    extremes(after)
      == (before.progress.lowest_at_stop, max(before.progress.highest_since_lowest, after.load))
  }
}

spec fn extremes(car: Car) -> (Int, Int) {
  (car.progress.lowest_at_stop, car.progress.highest_since_lowest)
}

// A car is stalled once it has gone for `stall_time` without being free to go on, and without a new
// lowest or highest load.
pub spec fn is_timed(
  before: Car,
  heard: CarEvent?,
  after: Car,
  now: Moment,
  settings: Settings,
) -> Bool {
  gets_somewhere = is_free(before, heard) or is_new_extreme(before, heard)
  got_somewhere_at = if gets_somewhere { now } else { before.progress.got_somewhere_at }
  after.progress.got_somewhere_at == got_somewhere_at
    and after.progress.is_stalled == (now - got_somewhere_at >= settings.stall_time)
}

// A car is free to go on when it reaches a floor, comes to rest, stands shut, or shuts its doors
// with no cause to reopen them. No car is left `arriving` between reports, by `opens_at_rest`.
pub spec fn is_free(car: Car, heard: CarEvent?) -> Bool {
  car.phase is :standing | :arriving
    or heard is some(:arrived(_) | :stopped)
    or (heard == :closed and not car.stops.has(car.floor) and car.load <= car.capacity)
}

// Returns true if an open car reports a load that's a new lowest, or a new highest since.
pub spec fn is_new_extreme(car: Car, heard: CarEvent?) -> Bool {
  is_open(car)
    and heard is some(:weighed(load))
    and (load < car.progress.lowest_at_stop or load > car.progress.highest_since_lowest)
}

// **Jammed is stalled, and busy isn't.** A car that goes on emptying, or goes on to fill, has a
// whole `stall_time` from each load, and no report cuts that short.
pub spec fn spares_busy(before: Car, after: Car, now: Moment, settings: Settings) -> Bool {
  goes_on_emptying = has_only_emptied(before) and after.load < before.load
  goes_on_filling = has_been_steady(before) and after.load > before.load
  (if is_open(before) and (goes_on_emptying or goes_on_filling) {
    not after.progress.is_stalled
      and after.progress.got_somewhere_at == now
      and has_been_steady(after)
      and (if goes_on_emptying { has_only_emptied(after) })
  }) and (if not is_out_of_time(before, now, settings) { not after.progress.is_stalled })
}

spec fn is_out_of_time(car: Car, now: Moment, settings: Settings) -> Bool {
  now - car.progress.got_somewhere_at >= settings.stall_time
}

// Both of these are true of a car that has just been told to open at a stop, by `tracks_loads`.
spec fn has_only_emptied(car: Car) -> Bool { extremes(car) == (car.load, car.load) }

spec fn has_been_steady(car: Car) -> Bool { car.load == car.progress.highest_since_lowest }

// The other half of that rule. While the stop lasts and the load only goes back and forth, no
// report puts off a stall or ends one.
pub spec fn notices_jam(
  before: Car,
  heard: CarEvent?,
  after: Car,
  now: Moment,
  settings: Settings,
) -> Bool {
  is_nothing_new = after.load == before.load
    or before.progress.lowest_at_stop <= after.load <= before.progress.highest_since_lowest
  if is_open(before) and not is_free(before, heard) and is_nothing_new {
    after.progress.got_somewhere_at == before.progress.got_somewhere_at
      and extremes(after) == extremes(before)
      and (if is_out_of_time(before, now, settings) { after.progress.is_stalled })
  }
}

// A car's load and its being in service are as last reported, and its build never changes.
pub spec fn is_as_reported(before: Car, heard: CarEvent?, after: Car) -> Bool {
  after.load == (if heard is some(:weighed(load)) { load } else { before.load })
    and after.is_in_service
      == (heard == :in_service or (before.is_in_service and heard != :out_of_service))
    and after.capacity == before.capacity
    and identical(after.service, before.service)
    and (after.full_load, after.wheelchair_limit) == (before.full_load, before.wheelchair_limit)
}

// **Kept means kept.** A car is kept from a `board` for wheelchairs until it reports a higher load,
// or its time is up. Only a new lowest load moves that time, and the car is told nothing else
// before it.
pub spec fn stays_kept(
  before: Car,
  heard: CarEvent?,
  told: Action?,
  after: Car,
  now: Moment,
  settings: Settings,
) -> Bool {
  fresh_end = now + settings.wheelchair_dwell
  follows_keeping(still_kept_until(before, heard, now, fresh_end), told, after, fresh_end)
}

spec fn follows_keeping(until: Moment?, told: Action?, after: Car, fresh_end: Moment) -> Bool {
  if is_for_wheelchairs(told) {
    kept_until(after) == (until else fresh_end)
  } else {
    kept_until(after) == until and (until is none or told is none)
  }
}

spec fn still_kept_until(car: Car, heard: CarEvent?, now: Moment, fresh_end: Moment) -> Moment? {
  end = try kept_until(car)
  load = if heard is some(:weighed(reported)) { reported } else { car.load }
  if now >= end or load > car.load { return none }
  if load < car.progress.lowest_at_stop { fresh_end } else { end }
}

spec fn kept_until(car: Car) -> Moment? {
  if car.visit.wheelchair.keeping is :until(end) { end } else { none }
}

pub spec fn is_for_wheelchairs(told: Action?) -> Bool {
  told is some(:board(boarding)) and boarding.audience is :wheelchairs_only
}

// A car only counts as having answered a wheelchair after a `board` for wheelchairs, and no longer
// once it has shut its doors and been free to go, and opens again.
pub spec fn remembers_keeping(before: Car, heard: CarEvent?, told: Action?, after: Car) -> Bool {
  is_new_stop = told == :open and is_free(before, heard)
  if after.has_answered_wheelchair() {
    is_for_wheelchairs(told) or (before.has_answered_wheelchair() and not is_new_stop)
  }
}

// Returns true if a setup is within the ranges that the header gives.
pub spec fn makes_sense(floors: Int, cars: [CarSpec], settings: Settings) -> Bool {
  floors >= 2
    and cars.size >= 1
    and 0s < settings.dwell < settings.stall_time
    and 0s < settings.wheelchair_dwell < settings.stall_time
    and 0s < settings.floor_time < settings.stall_time
    and 0s < settings.stop_time < settings.stall_time
    and settings.long_wait > 0s
    and settings.demand_half_life > 0s
    and 1 <= settings.full_percent <= 100
    and every car in cars {
      car.capacity > 0
        and 0 <= car.start_floor < floors
        and 0 <= car.wheelchair_space <= car.capacity
        and 0 <= car.empty_load <= car.capacity - car.wheelchair_space
        and (every floor in car.skips { 0 <= floor < floors and floor != car.start_floor })
        and any floor in 0..floors { floor != car.start_floor and not car.skips.has(floor) }
    }
}

// A car begins at rest and shut, empty, in service and without stops.
pub spec fn is_new(spec: CarSpec, car: Car) -> Bool {
  car.floor == spec.start_floor
    and car.phase is :standing
    and car.load == 0
    and car.is_in_service
    and not car.progress.is_stalled
    and car.progress.got_somewhere_at == Moment.epoch()
    and car.stops.is_empty()
    and car.visit.wheelchair.keeping is :free
    and not car.has_answered_wheelchair()
}

// **Room to get in.** A car's limits, and the floors that it skips, are the ones that the planner
// asked for.
pub spec fn is_built_to(spec: CarSpec, settings: Settings, car: Car) -> Bool {
  skips_as_asked = every floor: Int { car.service.skips.has(floor) == spec.skips.has(floor) }
  skips_as_asked and car.capacity == spec.capacity and every load: Size {
    is_full = load * 100 >= spec.capacity * settings.full_percent
    fits = load + spec.wheelchair_space <= spec.capacity
      and (if settings.send_empty_car { load <= spec.empty_load })

    (load < car.full_load) == not is_full
      and (load < car.wheelchair_limit) == (spec.wheelchair_space > 0 and fits and not is_full)
  }
}

spec fn has_room(car: Car, call: Call) -> Bool {
  car.load < if call.need is :wheelchair { car.wheelchair_limit } else { car.full_load }
}

pub spec fn stands_ready(car: Car, call: Call) -> Bool {
  car.phase is :standing and car.is_in_service and suits(car.service, call) and has_room(car, call)
}

// **One car for each call.** Its owner could serve it, and it has none only if no car could. Owners
// are chosen before cars are steered, so doors that are still opening may not have counted yet.
pub spec fn is_well_owned(call: Call, owner: Int?, cars: [Car]) -> Bool {
  if owner is some(index) {
    0 <= index < cars.size and could_serve(cars[index], call, is_open(cars[index]))
  } else {
    every car in cars { not could_serve(car, call, car.phase is :open | :closing) }
  }
}

// A car has to work, suit the call and be built to take it. If it has no room, it needs a stop or
// open doors, by which somebody could get out.
spec fn could_serve(car: Car, call: Call, counts_as_open: Bool) -> Bool {
  car.is_in_service
    and not car.progress.is_stalled
    and suits(car.service, call)
    and (call.need is :standard or car.wheelchair_limit > 0)
    and (has_room(car, call) or not car.stops.is_empty() or counts_as_open)
}

// A notice tells the truth. In particular, a call is only answered by a car that's at its floor,
// open, going its way, suits it and has room.
pub spec fn is_true(notice: Notice, calls: Calls, cars: [Car]) -> Bool {
  call = notice.call
  match notice.status {
    :assigned(index) => calls.has(call) and calls[call].owner == index
    :unservable => calls.has(call) and calls[call].owner is none
    :answered(index) =>
      not calls.has(call) and 0 <= index < cars.size and is_open_for(cars[index], call)
  }
}

pub spec fn is_open_for(car: Car, call: Call) -> Bool {
  car.floor == call.floor
    and car.phase is :open
    and car.heading == call.direction
    and suits(car.service, call)
    and has_room(car, call)
}

pub spec fn is_news(status: Status, earlier: Waiting) -> Bool {
  match status {
    :assigned(index) => earlier.owner != index
    :unservable => earlier.owner is not none
    :answered(_) => true
  }
}

pub spec fn has_no_repeats(notices: [Notice]) -> Bool {
  every later in 0..notices.size {
    every earlier in 0..later { notices[earlier].call != notices[later].call }
  }
}

pub spec fn mentions(notices: [Notice], call: Call) -> Bool {
  any notice in notices { notice.call == call }
}

// Returns true if a report could be true of this car.
pub spec fn could_happen(event: CarEvent, car: Car) -> Bool {
  match event {
    :pressed(floor) => serves(car.service, floor)
    :arrived(floor) => car.phase is :moving
      and floor - car.floor == if car.heading is :up { 1 } else { -1 }
    :stopped => car.phase is :stopping
    :opened => car.phase is :opening
    :closed => car.phase is :closing
    :blocked => is_open(car)
    :weighed(load) => load >= 0
    :out_of_service | :in_service => true
  }
}

// The rest only serve the proof, by splitting a report into its two halves.

pub spec fn has_heard(before: Car, heard: CarEvent?, after: Car) -> Bool {
  is_as_reported(before, heard, after)
    and keeps_going(before, heard, none, after)
    and keeps_stops(before, heard, none, after)
    and tracks_loads(before, heard, none, after)
    and (after.phase is :standing | :arriving) == is_free(before, heard)
    and match heard {
      some(:arrived(_)) => before.phase is :moving and after.phase is :arriving
      some(:stopped) => before.phase is :stopping and after.phase is :standing
      some(:opened) => before.phase is :opening and after.phase is :open
      some(:closed) => before.phase is :closing and after.phase is :standing | :reopening
      some(:blocked) if before.phase is :closing => after.phase is :reopening
      else => after.phase == before.phase
    }
}

pub spec fn was_steered(before: Car, told: Action?, after: Car) -> Bool {
  is_as_reported(before, none, after)
    and minds_doors(before, none, told, after)
    and opens_at_rest(before, none, told, after)
    and takes_turns(before, none, told, after)
    and strands_nobody(told, after)
    and keeps_going(before, none, told, after)
    and keeps_stops(before, none, told, after)
    and travels_safely(before, told, after)
    and minds_skips(told, after)
    and tracks_loads(before, none, told, after)
    and (after.progress.is_stalled, after.progress.got_somewhere_at)
      == (before.progress.is_stalled, before.progress.got_somewhere_at)
    and (before.phase is not :reopening or told == :open)
}

pub spec fn has_watched_keeping(
  before: Car,
  heard: CarEvent?,
  after: Car,
  now: Moment,
  settings: Settings,
) -> Bool {
  kept_until(after) == still_kept_until(before, heard, now, now + settings.wheelchair_dwell)
    and after.has_answered_wheelchair() == before.has_answered_wheelchair()
}

pub spec fn was_steered_for_wheelchairs(
  before: Car,
  told: Action?,
  after: Car,
  end: Moment,
) -> Bool {
  follows_keeping(kept_until(before), told, after, end)
    and if after.has_answered_wheelchair() {
      is_for_wheelchairs(told)
        or (before.has_answered_wheelchair() and (told != :open or before.phase is :reopening))
    }
}
