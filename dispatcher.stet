// Runs a bank of elevators for a simulator, which keeps the clock, the people and the motion. The
// simulator passes each thing that happens to `Bank.report`, and carries out the reply.

// A panic would end the simulator's process.
must not panic

import ./src/assign { assign_calls, reassign_passed }
import ./src/buttons { Buttons }
import ./src/call { Call, Calls, Need, Notice, Waiting, report_changes }
import ./src/car { Action, Car, CarEvent }
import ./src/demand { Demand }
import ./src/estimate { Outlook }
import ./src/goals { would_board_for, goals_for }
import ./src/misses { Misses }
import ./src/parking { park_idle_cars }
import ./src/refusal { Refusal }
import ./src/rules
import ./src/settings { BadSetup, CarSpec, Settings }
import ./src/turns { Turns }

pub data CarReport { car: Int, event: CarEvent }

pub type Event =
  // Only time has passed. Doors close on the first report after their time is up, so send this as
  // often as you want them to be punctual.
  | tick
  | call(Call)
  | car(CarReport)

pub data Instruction { car: Int, action: Action }

// A reply has at most one instruction for each car, and one notice for each call.
pub data Reply { instructions: List<Instruction> = [], notices: List<Notice> = [] }

// Cars get ahead and fall behind, so every call is weighed up again this often.
const review_interval = 1s

pub type Bank {
  settings: Settings,
  top_floor: Int,
  cars: List<Car>,
  calls: Calls = Map(),
  buttons: Buttons = Buttons.new(),
  demand: Demand = Demand.new(),
  misses: Misses = Misses.new(),
  turns: Turns = Turns.new(),
  now: Moment = Moment.epoch(),
  reviewed_at: Moment = Moment.epoch(),
}
  claim @settings.stall_time > 0s and @settings.wheelchair_dwell > 0s
  claim every car in @cars { car.service.top_floor == @top_floor }
  claim every car in @cars { not (car.phase is :standing and car.progress.is_stalled) }
  claim every call, _ in @calls { rules.could_be_called(call, @top_floor) }
  claim every _, waiting in @calls {
    if waiting.owner is some(owner) { 0 <= owner < @cars.size }
  }

// Makes a bank with floors 0 to `floors - 1`. Its cars are numbered from 0 in the order given, and
// begin empty, with their doors closed, at time 0.
export fn Bank.new(floors: Int, cars: [CarSpec], settings: Settings) -> Bank fails BadSetup {
  claim succeeds == rules.makes_sense(floors, cars, settings)
  claim if succeeds { result.settings == settings and result.now == Moment.epoch() }
  claim if succeeds {
    result.top_floor == floors - 1 and result.calls.is_empty() and result.cars.size == cars.size
  }

  claim if succeeds {
    every index, car in result.cars {
      rules.is_built_to(cars[index], settings, car) and rules.is_new(cars[index], car)
    }
  }

  if floors < 2 { fail :too_few_floors }
  if cars.is_empty() { fail :no_cars }
  if not settings.is_valid() { fail :bad_setting }

  var fleet = List<Car>()
  for at, spec in cars {
    invariant fleet.size == at

    if not spec.is_valid(floors - 1) { fail :bad_car }
    fleet.push(Car.new(spec, floors - 1, settings))
  }

  Bank { settings, top_floor: floors - 1, cars: fleet }
}

// Tells the bank what happened at the time `now`, and returns what's to be done about it.
export fn Bank.report(edit self, now: Moment, event: Event) -> Reply fails Refusal {
  // Only a report that can't be true is refused, and that changes nothing.
  claim succeeds == (now >= old @now and (old self).could_happen(event))
  claim if fails { identical(self, old self) }
  claim if succeeds { @now == now }
  claim @cars.size == old @cars.size and @top_floor == old @top_floor and @settings == old @settings

  // Every car keeps the rules about doors, direction, stops and safe travel.
  claim if succeeds {
    every index, car in @cars {
      (earlier, heard, told) =
        ((old @cars)[index], heard_by(index, event), told_to(index, result.instructions))
      rules.minds_doors(earlier, heard, told, car)
        and rules.keeps_going(earlier, heard, told, car)
        and rules.keeps_stops(earlier, heard, told, car)
        and rules.travels_safely(earlier, told, car)
        and rules.is_as_reported(earlier, heard, car)
    }
  }

  // Doors are only worked at rest, and a car is given one thing to do at a time.
  claim if succeeds {
    every index, car in @cars {
      (earlier, heard, told) =
        ((old @cars)[index], heard_by(index, event), told_to(index, result.instructions))
      rules.opens_at_rest(earlier, heard, told, car)
        and rules.takes_turns(earlier, heard, told, car)
    }
  }

  // A car never stops or opens at a floor that it skips.
  claim if succeeds {
    every index, car in @cars { rules.minds_skips(told_to(index, result.instructions), car) }
  }

  // No passenger is left shut in a standing car, and nobody is let into one that isn't working.
  claim if succeeds {
    every index, car in @cars {
      rules.strands_nobody(told_to(index, result.instructions), car)
    }
  }

  // While a car is kept for a wheelchair, nobody else is told to get in.
  claim if succeeds {
    every index, car in @cars {
      (earlier, heard, told) =
        ((old @cars)[index], heard_by(index, event), told_to(index, result.instructions))
      rules.stays_kept(earlier, heard, told, car, now, @settings)
        and rules.remembers_keeping(earlier, heard, told, car)
    }
  }

  // Each stop's lowest and highest loads are the ones that were reported.
  claim if succeeds {
    every index, car in @cars {
      told = told_to(index, result.instructions)
      rules.tracks_loads((old @cars)[index], heard_by(index, event), told, car)
    }
  }

  // A car is stalled just when it has got nowhere for `stall_time`.
  claim if succeeds {
    every index, car in @cars {
      rules.is_timed((old @cars)[index], heard_by(index, event), car, now, @settings)
    }
  }

  // A crowd that keeps moving never stalls a car, and no going back and forth hides jammed doors.
  claim if succeeds {
    every index, car in @cars {
      (earlier, heard) = ((old @cars)[index], heard_by(index, event))
      rules.spares_busy(earlier, car, now, @settings)
        and rules.notices_jam(earlier, heard, car, now, @settings)
    }
  }

  // No call is unservable while a car that suits it and has room stands idle in service.
  claim if succeeds {
    every call, waiting in @calls {
      waiting.owner is not none or every car in @cars { not rules.stands_ready(car, call) }
    }
  }

  // Each instruction is for a different car, so the rules above cover them all.
  claim if succeeds { is_in_order_of_car(result.instructions) }
  claim if succeeds {
    every each in result.instructions {
      0 <= each.car < @cars.size and told_to(each.car, result.instructions) == each.action
    }
  }

  // Every waiting call has one working owner that suits it, or can't be served.
  claim if succeeds {
    every call, waiting in @calls { rules.is_well_owned(call, waiting.owner, @cars) }
  }

  // The simulator is told of each call that's new, has changed hands or is over, and told the
  // truth.
  claim if succeeds {
    every call, waiting in @calls {
      ((old @calls).get(call) is some(earlier) and earlier.owner == waiting.owner)
        or rules.mentions(result.notices, call)
    }
  }

  claim if succeeds {
    every call, _ in old @calls { @calls.has(call) or rules.mentions(result.notices, call) }
  }

  claim if succeeds and event is :call(call) {
    @calls.has(call) or rules.mentions(result.notices, call)
  }

  claim if succeeds {
    every notice in result.notices { rules.is_true(notice, @calls, @cars) }
  }

  // A notice is always news, and there's one at most for each call.
  claim if succeeds { rules.has_no_repeats(result.notices) }
  claim if succeeds {
    every notice in result.notices {
      if (old @calls).get(notice.call) is some(earlier) { rules.is_news(notice.status, earlier) }
    }
  }

  // A call is only answered by a car that this reply tells to board for it.
  claim if succeeds {
    every notice in result.notices { comes_with_board(notice, result.instructions) }
  }

  // No crowd is let in with the first wheelchair that a car answers at a stop.
  claim if succeeds {
    every notice in result.notices { keeps_out_crowd(notice, result.instructions, old @cars) }
  }

  // No call waits, or is spoken of, unless somebody pressed it.
  claim every call, _ in @calls { (old @calls).has(call) or event == :call(call) }
  claim if succeeds {
    every notice in result.notices { (old @calls).has(notice.call) or event == :call(notice.call) }
  }

  before = copy @calls
  @record(now, event)
  @assign(event)

  // Steering answers calls, and changes nothing that decided who owns the others.
  var reply = Reply {}
  spec unsteered = @cars
  spec assigned = @calls
  for index in 0..@cars.size {
    invariant every at in index..@cars.size { identical(@cars[at], unsteered[at]) }
    invariant every at in 0..index {
      rules.was_steered(unsteered[at], told_to(at, reply.instructions), @cars[at])
    }

    invariant every at in 0..index {
      rules.was_steered_for_wheelchairs(
        unsteered[at],
        told_to(at, reply.instructions),
        @cars[at],
        now + @settings.wheelchair_dwell,
      )
    }

    invariant every at in index..@cars.size { told_to(at, reply.instructions) is none }
    invariant is_in_order_of_car(reply.instructions)
    invariant are_over(reply.notices, @calls)
    invariant every notice in reply.notices {
      keeps_out_crowd(notice, reply.instructions, unsteered)
    }

    invariant every notice in reply.notices {
      assigned.has(notice.call) and comes_with_board(notice, reply.instructions)
    }

    invariant every each in reply.instructions {
      0 <= each.car < index and told_to(each.car, reply.instructions) == each.action
    }

    invariant every call, waiting in @calls {
      assigned.has(call) and assigned[call].owner == waiting.owner
    }

    invariant every call, _ in assigned { @calls.has(call) or rules.mentions(reply.notices, call) }
    invariant every notice in reply.notices {
      notice.status is :answered(car) and car < index and rules.is_true(notice, @calls, @cars)
    }

    @steer(index, edit reply)
  }

  report_changes(before, @calls, edit reply.notices)
  reply
}

spec fn Bank.could_happen(self, event: Event) -> Bool {
  match event {
    :tick => true
    :call(call) => rules.could_be_called(call, @top_floor)
    :car(report) =>
      0 <= report.car < @cars.size and rules.could_happen(report.event, @cars[report.car])
  }
}

spec fn heard_by(car: Int, event: Event) -> CarEvent? {
  if event is :car(report) and report.car == car { report.event } else { none }
}

spec fn told_to(car: Int, instructions: [Instruction]) -> Action? {
  last = try instructions.last()
  if last.car == car { last.action } else { told_to(car, instructions[..instructions.size - 1]) }
}

spec fn is_in_order_of_car(instructions: [Instruction]) -> Bool {
  every later in 0..instructions.size {
    every earlier in 0..later { instructions[earlier].car < instructions[later].car }
  }
}

spec fn comes_with_board(notice: Notice, instructions: [Instruction]) -> Bool {
  if notice.status is :answered(car) {
    told_to(car, instructions) is some(:board(boarding))
      and boarding.direction == notice.call.direction
      and (notice.call.need is :wheelchair or boarding.audience is :everyone)
  }
}

spec fn keeps_out_crowd(notice: Notice, instructions: [Instruction], cars_before: [Car]) -> Bool {
  if notice.status is :answered(car) and notice.call.need is :wheelchair {
    rules.is_for_wheelchairs(told_to(car, instructions))
      or (0 <= car < cars_before.size and cars_before[car].has_answered_wheelchair())
  }
}

// Returns true if each notice is about a different call, which is no longer waiting.
spec fn are_over(notices: [Notice], calls: Calls) -> Bool {
  rules.has_no_repeats(notices) and every notice in notices { not calls.has(notice.call) }
}

// Returns true if the only change is that this car has answered some calls that it could.
spec fn were_answered(
  index: Int,
  car: Car,
  before: Calls,
  after: Calls,
  earlier: [Notice],
  notices: [Notice],
  now: Moment,
) -> Bool {
  earlier.is_prefix_of(notices)
    and (every call, waiting in after { before.has(call) and before[call] == waiting })
    and (every call, _ in before { after.has(call) or rules.mentions(notices, call) })
    and every notice in notices {
      earlier.has(notice)
        or (notice.status == :answered(index)
          and before.has(notice.call)
          and rules.is_open_for(car, notice.call)
          and would_board_for(index, car, notice.call, before[notice.call], now))
    }
}

fn Bank.record(edit self, now: Moment, event: Event) fails Refusal {
  claim succeeds == (now >= old @now and (old self).could_happen(event))
  claim if fails { identical(self, old self) }
  claim if succeeds { @now == now }
  claim @cars.size == old @cars.size
  claim if succeeds {
    every index, car in @cars {
      (earlier, heard) = ((old @cars)[index], heard_by(index, event))
      rules.has_heard(earlier, heard, car)
        and rules.is_timed(earlier, heard, car, now, @settings)
        and rules.has_watched_keeping(earlier, heard, car, now, @settings)
    }
  }

  claim every call, _ in old @calls { @calls.has(call) }
  claim if succeeds and event is :call(call) { @calls.has(call) }
  claim every call, _ in @calls { (old @calls).has(call) or event == :call(call) }

  if now < @now { fail :time_ran_backward }

  match event {
    :tick => {}
    :call(call) => @add_call(call, now)
    :car(report) => {
      if not 0 <= report.car < @cars.size { fail :no_such_car }
      @cars[report.car].record(report.event, now, @settings)
      car = @cars[report.car]
      if report.event is :closed and car.phase is :standing and car.visit.has_boarded {
        met = @buttons.met_by(car)
        @demand.note_departure(car, met)
        @misses.note_departure(car, met, edit @calls, now)
        @turns.note_departure(car, met, @calls, now, @settings)
      }
    }
  }

  // Only the report's own car has changed.
  prove every index, car in @cars {
    (earlier, heard) = ((old @cars)[index], heard_by(index, event))
    rules.has_heard(earlier, heard, car)
      and car.progress.got_somewhere_at
        == (if rules.is_new_extreme(earlier, heard) {
          now
        } else {
          earlier.progress.got_somewhere_at
        })
  }

  @now = now
  spec unwatched = @cars
  for at, edit car in @cars {
    invariant every later in at..@cars.size { identical(@cars[later], unwatched[later]) }
    invariant every index in 0..at {
      (earlier, heard) = ((old @cars)[index], heard_by(index, event))
      rules.has_heard(earlier, heard, @cars[index])
        and rules.is_timed(earlier, heard, @cars[index], now, @settings)
        and rules.has_watched_keeping(earlier, heard, @cars[index], now, @settings)
    }

    car.watch_clock(now, @settings)
  }
}

fn Bank.add_call(edit self, call: Call, now: Moment) fails Refusal {
  if not 0 <= call.floor <= @top_floor { fail :no_such_floor }
  furthest = call.destination else if call.direction is :up { @top_floor } else { 0 }
  if not 0 <= furthest <= @top_floor { fail :no_such_floor }
  if not call.direction.leads(call.floor, furthest) { fail :no_such_button }
  if @calls.has(call) { return }

  due = if call.need is :wheelchair { now } else { now + @settings.long_wait }
  @calls[call] = Waiting { due }
  @misses.make_up_for(call, edit @calls, now)
  @turns.note_call(call, now)
  @demand.note_call(call)
  @buttons.note_call(call)
}

fn Bank.assign(edit self, event: Event) {
  require if event is :car(report) { 0 <= report.car < @cars.size }

  claim every call: Call { @calls.has(call) == (old @calls).has(call) }
  claim every call, waiting in @calls { rules.is_well_owned(call, waiting.owner, @cars) }

  is_review = @now - @reviewed_at >= review_interval
  if is_review {
    @demand.fade(@now - @reviewed_at, @settings.demand_half_life)
    @reviewed_at = @now
  }

  outlook = Outlook { settings: @settings, demand: @demand, now: @now }
  assign_calls(edit @calls, @cars, outlook, is_review)
  if event is :car(report) and @cars[report.car].is_passing_full(report.event) {
    reassign_passed(edit @calls, report.car, @cars, outlook)
  }

  if is_review { park_idle_cars(edit @cars, @calls, @demand) }
}

fn Bank.steer(edit self, index: Int, edit reply: Reply) {
  require 0 <= index < @cars.size
  proved require every each in reply.instructions { each.car < index }
  proved require if @cars[index].visit.wheelchair.keeping is :until(end) { @now < end }
  proved require are_over(reply.notices, @calls)

  claim @cars.size == old @cars.size
  claim rules.was_steered((old @cars)[index], told_to(index, reply.instructions), @cars[index])
  claim rules.was_steered_for_wheelchairs(
    (old @cars)[index],
    told_to(index, reply.instructions),
    @cars[index],
    @now + @settings.wheelchair_dwell,
  )
  claim every other, car in @cars { other == index or identical(car, (old @cars)[other]) }
  claim every other: Int {
    other == index or told_to(other, reply.instructions) == told_to(other, old reply.instructions)
  }

  claim every call, waiting in @calls {
    (old @calls).has(call) and (old @calls)[call].owner == waiting.owner
  }

  claim reply.instructions
    == old reply.instructions
      + if told_to(index, reply.instructions) is some(action) {
        [Instruction { car: index, action }]
      } else {
        []
      }

  claim are_over(reply.notices, @calls) and (old reply.notices).is_prefix_of(reply.notices)
  claim every call, _ in old @calls { @calls.has(call) or rules.mentions(reply.notices, call) }
  claim every notice in reply.notices {
    (old reply.notices).has(notice)
      or (notice.status == :answered(index)
        and (old @calls).has(notice.call)
        and rules.is_open_for(@cars[index], notice.call)
        and comes_with_board(notice, reply.instructions)
        and keeps_out_crowd(notice, reply.instructions, old @cars))
  }

  // Most cars are busy at most reports, and so can be told nothing.
  if @cars[index].is_busy() { return }

  goals = goals_for(index, @cars, @calls, @demand, @turns, @now)
  action = @cars[index].steer(goals, @now, @settings) else return
  reply.instructions.push(Instruction { car: index, action })
  if action is :board(_) { @answer_calls(index, edit reply.notices) }
}

// Ends the calls that a boarding car suits and has room for, whichever car they belonged to.
fn Bank.answer_calls(edit self, index: Int, edit notices: List<Notice>) {
  require 0 <= index < @cars.size
  proved require @cars[index].phase is :open
  proved require are_over(notices, @calls)

  claim are_over(notices, @calls)
  claim were_answered(index, @cars[index], old @calls, @calls, old notices, notices, @now)

  car = @cars[index]
  for need in Need.all {
    invariant are_over(notices, @calls)
    invariant were_answered(index, car, old @calls, @calls, old notices, notices, @now)

    for call in @calls.keys() {
      invariant are_over(notices, @calls)
      invariant were_answered(index, car, old @calls, @calls, old notices, notices, @now)

      if call.need != need or not car.meets(call) { continue }
      waiting = @calls.get(call) else continue
      if not would_board_for(index, car, call, waiting, @now) { continue }
      @calls.swap_remove(call)
      notices.push(Notice { call, status: :answered(index) })
    }
  }
}
