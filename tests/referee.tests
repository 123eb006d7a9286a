// A plain model of what a simulator can see. It follows only the events and the replies, and
// expects the rules in NOTES.md of each reply.

import /dispatcher { Bank, CarReport, Event, Instruction }
import /src/boarding { Audience }
import /src/call { Call, Need, Notice, Status }
import /src/car { Action, CarEvent }
import /src/direction { Direction }
import /src/settings { CarSpec, Settings }

pub data SeenCar {
  capacity: Int,
  wheelchair_space: Int,
  empty_load: Int,
  // The floors that it serves, from the lowest up.
  served: List<Int>,
  floor: Int,
  direction: Direction? = none,
  // The instruction that the car hasn't finished yet.
  task: Action? = none,
  told_at: Moment = Moment.epoch(),
  is_at_rest: Bool = true,
  doors_are_shut: Bool = true,
  // Whom its `board` is for, while one stands.
  audience: Audience? = none,
  // When it stops being kept for a wheelchair, while it is.
  kept_until: Moment? = none,
  // Whether it has been kept in vain at this stop, and mustn't be again.
  is_spent: Bool = false,
  times_kept: Int = 0,
  has_lost_load_since_kept: Bool = false,
  // The doors mustn't be told to close before this.
  open_until: Moment = Moment.epoch(),
  stops: Set<Int> = Set(),
  load: Int = 0,
  // The load that it opened with at this stop, and each that has been reported since.
  loads_at_stop: List<Int> = [],
  is_in_service: Bool = true,
  // When the car last reached a floor, was free to leave one, or had a load that counts at a stop.
  got_somewhere_at: Moment = Moment.epoch(),
}

// A wheelchair call, when it was answered, and what the car carried then.
pub data Answer { call: Call, at: Moment, load: Int }

pub data Referee {
  bank: Bank,
  floors: Int,
  settings: Settings,
  cars: List<SeenCar>,
  // A call's status is none until there has been a notice of it.
  calls: Map<Call, Status?> = Map(),
  wheelchair_answers: List<Answer> = [],
  now: Moment = Moment.epoch(),
}

pub fn Referee.new(floors: Int, specs: [CarSpec], settings: Settings) -> Referee {
  cars = specs.map(spec => SeenCar {
    capacity: spec.capacity,
    wheelchair_space: spec.wheelchair_space,
    empty_load: spec.empty_load,
    served: List.filled_by(floors, floor => floor).filter(floor => not spec.skips.has(floor)),
    floor: spec.start_floor,
  })

  Referee { bank: Bank.new(floors, specs, settings), floors, settings, cars }
}

pub fn Referee.tell(edit self, car: Int, event: CarEvent) {
  edit seen = @cars[car]
  if event is :weighed(load) and not seen.doors_are_shut {
    loads = seen.loads_at_stop
    lowest_at = loads.find_min_by(each => each) else panic("a stop begins with a load")
    is_lowest = loads.all(earlier => load < earlier)
    is_highest = loads[lowest_at..].all(earlier => load > earlier)
    if is_lowest or is_highest { seen.got_somewhere_at = @now }
    if is_lowest and seen.kept_until is not none {
      seen.keep_until(@now + @settings.wheelchair_dwell)
    }

    seen.loads_at_stop.push(load)
  }

  seen.see(event)

  must_reopen = seen.stops.has(seen.floor) or seen.load > seen.capacity
  if event is :arrived(_) | :stopped or (event is :closed and not must_reopen) {
    seen.got_somewhere_at = @now
    (seen.is_spent, seen.times_kept, seen.has_lost_load_since_kept) = (false, 0, false)
    seen.loads_at_stop.clear()
  }

  @report(:car(CarReport { car, event }))
}

pub fn Referee.press(edit self, call: Call) {
  if not @calls.has(call) { @calls[call] = none }
  @report(:call(call))
}

pub fn Referee.wait(edit self, time: Duration) {
  @move_clock(time)
  @report(:tick)
}

// Lets time pass, which the bank only learns from the next report.
pub fn Referee.move_clock(edit self, time: Duration) {
  @now += time
  for edit car in @cars {
    if car.task is none and car.doors_are_shut { car.got_somewhere_at = @now }
    if car.kept_until is some(until) and @now >= until {
      (car.kept_until, car.is_spent) = (none, true)
    }
  }
}

// Has the car finish what it was told to do, if anything.
pub fn Referee.finish_task(edit self, car: Int) {
  floor = @cars[car].floor
  match @cars[car].task {
    some(:move(:up)) => @tell(car, :arrived(floor + 1))
    some(:move(:down)) => @tell(car, :arrived(floor - 1))
    some(:stop) => @tell(car, :stopped)
    some(:open) => @tell(car, :opened)
    some(:close) => @tell(car, :closed)
    some(:board(_)) | none => {}
  }
}

pub fn SeenCar.lets_in(self, need: Need) -> Bool {
  @audience == :everyone or (@audience == :wheelchairs_only and need is :wheelchair)
}

pub fn Referee.suits(self, car: SeenCar, call: Call) -> Bool {
  if not car.served.has(call.floor) { return false }
  if call.destination is some(floor) { return car.served.has(floor) }

  floors_beyond = if call.direction is :up { @floors - 1 - call.floor } else { call.floor }
  car.served_toward(call.direction, call.floor) == floors_beyond
}

// Returns how many floors the car serves that way.
fn SeenCar.served_toward(self, direction: Direction, from: Int) -> Int {
  @served.count(floor => if direction is :up { floor > from } else { floor < from })
}

// Returns true if the call is at the car's floor and going its way, and the car suits it.
fn Referee.meets(self, car: SeenCar, call: Call) -> Bool {
  call.floor == car.floor and call.direction == car.direction and @suits(car, call)
}

fn SeenCar.see(edit self, event: CarEvent) {
  match event {
    :pressed(floor) => if floor != @floor or @doors_are_shut or @task == :close {
      @stops.add(floor)
    }
    :arrived(floor) => (@floor, @task) = (floor, none)
    :stopped => (@is_at_rest, @task) = (true, none)
    :opened => @task = none
    :closed => (@doors_are_shut, @task) = (true, none)
    :blocked => if @task == :close { @task = none }
    :weighed(load) => {
      if load > @load { @kept_until = none }
      if load < @load and @times_kept > 0 { @has_lost_load_since_kept = true }
      @load = load
    }
    :out_of_service => @is_in_service = false
    :in_service => @is_in_service = true
  }
}

fn Referee.report(edit self, event: Event) {
  reply = @bank.report(@now, event)
  expect Set.of(reply.instructions.map(each => each.car)).size == reply.instructions.size
  expect Set.of(reply.notices.map(each => each.call)).size == reply.notices.size

  for instruction in reply.instructions {
    @mind_wheelchairs(instruction, reply.notices)
    @cars[instruction.car].obey(instruction.action)
    @cars[instruction.car].told_at = @now
  }

  for notice in reply.notices { @read(notice, reply.instructions) }

  // A car can't be left hanging between floors.
  for car in @cars { expect car.is_at_rest or car.task is not none }

  for instruction in reply.instructions {
    if instruction.action is :board(_) { @mind_calls_left(@cars[instruction.car]) }
  }

  // Those who stood aside get in next.
  for car in @cars {
    if car.audience != :wheelchairs_only or car.kept_until is not none { continue }
    expect not (@leaves_others_out(car) and @is_working(car))
  }

  for call, status in @calls {
    match status {
      some(:assigned(car)) => expect @could_serve(@cars[car], call)
      some(:unservable) => for car in @cars {
        is_only_opening = car.task == :open and car.stops.is_empty() and not @has_room(car, call)
        expect is_only_opening or not @could_serve(car, call)
      }
      some(:answered(_)) | none => panic("a call is waiting, and there has been no word of it")
    }
  }
}

// Returns true if the car meets a standard call that's still waiting, and surely has room for it. A
// missed call may need three quarters of the car.
fn Referee.leaves_others_out(self, car: SeenCar) -> Bool {
  car.load <= car.capacity / 4
    and @calls.any(
      (call, _) => call.need is :standard and @meets(car, call) and @has_room(car, call)
    )
}

// Expects a `board` to have answered every call that it could, whatever its destination.
fn Referee.mind_calls_left(self, car: SeenCar) {
  expect car.audience == :wheelchairs_only or not @leaves_others_out(car)

  // A crowd only goes ahead of a wheelchair if another was there a long wait before.
  for call, _ in @calls {
    if call.need is :standard or not @meets(car, call) or not @has_room(car, call) { continue }
    expect @wheelchair_answers.any(each => {
      (each.call.floor, each.call.direction) == (call.floor, call.direction)
        and each.at <= @now - @settings.long_wait
    })
  }
}

// Expects a car to be kept just when it answers a wheelchair call, and to let nobody else in then.
fn Referee.mind_wheelchairs(edit self, instruction: Instruction, notices: [Notice]) {
  edit car = @cars[instruction.car]
  :board(boarding) = instruction.action else {
    expect car.kept_until is none and @now >= car.open_until
    return
  }

  answers_wheelchair =
    notices.any(each => each.call.need is :wheelchair and each.status == :answered(instruction.car))

  // Someone may have gone in and backed out twice, which only the exact loads would tell.
  may_give_up = car.times_kept >= 2 and car.has_lost_load_since_kept
  if answers_wheelchair and may_give_up and boarding.audience is :everyone { car.is_spent = true }
  expect (boarding.audience is :wheelchairs_only) == (answers_wheelchair and not car.is_spent)

  if boarding.audience is :everyone {
    expect car.kept_until is none
    if car.audience == :wheelchairs_only {
      car.open_until = max(car.open_until, @now + @settings.dwell)
    }
  } else if car.kept_until is none {
    car.times_kept += 1
    car.keep_until(@now + @settings.wheelchair_dwell)
  }
}

fn SeenCar.keep_until(edit self, end: Moment) {
  (@kept_until, @open_until) = (end, max(@open_until, end))
}

fn Referee.could_serve(self, car: SeenCar, call: Call) -> Bool {
  if not @is_working(car) or (call.need is :wheelchair and car.wheelchair_space == 0) {
    return false
  }

  @suits(car, call) and (@has_room(car, call) or not car.stops.is_empty() or not car.doors_are_shut)
}

fn Referee.is_working(self, car: SeenCar) -> Bool {
  car.is_in_service and @now - car.got_somewhere_at < @settings.stall_time
}

pub fn Referee.has_room(self, car: SeenCar, call: Call) -> Bool {
  if car.load * 100 >= car.capacity * @settings.full_percent { return false }
  if call.need is :standard { return true }
  if car.wheelchair_space == 0 { return false }
  if @settings.send_empty_car {
    car.load <= car.empty_load
  } else {
    car.load + car.wheelchair_space <= car.capacity
  }
}

fn SeenCar.obey(edit self, action: Action) {
  expect @task is none
  expect action is :move(_) or @served.has(@floor)
  if action is not :board(_) { @task = action }
  @audience = if action is :board(boarding) { boarding.audience } else { none }

  match action {
    :move(direction) => {
      expect @doors_are_shut and not @stops.has(@floor)
      expect @served_toward(direction, @floor) > 0
      expect not @is_at_rest or @load <= @capacity
      expect @is_at_rest or @direction == direction
      @turn(direction)
      @is_at_rest = false
    }
    :stop => expect not @is_at_rest
    :open => {
      expect @is_at_rest
      @doors_are_shut = false
      @loads_at_stop.push(@load)
      @stops.swap_remove(@floor)
    }
    :board(boarding) => {
      expect not @doors_are_shut and @is_in_service
      expect @served_toward(boarding.direction, @floor) > 0
      @turn(boarding.direction)
    }
    :close => expect not @doors_are_shut
  }
}

fn SeenCar.turn(edit self, direction: Direction) {
  if @direction == :up and direction == :down { expect @stops.all(stop => stop <= @floor) }
  if @direction == :down and direction == :up { expect @stops.all(stop => stop >= @floor) }
  @direction = direction
}

fn Referee.read(edit self, notice: Notice, instructions: [Instruction]) {
  call = notice.call
  expect @calls.has(call) and @calls[call] != notice.status
  @calls[call] = notice.status

  if notice.status is :answered(car) {
    expect @meets(@cars[car], call) and @has_room(@cars[car], call)
    expect instructions.any(each => each.car == car and each.action is :board(_))
    expect @cars[car].lets_in(call.need)
    @calls.swap_remove(call)
    if call.need is :wheelchair {
      @wheelchair_answers.push(Answer { call, at: @now, load: @cars[car].load })
    }
  }
}
