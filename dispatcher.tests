// Helpers for the tests in tests/bank/, which has a file for each subject.

import ./src/boarding { Boarding }
import ./src/call { Status }
import ./src/direction { Direction }
import ./tests/fixtures { at, down, lift, lift_at, trip, wheelchair }

// A bank that a test drives by hand, and can look inside. A test can't share methods that it adds
// to Bank or Reply themselves.
pub type TestBank { bank: Bank }

pub data SeenReply { instructions: List<Instruction> = [], notices: List<Notice> = [] }

pub fn bank_of(cars: [CarSpec], settings: Settings = Settings {}, floors: Int = 6) -> TestBank {
  TestBank { bank: Bank.new(floors, cars, settings) }
}

pub const top = 7

// Returns a bank whose loads are counted in people. It has floors 0 to `top`, and a car for ten at
// each of these.
pub fn bank_at(floors: [Int], settings: Settings = Settings {}) -> TestBank {
  cars = floors.map(floor => CarSpec { capacity: 10, start_floor: floor, wheelchair_space: 4 })
  bank_of(cars, settings, top + 1)
}

// ---- Reports ----

pub fn TestBank.report(edit self, now: Moment, event: Event) -> SeenReply {
  Reply { instructions, notices } = @bank.report(now, event)
  SeenReply { instructions, notices }
}

pub fn TestBank.tell(edit self, car: Int, event: CarEvent) -> SeenReply {
  @report(@now(), :car(CarReport { car, event }))
}

pub fn TestBank.press(edit self, call: Call) -> SeenReply { @report(@now(), :call(call)) }

pub fn TestBank.wait(edit self, time: Duration) -> SeenReply { @report(@now() + time, :tick) }

// Ticks each second until the given one. Only the last tick may get a reply, which is returned.
pub fn TestBank.tick_until(edit self, seconds: Int) -> SeenReply {
  while @now() + 1s < at(seconds) { expect @wait(1s) == no_reply }
  @wait(1s)
}

// ---- Inside the bank ----

pub fn TestBank.now(self) -> Moment { @bank.now }

pub fn TestBank.settings(self) -> Settings { @bank.settings }

pub fn TestBank.car(self, index: Int) -> read Car { @bank.cars[index] }

pub fn TestBank.waiting_calls(self) -> List<Call> { @bank.calls.keys() }

pub fn TestBank.waiting(self, call: Call) -> edit Waiting { @bank.calls[call] }

// ---- Replies ----

pub fn SeenReply.to(self, car: Int) -> Action? {
  @instructions.first_where(each => each.car == car)?.action
}

pub fn SeenReply.about(self, call: Call) -> Status? {
  @notices.first_where(each => each.call == call)?.status
}

pub const no_reply = SeenReply {}

// Returns a reply that has just this instruction.
pub fn tells(car: Int, action: Action) -> SeenReply {
  SeenReply { instructions: [Instruction { car, action }] }
}

// Returns a reply that has just this notice.
pub fn notice_of(call: Call, status: Status) -> SeenReply {
  SeenReply { notices: [Notice { call, status }] }
}

// Returns a reply that tells a car to board, and answers just these calls.
pub fn answers(action: Action, calls: [Call], car: Int = 0) -> SeenReply {
  notices = calls.map(call => Notice { call, status: :answered(car) })
  SeenReply { ..tells(car, action), notices }
}

pub fn for_everyone(direction: Direction) -> Action {
  :board(Boarding { direction, audience: :everyone })
}

pub fn for_wheelchairs(direction: Direction) -> Action {
  :board(Boarding { direction, audience: :wheelchairs_only })
}

// ---- Steps that several subjects use ----

// Has a car that was told to stop do that and open its doors, and returns the last reply.
pub fn TestBank.stop_and_open(edit self, car: Int) -> SeenReply {
  expect @tell(car, :stopped).to(car) == :open
  @tell(car, :opened)
}

// Lets an open car's time run out and its doors close, and returns the last reply.
pub fn TestBank.close(edit self, car: Int) -> SeenReply {
  expect @wait(@settings().dwell).to(car) == :close
  @tell(car, :closed)
}

// Has the car, which is standing at the call's floor, take on a load there and shut its doors.
pub fn TestBank.carry_off(edit self, car: Int, call: Call, load: Int, to: Int) -> SeenReply {
  expect @press(call).to(car) == :open and @tell(car, :opened).about(call) == :answered(car)
  _ = [@tell(car, :weighed(load)), @tell(car, :pressed(to))]
  @close(car)
}

// Returns a bank at 2 s, whose car has just opened for both down buttons at floor 5.
pub fn kept_bank(car: CarSpec = lift_at(5), settings: Settings = Settings {}) -> TestBank {
  var bank = bank_of([car], settings)
  _ = [bank.press(down(5)), bank.press(wheelchair(down(5))), bank.tick_until(2)]
  expect bank.tell(0, :opened) == answers(for_wheelchairs(:down), [wheelchair(down(5))])
  bank
}

// Has a car that's standing at floor 4 answer a call there, go from one load to another, and shut
// its doors. It's then taken out of service.
pub fn TestBank.call_at_4(edit self, car: Int, call: Call, load: Int, new_load: Int) {
  _ = [@tell(car, :weighed(load)), @tell(car, :in_service), @press(call)]
  expect @tell(car, :opened).about(call) == :answered(car)
  _ = [@tell(car, :weighed(new_load)), @tell(car, :pressed(0)), @wait(12s), @tell(car, :closed)]
  _ = @tell(car, :out_of_service)
}

// Returns a bank whose cars stand at floor 4, out of service, where people have lately called for
// floors 0 and 2. Car 0 took them.
pub fn bank_at_4(cars: [CarSpec]) -> TestBank {
  var bank = bank_of(([lift] + cars).map(car => CarSpec { ..car, start_floor: 4 }))
  for car in 0..=cars.size { _ = bank.tell(car, :out_of_service) }
  _ = bank.press(trip(4, 2))
  bank.call_at_4(0, trip(4, 0), 0, 75)
  bank
}

// Returns a bank at 3 s, whose car has brought this load to floor 1, and has been told to open.
pub fn bank_opening_at_1(car: CarSpec, load: Int, settings: Settings = Settings {}) -> TestBank {
  var bank = bank_of([car], settings)
  _ = [bank.tell(0, :weighed(load)), bank.tell(0, :pressed(1)), bank.tick_until(2)]
  expect bank.tell(0, :arrived(1)).to(0) == :stop and bank.tick_until(3) == no_reply
  expect bank.tell(0, :stopped).to(0) == :open
  bank
}

// Reports someone going through car 0's doorway, and returns the reply to the load after that.
pub fn TestBank.pass_through(edit self, load: Int) -> SeenReply {
  expect @tell(0, :blocked) == no_reply
  @tell(0, :weighed(load))
}

// Reports one of these loads every 2 s from the given time, and expects no reply meanwhile.
pub fn TestBank.pass_quietly(edit self, first_second: Int, loads: [Int]) {
  for step, load in loads {
    expect @tick_until(first_second + 2 * step) == no_reply and @pass_through(load) == no_reply
  }
}

// Returns the load after each step from one number of people to another.
pub fn loads_from(first: Int, last: Int) -> List<Int> {
  List.filled_by((last - first).abs() + 1, step => 75 * (first + step * (last - first).sign()))
}

pub type Loads = List<u16> where 1 <= it.size <= 8
