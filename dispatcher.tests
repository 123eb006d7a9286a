// Helpers for the tests in tests/bank/, which has a file for each subject.

import ./src/boarding { Boarding }
import ./src/call { Status }
import ./src/direction { Direction }
import ./tests/fixtures { at, big_lift, down, lift, lift_at, trip, up, wheelchair }

// A bank that a test drives by hand, and can look inside. A test can't share methods that it adds
// to Bank or Reply themselves.
pub type TestBank { bank: Bank }

pub data SeenReply { instructions: List<Instruction> = [], notices: List<Notice> = [] }

pub fn bank_of(cars: [CarSpec], settings: Settings = Settings {}, floors: Int = 6) -> TestBank {
  TestBank { bank: Bank.new(floors, cars, settings) }
}

pub const top = 7

// Returns a bank whose loads are counted in people. It has floors 0 to `top`, and a car for ten at
// each of these.
pub fn bank_at(floors: [Int], settings: Settings = Settings {}) -> TestBank {
  cars = floors.map(floor => CarSpec { capacity: 10, start_floor: floor, wheelchair_space: 4 })
  bank_of(cars, settings, top + 1)
}

// ---- Reports ----

pub fn TestBank.report(edit self, now: Moment, event: Event) -> SeenReply {
  Reply { instructions, notices } = @bank.report(now, event)
  SeenReply { instructions, notices }
}

pub fn TestBank.tell(edit self, car: Int, event: CarEvent) -> SeenReply {
  @report(@now(), :car(CarReport { car, event }))
}

pub fn TestBank.press(edit self, call: Call) -> SeenReply { @report(@now(), :call(call)) }

pub fn TestBank.wait(edit self, time: Duration) -> SeenReply { @report(@now() + time, :tick) }

// Ticks each second until the given one. Only the last tick may get a reply, which is returned.
pub fn TestBank.tick_until(edit self, seconds: Int) -> SeenReply {
  while @now() + 1s < at(seconds) { expect @wait(1s) == no_reply }
  @wait(1s)
}

// ---- Inside the bank ----

pub fn TestBank.now(self) -> Moment { @bank.now }

pub fn TestBank.settings(self) -> Settings { @bank.settings }

pub fn TestBank.car(self, index: Int) -> read Car { @bank.cars[index] }

pub fn TestBank.waiting_calls(self) -> List<Call> { @bank.calls.keys() }

pub fn TestBank.waiting(self, call: Call) -> edit Waiting { @bank.calls[call] }

// ---- Replies ----

pub fn SeenReply.to(self, car: Int) -> Action? {
  @instructions.first_where(each => each.car == car)?.action
}

pub fn SeenReply.about(self, call: Call) -> Status? {
  @notices.first_where(each => each.call == call)?.status
}

pub const no_reply = SeenReply {}

// Returns a reply that has just this instruction.
pub fn tells(car: Int, action: Action) -> SeenReply {
  SeenReply { instructions: [Instruction { car, action }] }
}

// Returns a reply that has just this notice.
pub fn notice_of(call: Call, status: Status) -> SeenReply {
  SeenReply { notices: [Notice { call, status }] }
}

// Returns a reply that tells a car to board, and answers just these calls.
pub fn answers(action: Action, calls: [Call], car: Int = 0) -> SeenReply {
  notices = calls.map(call => Notice { call, status: :answered(car) })
  SeenReply { ..tells(car, action), notices }
}

pub fn for_everyone(direction: Direction) -> Action {
  :board(Boarding { direction, audience: :everyone })
}

pub fn for_wheelchairs(direction: Direction) -> Action {
  :board(Boarding { direction, audience: :wheelchairs_only })
}

// ---- Steps that several subjects use ----

// Has a car that was told to stop do that and open its doors, and returns the last reply.
pub fn TestBank.stop_and_open(edit self, car: Int) -> SeenReply {
  expect @tell(car, :stopped).to(car) == :open
  @tell(car, :opened)
}

// Lets an open car's time run out and its doors close, and returns the last reply.
pub fn TestBank.close(edit self, car: Int) -> SeenReply {
  expect @wait(@settings().dwell).to(car) == :close
  @tell(car, :closed)
}

// Has the car, which is standing at the call's floor, take on a load there and shut its doors.
pub fn TestBank.carry_off(edit self, car: Int, call: Call, load: Int, to: Int) -> SeenReply {
  expect @press(call).to(car) == :open and @tell(car, :opened).about(call) == :answered(car)
  _ = [@tell(car, :weighed(load)), @tell(car, :pressed(to))]
  @close(car)
}

// Returns a bank at 2 s, whose car has just opened for both down buttons at floor 5.
pub fn kept_bank(car: CarSpec = lift_at(5), settings: Settings = Settings {}) -> TestBank {
  var bank = bank_of([car], settings)
  _ = [bank.press(down(5)), bank.press(wheelchair(down(5))), bank.tick_until(2)]
  expect bank.tell(0, :opened) == answers(for_wheelchairs(:down), [wheelchair(down(5))])
  bank
}

// Has a car that's standing at floor 4 answer a call there, go from one load to another, and shut
// its doors. It's then taken out of service.
pub fn TestBank.call_at_4(edit self, car: Int, call: Call, load: Int, new_load: Int) {
  _ = [@tell(car, :weighed(load)), @tell(car, :in_service), @press(call)]
  expect @tell(car, :opened).about(call) == :answered(car)
  _ = [@tell(car, :weighed(new_load)), @tell(car, :pressed(0)), @wait(12s), @tell(car, :closed)]
  _ = @tell(car, :out_of_service)
}

// Returns a bank whose cars stand at floor 4, out of service, where people have lately called for
// floors 0 and 2. Car 0 took them.
pub fn bank_at_4(cars: [CarSpec]) -> TestBank {
  var bank = bank_of(([lift] + cars).map(car => CarSpec { ..car, start_floor: 4 }))
  for car in 0..=cars.size { _ = bank.tell(car, :out_of_service) }
  _ = bank.press(trip(4, 2))
  bank.call_at_4(0, trip(4, 0), 0, 75)
  bank
}

// Returns a bank at 3 s, whose car has brought this load to floor 1, and has been told to open.
pub fn bank_opening_at_1(car: CarSpec, load: Int, settings: Settings = Settings {}) -> TestBank {
  var bank = bank_of([car], settings)
  _ = [bank.tell(0, :weighed(load)), bank.tell(0, :pressed(1)), bank.tick_until(2)]
  expect bank.tell(0, :arrived(1)).to(0) == :stop and bank.tick_until(3) == no_reply
  expect bank.tell(0, :stopped).to(0) == :open
  bank
}

// Reports someone going through car 0's doorway, and returns the reply to the load after that.
pub fn TestBank.pass_through(edit self, load: Int) -> SeenReply {
  expect @tell(0, :blocked) == no_reply
  @tell(0, :weighed(load))
}

// Reports one of these loads every 2 s from the given time, and expects no reply meanwhile.
pub fn TestBank.pass_quietly(edit self, first_second: Int, loads: [Int]) {
  for step, load in loads {
    expect @tick_until(first_second + 2 * step) == no_reply and @pass_through(load) == no_reply
  }
}

// Returns the load after each step from one number of people to another.
pub fn loads_from(first: Int, last: Int) -> List<Int> {
  List.filled_by((last - first).abs() + 1, step => 75 * (first + step * (last - first).sign()))
}

pub type Loads = List<u16> where 1 <= it.size <= 8

test "a car whose doors are held loses its calls, until they shut" {
  var bank = bank_at([0])
  _ = [bank.tell(0, :pressed(0)), bank.tell(0, :opened), bank.press(up(3))]
  is_by_button = each(false, true)
  for _ in 0..11 {
    expect bank.wait(5s) == tells(0, :close)
    if is_by_button { _ = bank.tell(0, :pressed(0)) }
    expect bank.tell(0, if is_by_button { :closed } else { :blocked }).to(0) == :open
    _ = bank.tell(0, :opened)
  }

  expect bank.wait(5s).about(up(3)) == :unservable
  reply = bank.tell(0, :closed)
  expect reply.about(up(3)) == :assigned(0) and reply.to(0) == :move(:up)
}

test "a car that never arrives loses its calls" {
  var bank = bank_at([3, 0])
  expect bank.press(up(4)).about(up(4)) == :assigned(0)
  expect bank.wait(59s) == no_reply and bank.wait(1s).about(up(4)) == :assigned(1)
}

test "a car that has stood idle for hours isn't stalled" {
  var bank = bank_at([0])
  expect bank.report(at(9000), :call(up(0))).about(up(0)) == :assigned(0)
  expect bank.tell(0, :opened).to(0) == for_everyone(:up)
}

// Returns a bank at 3 s, whose big car has just taken one person at floor 0, and is wanted at 4.
fn filling_bank() -> TestBank {
  var bank = bank_of([big_lift])
  expect bank.press(up(0)).to(0) == :open and bank.tick_until(2) == no_reply
  expect bank.tell(0, :opened) == answers(for_everyone(:up), [up(0)])
  expect bank.press(down(4)) == notice_of(down(4), :assigned(0))
  bank.pass_quietly(3, [75])
  expect bank.tell(0, :pressed(5)) == no_reply
  bank
}

test "a car keeps its calls while a crowd is getting in" {
  var bank = filling_bank()
  bank.pass_quietly(5, loads_from(2, 45))
  expect bank.tick_until(95) == tells(0, :close)
}

// Returns a bank at 71 s, whose big car has been letting 45 people out at floor 1, and has 12 left.
fn emptying_bank() -> TestBank {
  var bank = bank_opening_at_1(big_lift, 3375)
  expect bank.tick_until(5) == no_reply and bank.tell(0, :opened) == no_reply
  bank.pass_quietly(6, loads_from(44, 12))
  expect bank.tick_until(71) == no_reply
  bank
}

test "a car boards those in front of it, though a crowd has been getting out for over a minute" {
  var bank = emptying_bank()
  expect bank.press(up(1)) == answers(for_everyone(:up), [up(1)])
}

test "a wheelchair gets a car that a crowd is leaving, once the last of them is out" {
  var bank = emptying_bank()
  call = wheelchair(up(1))
  expect bank.press(call) == notice_of(call, :assigned(0))
  bank.pass_quietly(72, loads_from(11, 1))
  expect bank.tick_until(94) == no_reply
  expect bank.pass_through(0) == answers(for_wheelchairs(:up), [call])
}

test "a car stalls a minute after the last person got in, and works again with the next" {
  var bank = filling_bank()
  bank.pass_quietly(5, loads_from(2, 10) + List.filled(29, 750))
  expect bank.tick_until(81) == notice_of(down(4), :unservable)
  expect bank.pass_through(750) == no_reply
  bank.pass_quietly(83, List.filled(9, 750))
  expect bank.tick_until(101) == no_reply
  expect bank.pass_through(675) == no_reply and bank.pass_through(750) == no_reply
  expect bank.pass_through(825) == notice_of(down(4), :assigned(0))
}

test "a car that's out of service takes no calls, however many get in" {
  var bank = filling_bank()
  bank.pass_quietly(5, loads_from(2, 4))
  expect bank.tick_until(10) == no_reply
  expect bank.tell(0, :out_of_service) == notice_of(down(4), :unservable)
  bank.pass_quietly(11, loads_from(5, 45))
}

test "a change of load doesn't keep a car that never arrives from stalling" {
  var bank = bank_of([big_lift])
  expect bank.press(down(4)).to(0) == :move(:up)
  for (second, load) in [(30, 75), (50, 150)] {
    expect bank.tick_until(second) == no_reply and bank.tell(0, :weighed(load)) == no_reply
  }

  expect bank.tick_until(60) == notice_of(down(4), :unservable)
}

test "a change of load counts while the doors are opening or closing too" {
  var bank = bank_of([big_lift])
  _ = [bank.tell(0, :pressed(0)), bank.press(down(4))]
  if each(false, true) {
    expect bank.tell(0, :opened) == no_reply and bank.wait(4s).to(0) == :close
  }

  expect bank.tick_until(30) == no_reply and bank.tell(0, :weighed(75)) == no_reply
  expect bank.tick_until(90) == notice_of(down(4), :unservable)
}

test "a stalled car boards those in front of it as soon as somebody gets out" {
  var bank = bank_of([big_lift])
  _ = [bank.tell(0, :weighed(150)), bank.tell(0, :pressed(0)), bank.tell(0, :opened)]
  bank.pass_quietly(2, List.filled(30, 150))
  expect bank.press(up(0)) == notice_of(up(0), :unservable)
  expect bank.pass_through(75) == answers(for_everyone(:up), [up(0)])
}

// Returns a bank at 2 s with 12 floors. Car 0 has taken on 750 kg at floor 0, and has the call from
// floor 1. If its riders are going there, it keeps that even when full. Car 1 is idle at the top.
fn bank_with_spare_car(stop: Int) -> TestBank {
  var bank = bank_of([lift, lift_at(11)], floors: 12)
  _ = [bank.press(up(0)), bank.tick_until(2), bank.tell(0, :opened)]
  _ = [bank.tell(0, :weighed(750)), bank.tell(0, :pressed(stop))]
  expect bank.press(up(1)) == notice_of(up(1), :assigned(0))
  bank
}

// Has car 0 report these loads in a cycle, one each second, and never finish closing. Returns when
// the call from floor 1 goes to car 1, if it does within ten minutes.
fn TestBank.jam_with(edit self, loads: [Int]) -> Moment? {
  for second in 0..600 {
    notices = @wait(1s).notices + @tell(0, :weighed(loads[second % loads.size])).notices
    if notices.is_empty() { continue }
    expect notices == [Notice { call: up(1), status: :assigned(1) }]
    return @now()
  }

  none
}

test "a load that flickers, steps in and out or overloads by turns doesn't hide jammed doors" {
  (stop, load) = each((5, 751), (5, 825), (1, 1700))
  var bank = bank_with_spare_car(stop)
  expect bank.jam_with([load, 750]) == at(63)
}

test "a car that empties and fills only stalls once someone is just stepping out and in" {
  var bank = bank_opening_at_1(big_lift, 3375)
  expect bank.tick_until(5) == no_reply and bank.tell(0, :opened) == no_reply
  expect bank.press(up(1)) == answers(for_everyone(:up), [up(1)])
  expect bank.press(down(4)) == notice_of(down(4), :assigned(0))
  bank.pass_quietly(6, loads_from(44, 0) + [75])
  expect bank.tell(0, :pressed(5)) == no_reply
  bank.pass_quietly(98, loads_from(2, 45))
  bank.pass_quietly(186, List.filled_by(29, step => if step % 2 == 0 { 3300 } else { 3375 }))
  expect bank.tick_until(244) == notice_of(down(4), :unservable)
}

test "no loads that only go round hold a jammed car's calls" (loads: Loads) {
  var bank = bank_with_spare_car(1)
  latest = bank.now() + 2s * loads.size + bank.settings().stall_time
  expect bank.jam_with(loads.map(load => Int(load))) is some(moved_at) and moved_at <= latest
}

type Steps = List<(u8, u8)> where it.size <= 20

// Each step is the seconds until the next person goes through the doors, and their weight.
test "a car that steadily empties and then fills never stalls" (out: Steps, into: Steps) {
  var load = out.sum(((_, weight)) => 1 + Int(weight))
  var bank = bank_opening_at_1(CarSpec { ..big_lift, capacity: 10_000 }, load)
  expect bank.press(down(4)) == notice_of(down(4), :assigned(0))
  for step, (gap, weight) in out + into {
    load += (1 + Int(weight)) * if step < out.size { -1 } else { 1 }
    expect bank.wait(1s * (Int(gap) % 60)) == no_reply and bank.pass_through(load) == no_reply
  }
}

test "a stop's loads still count for nothing once its doors have had to reopen" {
  var bank = bank_with_spare_car(1)
  expect bank.tick_until(6).to(0) == :close
  _ = bank.tell(0, :weighed(1700))
  expect bank.tell(0, each(:blocked, :closed)).to(0) == :open and bank.tell(0, :opened) == no_reply
  expect bank.jam_with([750, 1700]) == at(66)
}

test "the loads of one stop count again at the next" {
  var bank = bank_with_spare_car(1)
  _ = [bank.close(0), bank.tell(0, :arrived(1)), bank.stop_and_open(0), bank.press(down(3))]
  _ = [bank.wait(30s), bank.tell(0, :weighed(675))]
  _ = bank.wait(59s)
  expect bank.car(0).is_working()
  _ = bank.wait(1s)
  expect bank.car(0).progress.is_stalled
}
