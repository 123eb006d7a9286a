// When a car counts as stalled, and which loads put that off.

import /dispatcher {
  Loads, TestBank, answers, bank_at, bank_of, bank_opening_at_1, for_everyone, for_wheelchairs,
  loads_from, no_reply, notice_of, tells,
}
import /src/call { Notice }
import /src/settings { CarSpec }
import ../fixtures { at, big_lift, down, lift, lift_at, up, wheelchair }
import ../sim/timeline { Timeline }

// Returns a bank at 3 s, whose big car has just taken one person at floor 0, and is wanted at 4.
fn filling_bank() -> TestBank {
  var bank = bank_of([big_lift])
  expect bank.press(up(0)).to(0) == :open and bank.tick_until(2) == no_reply
  expect bank.tell(0, :opened) == answers(for_everyone(:up), [up(0)])
  expect bank.press(down(4)) == notice_of(down(4), :assigned(0))
  bank.pass_quietly(3, [75])
  expect bank.tell(0, :pressed(5)) == no_reply
  bank
}

// Returns a bank at 71 s, whose big car has been letting 45 people out at floor 1, and has 12 left.
fn emptying_bank() -> TestBank {
  var bank = bank_opening_at_1(big_lift, 3375)
  expect bank.tick_until(5) == no_reply and bank.tell(0, :opened) == no_reply
  bank.pass_quietly(6, loads_from(44, 12))
  expect bank.tick_until(71) == no_reply
  bank
}

// Returns a bank at 2 s with 12 floors. Car 0 has taken on 750 kg at floor 0, and has the call from
// floor 1. If its riders are going there, it keeps that even when full. Car 1 is idle at the top.
fn bank_with_spare_car(stop: Int) -> TestBank {
  var bank = bank_of([lift, lift_at(11)], floors: 12)
  _ = [bank.press(up(0)), bank.tick_until(2), bank.tell(0, :opened)]
  _ = [bank.tell(0, :weighed(750)), bank.tell(0, :pressed(stop))]
  expect bank.press(up(1)) == notice_of(up(1), :assigned(0))
  bank
}

// Has car 0 report these loads in a cycle, one each second, and never finish closing. Returns when
// the call from floor 1 goes to car 1, if it does within ten minutes.
fn TestBank.jam_with(edit self, loads: [Int]) -> Moment? {
  for second in 0..600 {
    notices = @wait(1s).notices + @tell(0, :weighed(loads[second % loads.size])).notices
    if notices.is_empty() { continue }
    expect notices == [Notice { call: up(1), status: :assigned(1) }]
    return @now()
  }

  none
}

type Steps = List<(u8, u8)> where it.size <= 20

// ---- Cars that get nowhere ----

test "a car that never arrives loses its calls" {
  var bank = bank_at([3, 0])
  expect bank.press(up(4)).about(up(4)) == :assigned(0)
  expect bank.wait(59s) == no_reply and bank.wait(1s).about(up(4)) == :assigned(1)
}

test "a change of load doesn't keep a car that never arrives from stalling" {
  var bank = bank_of([big_lift])
  expect bank.press(down(4)).to(0) == :move(:up)
  for (second, load) in [(30, 75), (50, 150)] {
    expect bank.tick_until(second) == no_reply and bank.tell(0, :weighed(load)) == no_reply
  }

  expect bank.tick_until(60) == notice_of(down(4), :unservable)
}

test "a car whose doors are held loses its calls, until they shut" {
  var bank = bank_at([0])
  _ = [bank.tell(0, :pressed(0)), bank.tell(0, :opened), bank.press(up(3))]
  is_by_button = each(false, true)
  for _ in 0..11 {
    expect bank.wait(5s) == tells(0, :close)
    if is_by_button { _ = bank.tell(0, :pressed(0)) }
    expect bank.tell(0, if is_by_button { :closed } else { :blocked }).to(0) == :open
    _ = bank.tell(0, :opened)
  }

  expect bank.wait(5s).about(up(3)) == :unservable
  reply = bank.tell(0, :closed)
  expect reply.about(up(3)) == :assigned(0) and reply.to(0) == :move(:up)
}

test "a car that has stood idle for hours isn't stalled" {
  var bank = bank_at([0])
  expect bank.report(at(9000), :call(up(0))).about(up(0)) == :assigned(0)
  expect bank.tell(0, :opened).to(0) == for_everyone(:up)
}

// ---- Crowds that keep moving ----

test "a car keeps its calls while a crowd is getting in" {
  var bank = filling_bank()
  bank.pass_quietly(5, loads_from(2, 45))
  expect bank.tick_until(95) == tells(0, :close)
}

test "a car boards those in front of it, though a crowd has been getting out for over a minute" {
  var bank = emptying_bank()
  expect bank.press(up(1)) == answers(for_everyone(:up), [up(1)])
}

test "a wheelchair gets a car that a crowd is leaving, once the last of them is out" {
  var bank = emptying_bank()
  call = wheelchair(up(1))
  expect bank.press(call) == notice_of(call, :assigned(0))
  bank.pass_quietly(72, loads_from(11, 1))
  expect bank.tick_until(94) == no_reply
  expect bank.pass_through(0) == answers(for_wheelchairs(:up), [call])
}

// Each step is the seconds until the next person goes through the doors, and their weight.
test "a car that steadily empties and then fills never stalls" (out: Steps, into: Steps) {
  var load = out.sum(((_, weight)) => 1 + Int(weight))
  var bank = bank_opening_at_1(CarSpec { ..big_lift, capacity: 10_000 }, load)
  expect bank.press(down(4)) == notice_of(down(4), :assigned(0))
  for step, (gap, weight) in out + into {
    load += (1 + Int(weight)) * if step < out.size { -1 } else { 1 }
    expect bank.wait(1s * (Int(gap) % 60)) == no_reply and bank.pass_through(load) == no_reply
  }
}

test "a new load puts off a stall while the doors are opening or closing" {
  var bank = bank_of([big_lift])
  _ = [bank.tell(0, :pressed(0)), bank.press(down(4))]
  if each(false, true) {
    expect bank.tell(0, :opened) == no_reply and bank.wait(4s).to(0) == :close
  }

  expect bank.tick_until(30) == no_reply and bank.tell(0, :weighed(75)) == no_reply
  expect bank.tick_until(90) == notice_of(down(4), :unservable)
}

test "a load that one stop has had puts off a stall again at the next" {
  var bank = bank_with_spare_car(1)
  _ = [bank.close(0), bank.tell(0, :arrived(1)), bank.stop_and_open(0), bank.press(down(3))]
  _ = [bank.wait(30s), bank.tell(0, :weighed(675))]
  _ = bank.wait(59s)
  expect bank.car(0).is_working()
  _ = bank.wait(1s)
  expect bank.car(0).progress.is_stalled
}

test "a car that's out of service takes no calls, however many get in" {
  var bank = filling_bank()
  bank.pass_quietly(5, loads_from(2, 4))
  expect bank.tick_until(10) == no_reply
  expect bank.tell(0, :out_of_service) == notice_of(down(4), :unservable)
  bank.pass_quietly(11, loads_from(5, 45))
}

test "a car stalls a minute after the last person got in, and works again with the next" {
  var bank = filling_bank()
  bank.pass_quietly(5, loads_from(2, 10) + List.filled(29, 750))
  expect bank.tick_until(81) == notice_of(down(4), :unservable)
  expect bank.pass_through(750) == no_reply
  bank.pass_quietly(83, List.filled(9, 750))
  expect bank.tick_until(101) == no_reply
  expect bank.pass_through(675) == no_reply and bank.pass_through(750) == no_reply
  expect bank.pass_through(825) == notice_of(down(4), :assigned(0))
}

test "a stalled car boards those in front of it as soon as somebody gets out" {
  var bank = bank_of([big_lift])
  _ = [bank.tell(0, :weighed(150)), bank.tell(0, :pressed(0)), bank.tell(0, :opened)]
  bank.pass_quietly(2, List.filled(30, 150))
  expect bank.press(up(0)) == notice_of(up(0), :unservable)
  expect bank.pass_through(75) == answers(for_everyone(:up), [up(0)])
}

// ---- Jammed doors ----

test "a load that flickers, steps in and out or overloads by turns doesn't hide jammed doors" {
  (stop, load) = each((5, 751), (5, 825), (1, 1700))
  var bank = bank_with_spare_car(stop)
  expect bank.jam_with([load, 750]) == at(63)
}

test "no loads that only go round hold a jammed car's calls" (loads: Loads) {
  var bank = bank_with_spare_car(1)
  latest = bank.now() + 2s * loads.size + bank.settings().stall_time
  expect bank.jam_with(loads.map(load => Int(load))) is some(moved_at) and moved_at <= latest
}

test "loads that a stop has had don't put off a stall once its doors have had to reopen" {
  var bank = bank_with_spare_car(1)
  expect bank.tick_until(6).to(0) == :close
  _ = bank.tell(0, :weighed(1700))
  expect bank.tell(0, each(:blocked, :closed)).to(0) == :open and bank.tell(0, :opened) == no_reply
  expect bank.jam_with([750, 1700]) == at(66)
}

test "a car that empties and fills only stalls once someone is just stepping out and in" {
  var bank = bank_opening_at_1(big_lift, 3375)
  expect bank.tick_until(5) == no_reply and bank.tell(0, :opened) == no_reply
  expect bank.press(up(1)) == answers(for_everyone(:up), [up(1)])
  expect bank.press(down(4)) == notice_of(down(4), :assigned(0))
  bank.pass_quietly(6, loads_from(44, 0) + [75])
  expect bank.tell(0, :pressed(5)) == no_reply
  bank.pass_quietly(98, loads_from(2, 45))
  bank.pass_quietly(186, List.filled_by(29, step => if step % 2 == 0 { 3300 } else { 3375 }))
  expect bank.tick_until(244) == notice_of(down(4), :unservable)
}

// ---- What loads can't show ----

test "a car that fills and then empties at one stop stalls, until its doors have shut" {
  var day = Timeline([big_lift])
  day.press(0, up(0))
  day.press(2, down(4))
  for step in 1..=90 {
    day.tell(1 + 2 * step, 0, :blocked)
    day.tell(1 + 2 * step, 0, :weighed(75 * min(step, 90 - step)))
  }

  expect day.first_second(seen => seen.calls.get(down(4)) == :unservable) == 151
  expect day.first_second(seen => seen.calls.get(down(4)) == :assigned(0)) == 187
  expect day.referee.cars[0].doors_are_shut
}

test "a drifting scale hides jammed doors until it stops drifting" {
  var day = Timeline([lift, lift_at(11)], floors: 12)
  day.jam(0)
  day.press(0, up(0))
  day.tell(2, 0, :weighed(750))
  day.tell(2, 0, :pressed(5))
  day.press(2, up(1))
  for second in 3..=302 { day.tell(second, 0, :weighed(748 + second)) }

  expect day.first_second(seen => seen.calls.get(up(1)) == :assigned(1)) == 362
}
