// Which car comes for a wheelchair, and how it's kept until that's in.

import /dispatcher {
  CarReport, Loads, TestBank, answers, bank_at, bank_of, bank_opening_at_1, for_everyone,
  for_wheelchairs, kept_bank, loads_from, no_reply, notice_of,
}
import /src/call { Notice }
import /src/settings { CarSpec, Settings }
import ../fixtures { at, big_lift, down, express, lift, lift_at, low_car, trip, up, wheelchair }

// Returns a bank at 5 s, whose car has opened with 12 riders, and is kept for a wheelchair.
fn bank_kept_with_riders() -> TestBank {
  var bank = bank_opening_at_1(lift, 900, Settings { send_empty_car: false })
  _ = [bank.tick_until(4), bank.press(up(1)), bank.press(wheelchair(up(1))), bank.tick_until(5)]
  expect bank.tell(0, :opened) == answers(for_wheelchairs(:up), [wheelchair(up(1))])
  bank
}

// ---- Which car comes ----

test "a wheelchair gets an empty car, though one with a passenger is nearer" {
  var bank = bank_at([5, 0])
  _ = [bank.tell(0, :pressed(0)), bank.tell(0, :weighed(1))]
  expect bank.press(wheelchair(down(3))).about(wheelchair(down(3))) == :assigned(1)
}

test "without empty cars, a wheelchair gets one that has its space free" {
  var bank = bank_at([5], Settings { send_empty_car: false })
  load = each(6, 7)
  _ = [bank.tell(0, :pressed(0)), bank.tell(0, :weighed(load)), bank.press(wheelchair(down(4)))]
  expect bank.tell(0, :arrived(4)).to(0) == if load == 6 { :stop } else { :move(:down) }
}

test "a car counts as empty for a wheelchair up to its empty load" {
  var bank = bank_of([CarSpec { ..lift_at(5), empty_load: 80 }])
  call = wheelchair(down(4))
  _ = bank.tell(0, :weighed(81))
  expect bank.press(call).about(call) == :unservable

  reply = bank.tell(0, :weighed(80))
  expect reply.about(call) == :assigned(0) and reply.to(0) == :move(:down)
  expect bank.tell(0, :arrived(4)).to(0) == :stop
  expect bank.stop_and_open(0).about(call) == :answered(0)
}

test "a full car has no room for a wheelchair, whatever its empty load" {
  var bank = bank_of([CarSpec { ..lift_at(5), empty_load: 1150 }], Settings { full_percent: 50 })
  (call, load) = (wheelchair(down(4)), each(799, 800))
  _ = bank.tell(0, :weighed(load))
  expect bank.press(call).about(call) == if load == 799 { :assigned(0) } else { :unservable }
}

test "a car with an attendant takes others, though a wheelchair is waiting for an empty one" {
  var bank = bank_at([3])
  _ = bank.tell(0, :weighed(1))
  expect bank.press(wheelchair(down(5))).about(wheelchair(down(5))) == :unservable
  expect bank.press(down(3)).to(0) == :open
  expect bank.tell(0, :opened).about(down(3)) == :answered(0)
}

test "a wheelchair call is unservable while no car that can take one works" {
  narrow = CarSpec { capacity: 10, start_floor: 3 }
  wide = CarSpec { capacity: 10, start_floor: 0, wheelchair_space: 4 }
  var bank = bank_of([narrow, wide], floors: 4)
  expect bank.press(wheelchair(down(3))).about(wheelchair(down(3))) == :assigned(1)
  expect bank.tell(1, :out_of_service).about(wheelchair(down(3))) == :unservable
  expect bank.press(down(3)).to(0) == :open
  expect bank.tell(0, :opened).notices == [Notice { call: down(3), status: :answered(0) }]
}

test "a car on its way to a wheelchair picks up nobody else, and then waits longer" {
  var bank = bank_at([0])
  _ = [bank.press(up(1)), bank.press(wheelchair(down(2))), bank.press(down(2))]
  expect bank.tell(0, :arrived(1)).to(0) == :move(:up) and bank.tell(0, :arrived(2)).to(0) == :stop

  expect bank.stop_and_open(0) == answers(for_wheelchairs(:down), [wheelchair(down(2))])
  expect bank.tell(0, :weighed(4)) == answers(for_everyone(:down), [down(2)])
  expect bank.wait(11s).to(0) is none and bank.wait(1s).to(0) == :close
}

test "a wheelchair call only leaves an emptying car for an idle one if it has a move left" {
  var bank = bank_of([big_lift, big_lift])
  (call, moves_left) = (wheelchair(up(0)), each(0, 1))
  _ = [bank.tell(1, :out_of_service), bank.tell(0, :pressed(0)), bank.tell(0, :weighed(4500))]
  expect bank.press(call).about(call) == :assigned(0)
  bank.waiting(call).moves_left = moves_left
  _ = bank.tell(1, :in_service)
  expect bank.wait(1s).about(call) == if moves_left == 1 { :assigned(1) } else { none }
}

test "a wheelchair call stays with an idle car at the next floor while that's working its doors" {
  settings = Settings { floor_time: 10s, stop_time: 1s }
  var bank = bank_of([big_lift, CarSpec { ..big_lift, start_floor: 1 }], settings)
  call = wheelchair(up(0))
  _ = [bank.tell(0, :pressed(0)), bank.tell(0, :weighed(4500)), bank.tell(1, :pressed(1))]
  expect bank.press(call).about(call) == :assigned(1) and bank.tick_until(10) == no_reply
}

// ---- Keeping the car ----

test "a car is kept for a wheelchair until that's in, and then boards for everyone" {
  var bank = kept_bank()
  expect bank.tick_until(7) == no_reply
  expect bank.tell(0, :weighed(300)) == answers(for_everyone(:down), [down(5)])
  expect bank.tick_until(14).to(0) == :close
}

test "a crowd isn't let in ahead of a wheelchair while the car is still emptying" {
  var bank = bank_at([1])
  _ = [
    bank.tell(0, :pressed(0)),
    bank.tell(0, :weighed(3)),
    bank.press(up(0)),
    bank.press(wheelchair(up(0))),
  ]
  expect bank.tell(0, :arrived(0)).to(0) == :stop and bank.stop_and_open(0) == no_reply
  expect bank.tell(0, :weighed(1)) == no_reply
  expect bank.tell(0, :weighed(0)) == answers(for_wheelchairs(:up), [wheelchair(up(0))])
  expect bank.tell(0, :weighed(4)) == answers(for_everyone(:up), [up(0)])
}

test "a car that a wheelchair fills doesn't board for everyone" {
  var bank = kept_bank(CarSpec { ..lift_at(5), capacity: 500 })
  expect bank.tick_until(7) == no_reply and bank.tell(0, :weighed(450)) == no_reply
  expect bank.tick_until(14).to(0) == :close and bank.waiting_calls().has(down(5))
}

test "a car that's boarding for everyone is kept for a wheelchair too" {
  var bank = bank_of([lift_at(5)], Settings { send_empty_car: false })
  call = wheelchair(down(5))
  _ = [bank.press(down(5)), bank.tick_until(2)]
  expect bank.tell(0, :opened) == answers(for_everyone(:down), [down(5)])
  _ = [bank.tick_until(3), bank.tell(0, :weighed(600)), bank.tell(0, :pressed(0))]
  expect bank.press(call) == answers(for_wheelchairs(:down), [call])
  expect bank.tick_until(4) == no_reply
  expect bank.press(down(5)) == notice_of(down(5), :assigned(0))
  expect bank.tick_until(5) == no_reply and bank.tell(0, :weighed(525)) == no_reply
  expect bank.tick_until(7) == no_reply
  expect bank.tell(0, :weighed(each(526, 825))) == answers(for_everyone(:down), [down(5)])
}

test "a car is kept for a second wheelchair once the first is in" {
  var bank = kept_bank(settings: Settings { send_empty_car: false })
  call = wheelchair(down(5))
  _ = [bank.tick_until(7), bank.tell(0, :weighed(300))]
  expect bank.press(call) == answers(for_wheelchairs(:down), [call])
  expect bank.press(down(5)).about(down(5)) == :assigned(0)
  expect bank.tick_until(19) == answers(for_everyone(:down), [down(5)])
}

test "someone who presses after the wheelchair is in gets a whole dwell" {
  var bank = bank_of([lift_at(5)])
  _ = [bank.press(wheelchair(down(5))), bank.tell(0, :opened)]
  expect bank.tell(0, :weighed(300)) == no_reply and bank.tick_until(11) == no_reply
  expect bank.press(down(5)) == answers(for_everyone(:down), [down(5)])
  expect bank.tick_until(15).to(0) == :close
}

test "those who stood aside for a wheelchair get in, though another wheelchair wants the car" {
  var bank = kept_bank()
  expect bank.press(wheelchair(down(3))).about(wheelchair(down(3))) == :assigned(0)
  expect bank.tick_until(14) == answers(for_everyone(:down), [down(5)])
}

test "a car is only kept for a wheelchair call that it suits" {
  var bank = bank_of([low_car, CarSpec { ..express, wheelchair_space: 0 }])
  (far, near) = (wheelchair(trip(0, 5)), wheelchair(trip(0, 3)))
  expect bank.press(far).about(far) == :unservable and bank.press(trip(0, 2)).to(0) == :open
  expect bank.tell(0, :opened) == answers(for_everyone(:up), [trip(0, 2)])
  expect bank.press(near) == answers(for_wheelchairs(:up), [near])
  expect bank.waiting_calls() == [far]
}

test "a car is kept once for all the wheelchair calls, and then takes all the others" {
  var bank = bank_of([lift])
  others = [trip(0, 2), trip(0, 5)]
  for call in others.map(wheelchair) + others { _ = bank.press(call) }
  expect bank.tell(0, :opened) == answers(for_wheelchairs(:up), others.map(wheelchair))

  reply = bank.tell(0, :weighed(300))
  expect reply.to(0) == for_everyone(:up) and others.all(call => reply.about(call) == :answered(0))
}

// ---- How long it waits ----

test "a car is only kept until its time is up, however often the wheelchair button is pressed" {
  var bank = kept_bank()
  (call, presses_again) = (wheelchair(down(5)), each(false, true))
  for _ in 3..=13 {
    expect bank.wait(1s) == no_reply
    if presses_again {
      expect bank.press(call) == answers(for_wheelchairs(:down), [call])
    }
  }

  expect bank.wait(1s) == answers(for_everyone(:down), [down(5)])
  expect bank.tick_until(18).to(0) == :close
}

test "a car whose time for a wheelchair ran out isn't kept again at that stop" {
  var bank = kept_bank()
  (call, load) = (wheelchair(down(5)), each(0, 75))
  _ = [bank.tick_until(14), bank.tell(0, :weighed(load)), bank.tell(0, :weighed(0))]
  expect bank.press(call) == answers(for_everyone(:down), [call])
  expect bank.tick_until(18).to(0) == :close and bank.tell(0, :blocked).to(0) == :open
  _ = bank.press(call)
  expect bank.tell(0, :opened) == answers(for_everyone(:down), [call])
}

test "pressing the wheelchair button again only adds time if somebody has got in" {
  var bank = bank_at([3], Settings { send_empty_car: false })
  (call, load) = (wheelchair(down(3)), each(0, 4))
  _ = [bank.press(call), bank.tell(0, :opened), bank.tell(0, :weighed(load)), bank.wait(11s)]
  expect bank.press(call).about(call) == :answered(0)
  if load > 0 { expect bank.wait(11s).to(0) is none }
  expect bank.wait(1s).to(0) == :close
}

test "a wheelchair gets its time at each boarding, though the last one never got in" {
  var bank = bank_at([3])
  for _ in 0..2 {
    _ = [bank.press(wheelchair(down(3))), bank.tell(0, :opened)]
    expect bank.wait(11s).to(0) is none and bank.close(0).to(0) is none
  }
}

test "a wheelchair's time starts again with each rider who gets out" {
  var bank = bank_kept_with_riders()
  bank.pass_quietly(6, loads_from(11, 0))
  expect bank.tick_until(40) == answers(for_everyone(:up), [up(1)])
}

test "only a load that's lower than any before it at that stop adds to a wheelchair's time" {
  var bank = bank_opening_at_1(lift, 900, Settings { send_empty_car: false })
  call = wheelchair(up(1))
  _ = [bank.tick_until(5), bank.tell(0, :opened)]
  bank.pass_quietly(6, [750, 900])
  expect bank.press(call) == answers(for_wheelchairs(:up), [call])
  last = each(750, 749)
  bank.pass_quietly(10, [825, last, last])
  expect bank.tick_until(if last == 750 { 20 } else { 24 }).to(0) == :close
}

test "a rider who gets out once a wheelchair's time is up doesn't start it again" {
  var bank = bank_kept_with_riders()
  expect bank.report(at(17), :car(CarReport { car: 0, event: :weighed(825) }))
    == answers(for_everyone(:up), [up(1)])
}

// ---- Nobody holds the car ----

test "a wheelchair that backs out again gets a second try, and then the others get in" {
  var bank = kept_bank()
  call = wheelchair(down(5))
  _ = [bank.tick_until(5), bank.tell(0, :weighed(1700)), bank.tell(0, :weighed(0))]
  expect bank.press(call) == answers(for_wheelchairs(:down), [call])
  _ = [bank.tick_until(16), bank.tell(0, :weighed(1700)), bank.tell(0, :weighed(0))]
  expect bank.press(call) == answers(for_everyone(:down), [call])
  expect bank.tick_until(20).to(0) == :close
}

test "no wheelchair that goes in and out holds a car" (
  tries: List<(u8, u16)>,
  send_empty_car: Bool,
) {
  var bank = kept_bank(lift_at(5), Settings { send_empty_car })
  deadline = bank.now() + (bank.settings().wheelchair_dwell + bank.settings().dwell) * 2
  for (gap, weight) in tries {
    for _ in 0..gap % 12 {
      if bank.wait(1s).to(0) == :close { return }
      expect bank.now() < deadline
    }

    for load in [Int(weight), 0] {
      if bank.tell(0, :weighed(load)).to(0) == :close { return }
    }

    _ = [bank.press(wheelchair(down(5))), bank.press(down(5))]
  }
}

test "no loads that only go round keep a car for a wheelchair that keeps pressing" (loads: Loads) {
  var bank = bank_kept_with_riders()
  for step in 0..120 {
    _ = [bank.wait(1s), bank.tell(0, :weighed(Int(loads[step % loads.size]) % 1200))]
    _ = bank.press(wheelchair(up(1)))

    // That's time for the loads to go round a few times, and for both of the wheelchair's tries.
    if step >= 60 { expect not bank.car(0).is_kept() }
  }
}
