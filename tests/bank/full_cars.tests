// Cars that have no room, and the calls that they pass.

import /dispatcher { bank_at, bank_of, no_reply, notice_of, tells }
import /src/call { Notice }
import /src/settings { CarSpec }
import ../fixtures { at, down, express, lift, lift_at, trip, up, wheelchair }

// ---- Passing a call ----

test "a car that's nearly full still stops for a call" {
  var bank = bank_at([5])
  _ = [bank.tell(0, :pressed(0)), bank.press(down(4)), bank.tell(0, :weighed(7))]
  expect bank.tell(0, :arrived(4)).to(0) == :stop
}

test "a call that a full car passes goes to another car" {
  var bank = bank_at([5, 0])
  _ = bank.tell(0, :pressed(0))
  expect bank.press(down(4)).about(down(4)) == :assigned(0)
  _ = bank.tell(0, :weighed(8))

  reply = bank.tell(0, :arrived(4))
  expect reply.to(0) == :move(:down)
  expect reply.about(down(4)) == :assigned(1) and reply.to(1) == :move(:up)
}

test "a passed call goes to an idle car that last opened for nobody" {
  var bank = bank_at([5, 0])
  _ = [bank.press(up(0)), bank.tell(1, :opened), bank.close(1), bank.wait(1h)]
  _ = [bank.tell(0, :pressed(0)), bank.press(down(4)), bank.tell(0, :weighed(8))]
  expect bank.tell(0, :arrived(4)).about(down(4)) == :assigned(1)
}

test "a call that's keeping to a car isn't handed on when that car passes it full" {
  var bank = bank_at([5, 0])
  _ = [bank.tell(0, :pressed(0)), bank.press(down(4)), bank.tell(0, :weighed(8))]
  bank.waiting(down(4)).losses_left = 0
  expect bank.tell(0, :arrived(4)).notices == []
}

test "a full car only passes the calls that it suits" {
  var bank = bank_of([CarSpec { ..express, start_floor: 5 }, lift])
  calls = [trip(4, 0), wheelchair(trip(4, 0)), trip(4, 2), down(4), trip(3, 0)]
  _ = [bank.tell(0, :pressed(0)), bank.tell(0, :weighed(1600))]
  for call in calls { _ = bank.press(call) }
  _ = [bank.tell(0, :arrived(4)), bank.tell(0, :arrived(3))]
  expect calls.map(call => bank.waiting(call).due == bank.now())
    == [true, true, false, false, false]
}

test "a full car hands on each call that it passes, to a car that suits it" {
  var bank = bank_of([lift_at(5), express, CarSpec { ..lift, skips: [0, 1], start_floor: 2 }])
  _ = [bank.tell(0, :pressed(0)), bank.press(trip(4, 0)), bank.press(trip(4, 2))]
  _ = [bank.press(trip(4, 1)), bank.tell(0, :weighed(1600))]
  expect bank.tell(0, :arrived(4)).notices == [
    Notice { call: trip(4, 0), status: :assigned(1) },
    Notice { call: trip(4, 2), status: :assigned(2) },
  ]
}

// ---- Keeping room ----

test "a lone car comes back for the call that it passed, before it fills up again" {
  var bank = bank_at([2])
  _ = [
    bank.tell(0, :pressed(0)),
    bank.tell(0, :weighed(10)),
    bank.press(down(2)),
    bank.press(down(1)),
  ]
  expect bank.tell(0, :arrived(1)) == tells(0, :move(:down))
  _ = [bank.tell(0, :arrived(0)), bank.stop_and_open(0), bank.tell(0, :weighed(0)), bank.close(0)]
  expect bank.tell(0, :arrived(1)).to(0) == :stop
  expect bank.stop_and_open(0).about(down(1)) == :answered(0)
}

test "a car keeps room for a call that has waited for long_wait" {
  var bank = bank_at([5])
  _ = [bank.press(down(2)), bank.press(down(3))]
  _ = [bank.wait(each(89s, 90s)), bank.tell(0, :arrived(4))]
  is_due = bank.now() >= at(90)
  expect bank.tell(0, :arrived(3)).to(0) == if is_due { :move(:down) } else { :stop }
}

// ---- Owning a call while full ----

test "a car that arrives full takes people in once it has emptied" {
  var bank = bank_at([1])
  _ = [bank.tell(0, :pressed(0)), bank.tell(0, :weighed(10)), bank.press(up(0))]
  expect bank.tell(0, :arrived(0)).to(0) == :stop and bank.stop_and_open(0) == no_reply
  expect bank.tell(0, :weighed(7)).about(up(0)) == :answered(0)
}

test "a full car with nowhere to go can't own a call" {
  var bank = bank_at([0])
  _ = bank.tell(0, :weighed(9))
  expect bank.press(up(3)) == notice_of(up(3), :unservable)
  expect bank.tell(0, :pressed(1)).about(up(3)) == :assigned(0)
}

test "a car loses its calls when it shuts its doors on a full load with nowhere to go" {
  var bank = bank_at([0])
  _ = [bank.tell(0, :pressed(0)), bank.tell(0, :opened), bank.tell(0, :weighed(9))]
  expect bank.press(up(3)).about(up(3)) == :assigned(0)
  expect bank.close(0) == notice_of(up(3), :unservable)
}
