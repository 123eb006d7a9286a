// Which car gets a call, and the order in which a car takes its calls.

import /dispatcher { Instruction, answers, bank_at, for_everyone, no_reply, top }
import /src/call { Call, Need }
import ../fixtures { down, up, wheelchair }

// ---- Which car ----

test "a call is assigned once, and answered when its car has opened" {
  var bank = bank_at([0, 5])
  reply = bank.press(up(4))
  expect reply.about(up(4)) == :assigned(1) and reply.to(1) == :move(:down)
  expect bank.press(up(4)) == no_reply
  expect bank.tell(1, :arrived(4)).to(1) == :stop
  expect bank.stop_and_open(1) == answers(for_everyone(:up), [up(4)], car: 1)
}

test "a call goes to the car that will get there first, which may not be the nearest" {
  var bank = bank_at([0, 3])
  _ = bank.tell(1, :pressed(top))
  expect bank.press(down(2)).about(down(2)) == :assigned(0)
}

test "a call moves when its car has become much the slower, and not for a small gain" {
  var bank = bank_at([2, 1])
  expect bank.press(down(6)).about(down(6)) == :assigned(0)
  _ = [bank.tell(1, :pressed(6)), bank.tell(1, :arrived(2)), bank.tell(1, :arrived(3))]
  expect bank.wait(1s).notices == []

  _ = bank.tell(0, :pressed(4))
  expect bank.wait(1s).about(down(6)) == :assigned(1)
}

test "a due call that has lost three owners keeps to the first car that can serve it" {
  var bank = bank_at([0, 0, 6, 6])
  (call, losses) = (wheelchair(down(top)), each(2, 3))

  // Car 0 has a trolley in it, and so will never be empty, though its doors are opening.
  _ = [bank.tell(0, :weighed(1)), bank.tell(0, :pressed(0)), bank.press(call)]
  for _ in 0..losses {
    owner = bank.waiting(call).owner else panic("three cars could serve the call")
    _ = [bank.tell(owner, :out_of_service), bank.tell(owner, :in_service)]
  }

  expect bank.waiting(call).owner == if losses == 3 { 1 } else { 2 }
  _ = bank.tell(1, :out_of_service)
  expect bank.tell(1, :in_service).about(call) == if losses == 3 { :assigned(1) } else { none }
}

// ---- Direction ----

test "each car follows its own passengers" {
  var bank = bank_at([0, 5])
  expect bank.tell(1, :pressed(4)).instructions == [Instruction { car: 1, action: :move(:down) }]
  expect bank.tell(0, :pressed(0)).to(0) == :open and bank.tell(0, :opened).to(0) is none
  expect bank.wait(4s).instructions == [Instruction { car: 0, action: :close }]
}

test "a car stops for calls that go its way, and comes back for the others" {
  var bank = bank_at([0])
  _ = [bank.tell(0, :pressed(3)), bank.press(down(1)), bank.press(up(2))]
  expect bank.tell(0, :arrived(1)).to(0) == :move(:up)
  expect bank.tell(0, :arrived(2)).to(0) == :stop
    and bank.stop_and_open(0).to(0) == for_everyone(:up)
  expect bank.close(0).to(0) == :move(:up)
  expect bank.tell(0, :arrived(3)).to(0) == :stop and bank.stop_and_open(0).to(0) is none
  expect bank.close(0).to(0) == :move(:down)
}

test "a car boards one direction at a time" {
  var bank = bank_at([3])
  _ = [bank.press(up(3)), bank.press(down(3))]
  expect bank.tell(0, :opened).to(0) == for_everyone(:up) and bank.wait(1s) == no_reply
  expect bank.close(0).to(0) == :open and bank.tell(0, :opened).to(0) == for_everyone(:down)
}

// ---- Pressing again ----

test "pressing again and again doesn't keep a car from its other work" {
  var bank = bank_at([3])
  _ = [bank.press(up(3)), bank.tell(0, :opened), bank.press(up(each(0, 5))), bank.wait(3s)]
  expect bank.press(up(3)).about(up(3)) == :answered(0)
  expect bank.wait(1s).to(0) == :close
  expect bank.press(up(3)).about(up(3)) == :assigned(0)
  expect bank.tell(0, :closed).to(0) is some(:move(_))
}

test "no pressing in the hall holds a car that nobody gets into" (presses: List<(u8, Bool, Need)>) {
  var bank = bank_at([3])
  _ = [bank.press(up(3)), bank.tell(0, :opened)]
  for (gap, is_up, need) in presses {
    for _ in 0..gap % 12 {
      if bank.wait(1s).to(0) == :close { return }
      expect bank.now() - Moment.epoch()
        < bank.settings().dwell * 2 + bank.settings().wheelchair_dwell
    }

    _ = bank.press(Call { floor: 3, direction: if is_up { :up } else { :down }, need })
  }
}

test "pressing again doesn't keep a car from those at its floor who are going the other way" {
  var bank = bank_at([3])
  _ = [bank.press(up(3)), bank.press(down(3))]
  for call in [up(3), down(3), up(3)] {
    expect bank.tell(0, :opened).about(call) == :answered(0)
    expect bank.wait(4s).to(0) == :close and bank.press(call).about(call) == :assigned(0)
    expect bank.tell(0, :closed).to(0) == :open
  }
}

test "pressing again doesn't make a car turn back without those who are going that way" {
  var bank = bank_at([3])
  _ = [bank.press(up(3)), bank.press(down(3)), bank.press(up(0)), bank.tell(0, :opened)]
  expect bank.wait(4s).to(0) == :close and bank.press(up(3)).about(up(3)) == :assigned(0)
  expect bank.tell(0, :closed).to(0) == :open
  expect bank.tell(0, :opened).about(down(3)) == :answered(0)
}

// ---- Cars that are out of service ----

test "a call outlives the cars that go out of service" {
  var bank = bank_at([0, 5])
  expect bank.press(up(3)).about(up(3)) == :assigned(1)
  expect bank.tell(1, :out_of_service).about(up(3)) == :assigned(0)
  expect bank.tell(0, :out_of_service).about(up(3)) == :unservable
  expect bank.press(up(2)).about(up(2)) == :unservable
  expect bank.tell(1, :arrived(4)).to(1) == :stop

  reply = bank.tell(1, :in_service)
  expect reply.about(up(3)) == :assigned(1) and reply.about(up(2)) == :assigned(1)
}

test "a car that's out of service lets its passengers out, and nobody in" {
  var bank = bank_at([0])
  _ = [bank.tell(0, :pressed(1)), bank.press(up(1)), bank.tell(0, :out_of_service)]
  expect bank.tell(0, :arrived(1)).to(0) == :stop and bank.stop_and_open(0) == no_reply
}
