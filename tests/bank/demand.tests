// What the bank learns from loads, where idle cars park, and when they open for a crowd.

import /dispatcher { Instruction, bank_at, bank_of, for_everyone, no_reply, tells, top }
import /src/car { Action }
import /src/settings { CarSpec }
import ../fixtures { down, express, lift_at, low_car, trip, up }

// ---- Expecting a crowd ----

test "a car that's expected to fill up at one floor isn't given the call below it" {
  var bank = bank_at([top, 6, 0])
  load = each(1, 10)
  _ = [bank.carry_off(0, down(top), load, 0), bank.tell(0, :out_of_service)]
  _ = bank.tell(2, :pressed(0))  // Its open doors make car 2 a little slower than car 1.
  expect bank.press(down(top)).about(down(top)) == :assigned(1)
  expect bank.press(down(6)).about(down(6)) == :assigned(if load == 10 { 2 } else { 1 })
}

// ---- Parking ----

test "idle cars go to wait where a car left full, and not where one person got in" {
  var bank = bank_at([5, 0, 1])
  load = each(1, 10)
  _ = bank.carry_off(0, down(5), load, 4)
  moves = bank.wait(1s).instructions.map(each => (each.car, each.action))
  expect moves == if load == 10 { [(1, Action.move(:up)), (2, :move(:up))] } else { List() }
}

test "a parking car stops with its doors shut, and stays" {
  var bank = bank_at([5, 4])
  _ = bank.carry_off(0, down(5), 10, 0)
  expect bank.wait(1s).to(1) == :move(:up) and bank.tell(1, :arrived(5)).to(1) == :stop
  expect bank.tell(1, :stopped) == no_reply and bank.wait(1h) == no_reply
}

test "a parking car turns back for a call" {
  var bank = bank_at([5, 1])
  _ = bank.carry_off(0, down(5), 10, 0)
  expect bank.wait(1s).to(1) == :move(:up) and bank.press(down(1)).about(down(1)) == :assigned(1)
  expect bank.tell(1, :arrived(2)).to(1) == :stop and bank.tell(1, :stopped).to(1) == :move(:down)
}

test "idle cars are shared between two busy floors" {
  var bank = bank_at([2, 6, 4, 4])
  for car in [2, 3] { _ = bank.tell(car, :out_of_service) }
  _ = [bank.carry_off(1, down(6), 10, 0), bank.carry_off(0, down(2), 10, 0)]
  for car in [2, 3] { _ = bank.tell(car, :in_service) }

  reply = bank.wait(1s)
  expect reply.to(2) == :move(:down) and reply.to(3) == :move(:up)
}

test "an idle car only goes to park at a floor that it serves" {
  var bank = bank_of([lift_at(2), express, low_car])
  _ = bank.carry_off(0, down(2), 1600, 0)
  expect bank.wait(1s).instructions == [Instruction { car: 2, action: :move(:up) }]
}

// ---- Opening a second car ----

test "after a car has left full, a second opens beside the next, until one leaves with room" {
  var bank = bank_at([0, 0, 0, 0])
  _ = bank.carry_off(0, up(0), 10, top)
  expect bank.press(up(0)).instructions == [Instruction { car: 1, action: :open }]

  reply = bank.tell(1, :opened)
  expect reply.to(1) == for_everyone(:up) and reply.to(2) == :open and reply.to(3) is none
  expect bank.tell(2, :opened) == tells(2, for_everyone(:up))

  _ = [bank.close(1), bank.tell(2, :closed), bank.press(up(0))]
  expect bank.tell(1, :opened).instructions == [Instruction { car: 1, action: for_everyone(:up) }]
}

test "an idle car doesn't open beside another for a way in which it serves no floor" {
  (any_floor, low) = (lift_at(3), CarSpec { ..low_car, start_floor: 3 })
  var bank = bank_of([any_floor, any_floor, low])
  _ = [bank.carry_off(0, up(3), 1600, 5), bank.press(up(3))]
  expect bank.tell(1, :opened).instructions == [Instruction { car: 1, action: for_everyone(:up) }]
}

test "a second car only opens for a crowd that it could carry" {
  var bank = bank_of([express, express, low_car, express])
  _ = [bank.carry_off(0, trip(0, 5), 1600, 5), bank.press(trip(0, 5))]
  expect bank.tell(1, :opened).instructions
    == [Instruction { car: 1, action: for_everyone(:up) }, Instruction { car: 3, action: :open }]
}

test "a car that can't carry a crowd doesn't show that the crowd has gone" {
  var bank = bank_of([express, express, low_car, express])
  _ = [bank.carry_off(0, trip(0, 5), 1600, 5), bank.carry_off(2, trip(0, 2), 75, 2)]
  _ = bank.press(trip(0, 5))
  expect bank.tell(1, :opened).to(3) == :open
}
