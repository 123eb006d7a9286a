// Cars that skip floors, and calls that name their destinations.

import /dispatcher { answers, bank_of, for_everyone, no_reply }
import /src/call { Notice }
import /src/settings { CarSpec }
import ../fixtures { down, express, lift, low_car, trip, up, wheelchair }

// ---- Travel ----

test "a bank of any height can have cars that skip its ends" {
  floors = Int.max_value()
  car = CarSpec { capacity: 10, start_floor: 1, skips: [0, floors - 1] }
  var bank = bank_of([car], floors: floors)
  expect bank.press(each(up(1), down(2))).notices[0].status == :unservable
  expect bank.tell(0, :pressed(floors - 2)).to(0) == :move(:up)
}

test "an express that loses its call stops at the next floor that it serves" {
  var bank = bank_of([express])
  call = each(up(4), trip(5, 0))
  expect bank.press(call).to(0) == :move(:up)
  expect bank.tell(0, :out_of_service).about(call) == :unservable
  for floor in 1..=3 { expect bank.tell(0, :arrived(floor)).to(0) == :move(:up) }
  expect bank.tell(0, :arrived(4)).to(0) == :stop
  expect bank.tell(0, :stopped) == no_reply and bank.tick_until(60) == no_reply
}

test "an express only turns back for a passenger at a floor that it serves" {
  var bank = bank_of([express])
  _ = [bank.press(up(4)), bank.tell(0, :out_of_service), bank.tell(0, :pressed(0))]
  for floor in 1..=3 { expect bank.tell(0, :arrived(floor)).to(0) == :move(:up) }
  expect bank.tell(0, :arrived(4)).to(0) == :stop and bank.tell(0, :stopped).to(0) == :move(:down)
}

test "an express that has set off isn't taken to be near the floor that it left" {
  var bank = bank_of([CarSpec { ..express, start_floor: 4 }, lift])
  _ = [bank.tell(0, :pressed(0)), bank.tell(0, :arrived(3))]
  expect bank.car(0).soonest_stop() == 0
  expect bank.press(up(4)).about(up(4)) == :assigned(1)
}

// ---- Which cars suit a call ----

test "a call with no destination needs a car that serves every floor that way" {
  var bank = bank_of([low_car, express])
  expect bank.press(each(up(0), up(3), down(4))).notices[0].status == :unservable
  expect bank.press(down(2)).about(down(2)) == :assigned(0)
  expect bank.press(up(4)).about(up(4)) == :assigned(1)
}

test "a car that's open doesn't board for a call that it doesn't suit" {
  var bank = bank_of([low_car])
  _ = [bank.tell(0, :pressed(0)), bank.press(each(up(0), wheelchair(up(0))))]
  expect bank.tell(0, :opened) == no_reply and bank.close(0) == no_reply
}

test "calls at one floor go to the cars that serve their destinations" {
  var bank = bank_of([low_car, express])
  for car, call in [trip(0, 2), trip(0, 5)] {
    reply = bank.press(call)
    expect reply.about(call) == :assigned(car) and reply.to(car) == :open
  }

  expect bank.tell(1, :opened) == answers(for_everyone(:up), [trip(0, 5)], car: 1)

  expect bank.tell(1, :pressed(2)) fails :floor_not_served
  expect bank.tell(1, :pressed(5)) == no_reply and bank.tick_until(4).to(1) == :close
  expect bank.tell(1, :closed).to(1) == :move(:up)
  for floor in 1..=4 { expect bank.tell(1, :arrived(floor)).to(1) == :move(:up) }
  expect bank.tell(1, :arrived(5)).to(1) == :stop
}

test "a call is unservable until a car that suits it is in service" {
  var bank = bank_of([low_car, express, lift])
  _ = bank.tell(2, :out_of_service)
  for call in [trip(2, 5), up(0)] { expect bank.press(call).about(call) == :unservable }
  expect bank.press(down(2)).about(down(2)) == :assigned(0)
  expect bank.tell(2, :in_service).notices
    == [trip(2, 5), up(0)].map(call => Notice { call, status: :assigned(2) })
}

test "one board answers the calls for every destination, and they make no stops" {
  var bank = bank_of([lift])
  calls = [trip(0, 2), trip(0, 4), up(0)]
  for call in calls {
    expect bank.press(call).notices == [Notice { call, status: :assigned(0) }]
  }

  expect bank.press(trip(0, 4)) == no_reply
  expect bank.tell(0, :opened) == answers(for_everyone(:up), calls)
  expect bank.tick_until(4).to(0) == :close
  expect bank.tell(0, :closed) == no_reply and bank.tick_until(600) == no_reply
}
