// The turn that people get once wheelchairs have kept them out for a long wait.

import /dispatcher {
  SeenReply, TestBank, answers, bank_at_4, bank_of, for_everyone, for_wheelchairs, kept_bank,
  no_reply,
}
import /src/car { Action }
import /src/settings { CarSpec, Settings }
import ../fixtures { at, down, express, lift, lift_at, trip, wheelchair }
import ../sim/timeline { Timeline }

// Has car 0, which is open at floor 5, fill up and carry its load to floor 4. It then comes back,
// and opens at the given time. Returns the last reply.
fn TestBank.shuttle(edit self, seconds: Int) -> SeenReply {
  _ = [@tell(0, :weighed(450)), @tell(0, :pressed(4)), @wait(12s), @tell(0, :closed)]
  _ = [@press(down(5)), @press(wheelchair(down(5))), @tell(0, :arrived(4)), @stop_and_open(0)]
  _ = [@tell(0, :weighed(0)), @close(0), @report(at(seconds), :tick)]
  expect @tell(0, :arrived(5)).to(0) == :stop
  @stop_and_open(0)
}

// Has a wheelchair fill a car that's standing at floor 4, while people wait for floors 0 and 2.
fn TestBank.keep_out_at_4(edit self, car: Int) {
  _ = [@press(trip(4, 0)), @press(trip(4, 2))]
  @call_at_4(car, wheelchair(trip(4, 0)), 0, 1500)
}

// Returns whom a car that's standing at floor 4 boards for, if a wheelchair wants it too.
fn TestBank.audience_at_4(edit self, car: Int) -> Action? {
  _ = [@press(wheelchair(trip(4, 2))), @tell(car, :in_service)]
  @tell(car, :opened).to(car)
}

const skips_0 = CarSpec { ..lift, skips: [0] }

// ---- Earning a turn ----

test "people whom wheelchairs have kept out for a long wait get one car first" {
  var bank = kept_bank(CarSpec { ..lift_at(5), capacity: 500 })
  kept = answers(for_wheelchairs(:down), [wheelchair(down(5))])

  // The first car left without them at 14 s.
  expect bank.shuttle(60) == kept
  if each(false, true) {
    expect bank.shuttle(103) == kept
  } else {
    expect bank.shuttle(104) == answers(for_everyone(:down), [down(5)])
    expect bank.wait(1s) == no_reply and bank.shuttle(150) == kept
  }
}

test "a crowd isn't owed a turn if some of them got in before the wheelchair" {
  var bank = bank_of([CarSpec { ..lift_at(5), capacity: 500, wheelchair_space: 300 }], Settings {
    send_empty_car: false,
  })

  load = each(0, 75)
  _ = [bank.press(down(5)), bank.tell(0, :opened), bank.tell(0, :weighed(load))]
  expect bank.press(wheelchair(down(5))).to(0) == for_wheelchairs(:down)
  expect bank.shuttle(120).to(0)
    == if load == 0 { for_everyone(:down) } else { for_wheelchairs(:down) }
}

test "a turn is forgotten unless the button is pressed again within a minute" {
  var day = Timeline([lift_at(5), lift_at(5)])
  day.tell(0, 1, :out_of_service)
  day.press(0, down(5))
  day.press(0, wheelchair(down(5)))
  day.tell(3, 0, :weighed(900))
  day.tell(3, 0, :pressed(0))
  day.tell(17, 0, :out_of_service)
  pressed_again = each(76, 77)
  day.press(pressed_again, down(5))
  day.press(110, wheelchair(down(5)))
  day.tell(110, 1, :in_service)

  expect day.first_second(seen => seen.cars[0].doors_are_shut) == 16
  expect day.first_second(seen => seen.cars[1].audience is not none) == 112

  (audience, still_waiting) = (day.referee.cars[1].audience, day.referee.calls.keys())
  if pressed_again == 76 {
    expect audience == :everyone and still_waiting == [wheelchair(down(5))]
  } else {
    expect audience == :wheelchairs_only and still_waiting == [down(5)]
  }
}

// ---- Cars that skip floors ----

test "a wheelchair's car only earns a turn for the calls that it suits" {
  is_express = each(false, true)
  var bank = bank_at_4([if is_express { express } else { lift }, skips_0])
  bank.keep_out_at_4(1)
  _ = bank.wait(90s)
  expect bank.audience_at_4(2)
    == if is_express { for_wheelchairs(:down) } else { for_everyone(:down) }
}

test "a turn is owed by any car that suits the call, whichever earned it" {
  var bank = bank_at_4([express, lift])
  bank.keep_out_at_4(1)
  _ = bank.wait(90s)
  expect bank.audience_at_4(2) == for_everyone(:down)
  expect bank.waiting_calls() == [wheelchair(trip(4, 2))]
}

test "a car only uses up the turns of the calls that it suits" {
  var bank = bank_at_4([lift, express, lift])
  bank.keep_out_at_4(1)
  _ = bank.wait(90s)
  bank.call_at_4(2, trip(4, 0), 0, 75)
  expect bank.audience_at_4(3) == for_everyone(:down)
}

test "a wheelchair stands aside only once for turns that were earned by cars that don't suit it" {
  is_express = each(false, true)
  earner = if is_express { express } else { lift }
  var bank = bank_at_4([express, lift, earner, lift])
  bank.keep_out_at_4(1)
  _ = [bank.wait(90s), bank.press(wheelchair(trip(4, 2)))]
  bank.call_at_4(2, trip(4, 0), 0, 1500)
  expect bank.waiting_calls().has(wheelchair(trip(4, 2)))

  // An express leaves that call waiting. A service car answers it, so the next is a new one.
  bank.keep_out_at_4(3)
  _ = bank.wait(90s)
  expect bank.audience_at_4(4)
    == if is_express { for_wheelchairs(:down) } else { for_everyone(:down) }
}
