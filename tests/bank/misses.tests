// What follows when a loaded car opens for a call, and nobody gets in.

import /dispatcher { TestBank, bank_at, bank_at_4, top }
import /src/call { Call, Notice }
import /src/settings { Settings }
import ../fixtures { down, express, lift, lift_at, trip, up, wheelchair }
import ../sim/timeline { Timeline }

// Has a car that's standing at floor 4 take a load down, and answer a call at floor 3 in vain.
fn TestBank.miss_floor_3(edit self, car: Int, load: Int) {
  _ = [@tell(car, :pressed(0)), @tell(car, :weighed(load)), @press(down(3))]
  expect @tell(car, :arrived(3)).to(car) == :stop
  expect @stop_and_open(car).about(down(3)) == :answered(car)
  expect @close(car).to(car) == :move(:down)
  _ = @tell(car, :out_of_service)
}

// Returns true if a car that's standing at floor 4 and takes a load down stops for a call at
// floor 3.
fn TestBank.stops_at_3(edit self, car: Int, load: Int) -> Bool {
  _ = [@tell(car, :pressed(0)), @tell(car, :weighed(load)), @press(down(3))]
  @tell(car, :arrived(3)).to(car) == :stop
}

// Presses each button, and returns whether its call is due at once.
fn TestBank.are_due(edit self, calls: [Call]) -> List<Bool> {
  for call in calls { _ = @press(call) }
  calls.map(call => @waiting(call).due <= @now())
}

// ---- What counts as a miss ----

test "an empty car that takes nobody isn't a miss" {
  var bank = bank_at([4, 4])
  bank.miss_floor_3(0, 0)
  expect bank.stops_at_3(1, 7)
}

test "a car that only boarded for wheelchairs hasn't missed anyone else" {
  var bank = bank_at([4, 4], Settings { send_empty_car: false })
  _ = [bank.tell(1, :out_of_service), bank.tell(0, :pressed(0)), bank.tell(0, :weighed(6))]
  _ = [bank.press(wheelchair(down(3))), bank.tell(0, :arrived(3)), bank.stop_and_open(0)]
  expect bank.wait(12s).to(0) == :close and bank.tell(0, :closed).to(0) == :move(:down)
  _ = [bank.tell(0, :out_of_service), bank.tell(1, :in_service)]
  expect bank.stops_at_3(1, 6)
}

test "a call is due since its first miss, unless a car that's over half empty has missed it" {
  var bank = bank_at([4, 4])
  load = each(4, 5)
  _ = bank.tell(1, :out_of_service)
  bank.miss_floor_3(0, 7)
  first_miss = bank.now()
  _ = bank.tell(1, :in_service)
  bank.miss_floor_3(1, load)
  _ = bank.press(down(3))
  expect bank.waiting(down(3)).due == if load == 4 { bank.now() } else { first_miss }
}

test "a car misses a call that's pressed again during its stop, though someone gets out later" {
  var bank = bank_at_4([express, lift, lift])
  bank.call_at_4(2, trip(4, 2), 1100, 1100)
  first_miss = bank.now()
  bank.call_at_4(1, trip(4, 0), 0, 75)

  _ = [bank.tell(3, :weighed(1275)), bank.tell(3, :in_service), bank.press(trip(4, 0))]
  expect bank.tell(3, :opened).about(trip(4, 0)) == :answered(3)
  _ = [bank.tell(3, :pressed(0)), bank.wait(1s), bank.press(trip(4, 2)), bank.wait(1s)]
  _ = [bank.tell(3, :weighed(1200)), bank.close(3)]
  expect bank.waiting(trip(4, 2)).missed?.retry_at == bank.now() + (bank.now() - first_miss)
}

test "a call that waits all through a stop is only missed again if it's the one button there" {
  var day = Timeline([lift_at(2)], Settings { send_empty_car: false })
  is_only_button = each(false, true)
  day.tell(0, 0, :weighed(800))
  day.press(0, if is_only_button { down(2) } else { trip(2, 0) })
  for second in [50, 59] { day.press(second, down(2)) }
  day.press(60, wheelchair(down(2)))
  day.tell(74, 0, :blocked)
  day.press(74, wheelchair(down(2)))

  day.play_through(74)
  expect day.referee.cars[0].audience == :everyone and day.referee.calls.keys() == [down(2)]
  expect day.first_second(seen => seen.cars[0].doors_are_shut) == 80
  expect day.referee.calls.keys() == [down(2)]
  expect day.first_second(seen => seen.cars[0].task == :open)
    == if is_only_button { 152 } else { 108 }
}

test "a car that opens for another destination doesn't miss again a call that it's too tight for" {
  var bank = bank_at_4([lift, express, lift])
  bank.call_at_4(1, trip(4, 2), 1200, 1200)
  bank.call_at_4(2, trip(4, 0), 0, 75)
  _ = [bank.press(trip(4, 2)), bank.wait(1s)]
  retry_at = bank.now() + 1m
  edit missed = bank.waiting(trip(4, 2)).missed else panic("car 1 has missed the call")
  missed.retry_at = retry_at

  bank.call_at_4(3, trip(4, 0), 1200, 1200)
  expect bank.waiting(trip(4, 2)).missed?.retry_at == retry_at
    and bank.are_due([trip(4, 0)]) == [true]
}

test "a car only misses the calls that it suits" {
  is_express = each(false, true)
  var bank = bank_at_4([if is_express { express } else { lift }])
  if each(false, true) and is_express { _ = bank.press(trip(4, 2)) }
  bank.call_at_4(1, trip(4, 0), 1200, 1200)
  expect bank.are_due([trip(4, 0), trip(4, 2), down(4)]) == [true, not is_express, not is_express]
}

// ---- Forgetting a miss ----

test "a miss is forgotten after a minute" {
  var bank = bank_at([4, 4])
  bank.miss_floor_3(0, 7)
  delay = each(60s, 61s)
  _ = bank.wait(delay)
  expect bank.stops_at_3(1, 7) == (delay > 60s)
}

test "a miss is forgotten once somebody has got in" {
  var bank = bank_at([4, 4, 3])
  _ = bank.tell(2, :out_of_service)
  bank.miss_floor_3(0, 7)
  _ = [bank.tell(2, :in_service), bank.carry_off(2, down(3), 1, 0), bank.tell(2, :out_of_service)]
  expect bank.stops_at_3(1, 7)
}

test "a car that takes people only makes up for the misses of the calls that it suits" {
  var bank = bank_at_4([lift, express])
  bank.call_at_4(1, trip(4, 2), 1200, 1200)
  bank.call_at_4(2, trip(4, 0), 0, 75)
  expect bank.are_due([trip(4, 0), trip(4, 2), down(4)]) == [false, true, true]
}

// ---- The room that a missed call waits for ----

test "after a car took nobody, only one with a quarter of its capacity more room stops" {
  var bank = bank_at([4, 4], Settings { full_percent: 100 })
  bank.miss_floor_3(0, 9)
  load = each(0..=10)
  expect bank.stops_at_3(1, load) == (load <= 7)
  expect bank.waiting(down(3)).due == bank.now()
}

test "a tighter car's miss doesn't lower the room that a missed call waits for" {
  var bank = bank_at([4, 4, 3], Settings { full_percent: 100 })
  for car in [1, 2] { _ = bank.tell(car, :out_of_service) }
  bank.miss_floor_3(0, 7)
  _ = [bank.tell(2, :weighed(9)), bank.tell(2, :in_service), bank.press(down(3))]
  _ = [bank.tell(2, :opened), bank.close(2), bank.tell(1, :in_service)]
  load = each(5, 6)
  expect bank.stops_at_3(1, load) == (load == 5)
}

test "a tighter car's miss after a minute gives a roomier one a try, whichever cars suit the call" {
  (is_split, is_late) = (each(false, true), each(false, true))
  var bank = bank_at_4([lift, lift, lift, if is_split { express } else { lift_at(5) }])
  bank.call_at_4(1, trip(4, 2), 1000, 1000)
  _ = [bank.press(trip(4, 2)), bank.wait(if is_late { 48s } else { 47s })]
  bank.call_at_4(2, trip(4, 2), 1200, 1200)
  _ = [bank.press(trip(4, 2)), bank.tell(3, :weighed(1000))]
  expect bank.tell(3, :in_service).to(3) == if is_late { :open } else { none }
}

test "an open car with no stops answers another car's missed call if it has any more room" {
  var bank = bank_at([4, 4, 3], Settings { full_percent: 100 })
  load = each(8, 9)
  _ = [bank.tell(2, :out_of_service), bank.tell(2, :weighed(load))]
  bank.miss_floor_3(0, 9)
  _ = [bank.press(down(3)), bank.tell(2, :pressed(3)), bank.tell(2, :opened)]
  expect bank.tell(2, :in_service).about(down(3)) == if load == 8 { :answered(2) } else { none }
}

test "a full car only hands a missed call to one that's roomy enough" {
  var bank = bank_at([4, 4, top], Settings { full_percent: 100 })
  bank.miss_floor_3(0, 9)
  load = each(7, 8)
  _ = [bank.tell(2, :pressed(0)), bank.tell(2, :weighed(load)), bank.press(down(3))]
  expect not bank.stops_at_3(1, 10)
  expect bank.waiting(down(3)).owner == if load == 7 { 2 } else { 1 }
}

test "a car that boards for a wheelchair doesn't end a missed call that it's too tight for" {
  var bank = bank_at([4, 4], Settings { send_empty_car: false })
  bank.miss_floor_3(0, 6)
  _ = bank.press(wheelchair(down(3)))
  expect bank.stops_at_3(1, 6)
  expect bank.stop_and_open(1).notices
    == [Notice { call: wheelchair(down(3)), status: :answered(1) }]
}

test "any car goes straight to a missed call that has waited 5 minutes" {
  var day = Timeline([lift_at(2), lift_at(5)])
  day.tell(0, 1, :out_of_service)
  day.tell(0, 0, :weighed(1000))
  day.press(0, up(2))
  day.tell(9, 0, :out_of_service)
  day.press(9, up(2))
  day.press(200, down(4))
  comes_back = each(306, 307)
  day.tell(comes_back, 1, :in_service)

  expect day.first_second(seen => seen.cars[1].floor == 4) == comes_back + 2
  expect day.referee.cars[1].task == if comes_back == 306 { :stop } else { :move(:down) }
}

// ---- Last resorts ----

test "a lone car with a trolley in it still opens for the next person" {
  var bank = bank_at([3])
  _ = [bank.tell(0, :weighed(7)), bank.press(down(3)), bank.tell(0, :opened), bank.close(0)]
  expect bank.press(down(3)).to(0) == :open and bank.tell(0, :opened).about(down(3)) == :answered(0)
}

test "a car with a trolley pauses for as long as it has been trying, up to five minutes" {
  var bank = bank_at([3])
  _ = [bank.tell(0, :weighed(7)), bank.press(down(3)), bank.tell(0, :opened), bank.close(0)]
  first_miss = bank.now()
  _ = bank.press(down(3))
  for pause in [4s, 12s, 28s, 60s, 124s, 252s, 5m, 5m] {
    _ = [bank.tell(0, :opened), bank.close(0)]
    expect bank.press(down(3)).to(0) is none and bank.waiting(down(3)).due == first_miss
    expect bank.wait(pause - 1s).to(0) is none and bank.wait(1s).to(0) == :open
  }
}

test "a car with a trolley keeps no room for a call that it missed, during its pause" {
  var bank = bank_at([3])
  _ = bank.tell(0, :weighed(7))
  for _ in 0..2 {
    _ = [bank.press(down(3)), bank.tell(0, :opened), bank.close(0)]
  }

  expect bank.press(down(3)).to(0) is none and bank.press(down(5)).to(0) == :move(:up)
}

test "a load that never fits beside an attendant doesn't keep the car from the floors above" {
  var bank = bank_at([3])
  _ = [bank.tell(0, :weighed(1)), bank.press(down(3)), bank.tell(0, :opened), bank.press(down(5))]
  expect bank.wait(4s).to(0) == :close and bank.press(down(3)).about(down(3)) == :assigned(0)
  expect bank.tell(0, :closed).to(0) == :move(:up)
}

test "a missed call leaves a car with a trolley for a better one, even with no moves left" {
  var bank = bank_at([3, 0])
  _ = [bank.tell(0, :weighed(7)), bank.tell(1, :out_of_service)]
  for _ in 0..2 {
    _ = [bank.press(down(3)), bank.tell(0, :opened), bank.close(0)]
  }

  expect bank.press(down(3)).about(down(3)) == :assigned(0)
  bank.waiting(down(3)).moves_left = 0
  _ = bank.tell(1, :in_service)
  expect bank.wait(1s).about(down(3)) == :assigned(1)
}

test "a last resort goes straight to its missed call" {
  var day = Timeline([lift_at(2)])
  has_trolley = each(false, true)
  if has_trolley { day.tell(0, 0, :weighed(800)) }
  day.press(0, up(2))
  day.tell(3, 0, :pressed(5))
  day.press(9, up(2))
  day.press(15, down(4))

  expect day.first_second(seen => seen.cars[0].floor == 4 and seen.cars[0].direction == :down) == 26
  expect day.referee.cars[0].task == if has_trolley { :move(:down) } else { :stop }
  if has_trolley {
    expect day.first_second(seen => not seen.calls.has(up(2))) == 34
  }
}
