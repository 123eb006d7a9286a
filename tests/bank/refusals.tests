// Setups and reports that are refused.

import /dispatcher { Bank, CarReport, Event, bank_at, bank_of, top }
import /src/call { Call }
import /src/settings { CarSpec, Settings }
import ../fixtures { at, down, express, lift, lift_at, up }

// ---- Setups ----

test "a setup that makes no sense is refused" {
  car = CarSpec { capacity: 10, start_floor: 0 }
  expect Bank.new(each(-1, 0, 1), [car], Settings {}) fails :too_few_floors
  expect Bank.new(2, [], Settings {}) fails :no_cars
  expect Bank.new(2, [car, CarSpec { ..car, capacity: 0 }], Settings {}) fails :bad_car
  expect Bank.new(2, [CarSpec { ..car, start_floor: each(-1, 2) }], Settings {}) fails :bad_car
  expect Bank.new(
    2,
    [CarSpec { ..car, wheelchair_space: each(-1, 11) }],
    Settings {},
  ) fails :bad_car
  expect Bank.new(2, [car], Settings { dwell: each(0s, 60s) }) fails :bad_setting
  expect Bank.new(2, [car], Settings { full_percent: each(0, 101) }) fails :bad_setting
}

test "an empty load has to leave the wheelchair's space free" {
  settings = Settings { send_empty_car: each(false, true) }
  expect bank_of([CarSpec { ..lift_at(5), empty_load: 1150 }], settings) succeeds
  expect bank_of([CarSpec { ..lift_at(5), empty_load: each(1151, -1) }], settings) fails :bad_car
}

test "a car has to serve its start floor and one more, and only skips floors that are there" {
  skips: List<Int> = each([6], [-1], [0], [1, 2, 3, 4, 5])
  expect bank_of([CarSpec { ..lift, skips }]) fails :bad_car
  expect bank_of([CarSpec { ..lift, skips: [3, 1, 3] }]) succeeds
  expect bank_of([CarSpec { ..lift, skips: [1, 1, 2, 2, 3, 3, 5] }]) succeeds
}

test "a setup is refused for its floors first, then for having no cars, then for its settings" {
  settings = Settings { dwell: 0s }
  expect Bank.new(1, [], settings) fails :too_few_floors
  expect Bank.new(6, [], settings) fails :no_cars
  expect Bank.new(6, [CarSpec { ..lift, capacity: 0 }], settings) fails :bad_setting
}

// ---- Reports ----

test "a refused report doesn't move the clock" {
  var bank = bank_at([0])
  later = at(9)
  expect bank.report(later, :car(CarReport { car: each(-1, 1), event: :opened })) fails :no_such_car
  expect bank.wait(1s) succeeds
  expect bank.report(Moment.epoch(), :tick) fails :time_ran_backward
}

test "a hall button that isn't there is refused" {
  var bank = bank_at([0])
  expect bank.press(each(up(-1), down(top + 1))) fails :no_such_floor
  expect bank.press(each(up(top), down(0))) fails :no_such_button
}

test "a destination has to be a floor that lies the call's way" {
  var bank = bank_of([lift])
  expect bank.press(Call { ..each(up(2), down(2)), destination: each(6, -1) }) fails :no_such_floor
  expect bank.press(Call { ..up(2), destination: each(2, 1) }) fails :no_such_button
  expect bank.press(Call { ..down(2), destination: each(2, 3) }) fails :no_such_button
}

test "a floor that the car skips can't be pressed in it" {
  var bank = bank_of([express])
  expect bank.tell(0, :pressed(each(1, 2, 3))) fails :floor_not_served
  expect bank.tell(0, :pressed(each(-1, 6))) fails :no_such_floor
}

test "a report is refused for its time before its car, and for being out of turn before its floor" {
  var bank = bank_of([lift])
  _ = bank.wait(5s)
  stopped = Event.car(CarReport { car: 9, event: :stopped })
  expect bank.report(at(4), stopped) fails :time_ran_backward
  expect bank.tell(0, :arrived(3)) fails :out_of_turn
}
