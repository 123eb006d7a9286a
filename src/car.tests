import /tests/fixtures { at }

// Reports an event, and returns the answer.
fn Car.hear(edit self, event: CarEvent, seconds: Int = 0) -> Action? {
  @record(event, at(seconds), Settings {})
  @tick(seconds)
}

fn Car.tick(edit self, seconds: Int) -> Action? { @steer(Goals {}, at(seconds), Settings {}) }

fn car_at(floor: Int) -> Car {
  Car.new(CarSpec { capacity: 10, start_floor: floor }, 5, Settings {})
}

fn car_open_at(floor: Int) -> Car {
  var car = car_at(floor)
  expect car.hear(:pressed(floor)) == :open and car.hear(:opened) is none
  car
}

test "a car takes a passenger to their floor" {
  var car = car_at(0)
  expect car.hear(:pressed(2)) == :move(:up)
  expect car.hear(:arrived(1)) == :move(:up)
  expect car.hear(:arrived(2)) == :stop
  expect car.hear(:stopped) == :open
  expect car.hear(:opened, 10) is none
  expect car.tick(13) is none
  expect car.tick(14) == :close
  expect car.hear(:closed, 16) is none
}

test "a car finishes the stops ahead before it turns" {
  var car = car_at(2)
  expect car.hear(:pressed(4)) == :move(:up)
  expect car.hear(:pressed(2)) is none and car.hear(:pressed(3)) is none
  expect car.hear(:arrived(3)) == :stop and car.hear(:stopped) == :open
  expect car.hear(:opened) is none and car.tick(4) == :close
  expect car.hear(:closed, 5) == :move(:up)
  expect car.hear(:arrived(4), 6) == :stop and car.hear(:stopped, 7) == :open
  expect car.hear(:opened, 8) is none and car.tick(12) == :close
  expect car.hear(:closed, 13) == :move(:down)
}

test "blocked doors stay open, or open again, and the car waits for them" {
  var car = car_open_at(0)
  expect car.hear(:pressed(3)) is none and car.hear(:blocked, 3) is none
  expect car.tick(6) is none and car.tick(7) == :close
  expect car.hear(:blocked, 8) == :open
  expect car.hear(:closed, 8) fails :out_of_turn
  expect car.hear(:opened, 9) is none and car.tick(13) == :close
  expect car.hear(:closed, 15) == :move(:up)
}

test "an overloaded car keeps its doors open until someone gets out" {
  var car = car_open_at(0)
  expect car.hear(:pressed(3)) is none and car.hear(:weighed(11), 100) is none
  expect car.hear(:weighed(10), 101) == :close
  expect car.hear(:weighed(11), 102) is none
  expect car.hear(:closed, 103) == :open
}

test "the button for this floor reopens the doors only once they have begun to close" {
  var car = car_open_at(1)
  expect car.hear(:pressed(1)) is none and car.stops.is_empty()
  expect car.tick(4) == :close and car.hear(:pressed(1), 5) is none
  expect car.hear(:closed, 6) == :open
}

test "the button for this floor holds doors that were just about to close" {
  var car = car_open_at(1)
  expect car.hear(:pressed(1), 4) is none and car.tick(7) is none and car.tick(8) == :close
}

test "a rider who presses late isn't taken for a fixed load, but an attendant still is" {
  var car = car_at(0)
  expect car.hear(:weighed(1)) is none and car.hear(:pressed(0)) == :open and car.fixed.load == 1
  expect car.hear(:opened) is none and car.hear(:weighed(5)) is none and car.tick(4) == :close
  expect car.hear(:closed, 5) is none and car.fixed.load == 5
  expect car.hear(:pressed(3), 6) == :move(:up) and car.fixed.load == 1
}

test "a report that can't be true is refused" {
  var car = car_at(0)
  expect car.hear(each(:arrived(1), :stopped, :opened, :closed, :blocked)) fails :out_of_turn
  expect car.hear(:pressed(each(-1, 6))) fails :no_such_floor
  expect car.hear(:weighed(-1)) fails :negative_load
  expect car.hear(:pressed(5)) == :move(:up)
  expect car.hear(:arrived(each(-1, 0, 2))) fails :wrong_floor
}

test "the load that fills a car is rounded up, whatever its capacity" {
  settings = Settings { full_percent: 50 }
  expect Car.new(CarSpec { capacity: 1, start_floor: 0 }, 1, settings).full_load == 1
  expect Car.new(CarSpec { capacity: Int.max_value(), start_floor: 0 }, 1, settings).full_load
    == 1 << 62
}
