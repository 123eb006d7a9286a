import ./car { CarEvent, Goals }
import ./settings { CarSpec, Settings }

// Returns a car for ten that's boarding at floor 2 to go down, and has been weighed at each load.
fn car_weighed(first: Int, later: [Int]) -> Car {
  (now, settings) = (Moment.epoch(), Settings {})
  var car = Car.new(CarSpec { capacity: 10, start_floor: 2 }, 5, settings)
  events: List<CarEvent> = [:weighed(first), :opened]
  for event in events + later.map(load => CarEvent.weighed(load)) {
    car.record(event, now, settings)
    _ = car.steer(Goals { here_going_down: true }, now, settings)
  }

  car
}

test "only the people who got in count as demand" {
  var demand = Demand {}
  demand.note_departure(car_weighed(6, [2, 7]))
  expect demand.by_floor[2] == 0.5
  expect demand.crowd_at(2, :down) == 5.0 and demand.crowd_at(2, :up) == 0.0
}

test "a car that leaves full means that a crowd is still there, until one leaves with room" {
  var demand = Demand {}
  demand.note_departure(car_weighed(4, [9]))
  expect demand.by_floor[2] == 1.5 and demand.crowd_at(2, :down) == 9.0
  demand.note_departure(car_weighed(0, [1]))
  expect demand.crowd_at(2, :down) == 1.0
}

test "demand fades, and is then forgotten" {
  var demand = Demand {}
  demand.note_departure(car_weighed(0, [10]))
  demand.fade(4m, 2m)
  expect demand.by_floor[2] == 0.5 and demand.crowd_at(2, :down) == 10.0
  demand.fade(1h, 2m)
  expect demand.by_floor.is_empty() and demand.crowd_at(2, :down) == 0.0
}
