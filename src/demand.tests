import ./car { CarEvent, Goals }
import ./settings { CarSpec, Settings }

const down = Call { floor: 2, direction: :down }

// Returns a car for ten that's boarding at floor 2 to go down, and has been weighed at each load.
fn car_weighed(first: Int, later: [Int]) -> Car {
  (now, settings) = (Moment.epoch(), Settings {})
  var car = Car.new(CarSpec { capacity: 10, start_floor: 2 }, 5, settings)
  events: List<CarEvent> = [:weighed(first), :opened]
  for event in events + later.map(load => CarEvent.weighed(load)) {
    car.record(event, now, settings)
    _ = car.steer(Goals { here_going_down: true }, now, settings)
  }

  car
}

test "only the people who got in count as demand" {
  var demand = Demand {}
  demand.note_departure(car_weighed(6, [2, 7]), [down])
  expect demand.by_floor[2] == 0.5
  expect demand.crowd_at(down) == 5.0 and demand.crowd_at(Call { floor: 2, direction: :up }) == 0.0
}

test "a car that leaves full means that a crowd is still there, until one leaves with room" {
  var demand = Demand {}
  demand.note_departure(car_weighed(4, [9]), [down])
  expect demand.by_floor[2] == 1.5 and demand.crowd_at(down) == 9.0
  demand.note_departure(car_weighed(0, [1]), [down])
  expect demand.crowd_at(down) == 1.0
}

test "demand fades, and is then forgotten" {
  var demand = Demand {}
  demand.note_departure(car_weighed(0, [10]), [down])
  demand.fade(4m, 2m)
  expect demand.by_floor[2] == 0.5 and demand.crowd_at(down) == 10.0
  demand.fade(1h, 2m)
  expect demand.by_floor.is_empty() and demand.crowd_at(down) == 0.0
}

test "a crowd is only expected for the calls that the full car met" {
  var demand = Demand {}
  (to_0, to_1) = (Call { ..down, destination: 0 }, Call { ..down, destination: 1 })
  demand.note_departure(car_weighed(0, [10]), [to_0])
  demand.note_departure(car_weighed(0, [1]), [to_1])
  expect demand.crowd_at(to_0) == 10.0 and demand.crowd_at(to_1) == 1.0
  expect demand.crowded_calls(2, :down) == [to_0]
  expect demand.crowd_for(car_weighed(0, [])) == 10.0
}
