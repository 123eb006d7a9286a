import ./call { Waiting }
import ./car { Goals }
import ./direction { Direction }
import ./settings { CarSpec }

const times = Settings { floor_time: 1s, stop_time: 100s, stall_time: 1h }

// The cost for a car that has just left floor 3 of 0 to 9 for its first stop. It also owns
// `others`.
fn cost(floor: Int, direction: Direction, stops: [Int], others: [Call] = [], load: Int = 0) -> F64 {
  var car = Car.new(CarSpec { capacity: 10, start_floor: 3 }, 9, times)
  car.record(:weighed(load), Moment.epoch(), times)
  for stop in stops {
    car.record(:pressed(stop), Moment.epoch(), times)
    _ = car.steer(Goals {}, Moment.epoch(), times)
  }

  calls = Map.of(others, call => (call, Waiting { owner: 0, due: Moment.from_seconds(90) }))
  demand = Demand.new()
  cost_of(Call { floor, direction }, 0, car, calls, Outlook {
    settings: times,
    demand,
    now: Moment.epoch(),
  })
}

test "an idle car goes straight there" {
  expect cost(7, each(Direction.all), []) == 4.0 and cost(1, each(Direction.all), []) == 2.0
}

test "a busy car finishes its sweep first" {
  expect cost(5, :up, [6]) == 1.0 and cost(7, :up, [6]) == 103.0
  expect cost(5, :down, [6]) == 103.0 and cost(8, :down, [6]) == 104.0
  expect cost(6, :down, [6]) == 2.0
  expect cost(3, :up, [6]) == 105.0 and cost(3, :up, [6, 1]) == 209.0
  expect cost(1, :down, [0]) == 1.0 and cost(1, :up, [0]) == 103.0
}

test "people who are picked up on the way may go to the end of the shaft" {
  expect cost(5, :down, [6], [Call { floor: 4, direction: :up }]) == 209.0
}

test "a car that would still be full has to come around again" {
  expect cost(5, :up, [6], load: 7) == 1.0 and cost(5, :up, [6], load: 8) == 103.0
  expect cost(5, :up, [4, 6], load: 8) == 101.0
}

test "calls for several destinations are one stop" {
  others = [5, 6, 9].map(floor => Call { floor: 4, direction: :up, destination: floor })
  expect cost(5, :down, [6], others) == 209.0
}
