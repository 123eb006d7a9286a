// Crowds that name their destinations, and get in turn into the first car that will carry them.

import /src/settings { CarSpec, Settings }
import ./fixtures { at, express, lift, low_car }
import ./referee { Referee }
import ./sim/crowd { Crowd, Pace }
import ./sim/traffic { Person }

const pace = Pace { tasks_end: :at_even_seconds, doorway_time: 1s }

fn car_that_skips(take skips: List<Int>) -> CarSpec { CarSpec { ..lift, skips } }

fn caller(from: Int, to: Int, appears_at: Moment) -> Person {
  Person { from, to, names_destination: true, appears_at }
}

// Returns people who come to floor 0 over ten minutes, evenly for these floors.
fn crowd_for(floors: [Int], size: Int) -> List<Person> {
  List.filled_by(size, i => caller(0, floors[i % floors.size], Moment.epoch() + 10m * i / size))
}

fn carry_in(floors: Int, cars: [CarSpec], people: [Person]) -> Crowd {
  var crowd = Crowd(Referee.new(floors, cars, Settings {}), pace, people)
  crowd.carry_everyone()
  crowd
}

test "a crowd for the upper deck keeps nobody from the low cars, or from the service car" {
  (to_floor_2, from_floor_2) = (caller(0, 2, at(120)), caller(2, 5, at(120)))
  arrival = carry_in(
    6,
    [low_car, low_car, express, express, lift],
    crowd_for([4, 5], 1500) + [to_floor_2, from_floor_2],
  )

  expect arrival.ride_of(to_floor_2).began_at <= at(120) + 2m
  expect arrival.ride_of(from_floor_2).began_at <= at(120) + 5m
  expect arrival.ride_of(from_floor_2).car == 4
}

test "a bank that's split between low and high floors clears a crowd sooner" {
  crowd = crowd_for([1, 2, 3, 4, 5, 6, 7, 8, 9], 2000)
  (low, high) = (car_that_skips([6, 7, 8, 9]), car_that_skips([1, 2, 3, 4, 5]))
  split = carry_in(10, List.filled(4, low) + List.filled(4, high), crowd)
  whole = carry_in(10, List.filled(8, lift), crowd)
  expect split.now() < whole.now()
}
