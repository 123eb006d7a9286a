// Decides where idle cars wait.

import ./call { Calls }
import ./car { Car }
import ./demand { Demand }

// A car only goes to wait where it has this many carloads of demand to itself, so that one
// passenger doesn't draw the whole bank.
const least_share = 0.25

// It also has to gain this many times over, so that it doesn't wander between similar floors.
const least_gain = 2.0

pub fn is_idle(index: Int, car: Car, calls: Calls) -> Bool {
  car.is_working()
    and not car.is_full()
    and car.stops.is_empty()
    and not calls.any((_, waiting) => waiting.owner == index)
}

// Shares out the idle cars among the floors, roughly in proportion to their demand.
pub fn park_idle_cars(edit cars: [Car], calls: Calls, demand: Demand) {
  for index, edit car in cars {
    car.park_at(
      if is_idle(index, car, calls) { car.parks_at else car.soonest_stop() } else { none }
    )
  }

  for index in 0..cars.size {
    current = cars[index].parks_at else continue
    if better_floor(cars[index], current, cars, demand) is some(floor) {
      cars[index].park_at(floor)
    }
  }
}

fn better_floor(car: Car, current: Int, cars: [Car], demand: Demand) -> Int? {
  claim if result is some(floor) { car.service.serves(floor) }

  share_now = (demand.by_floor.get(current) else 0.0) / cars_parking_at(current, cars)

  var best: Int? = none, most = max(share_now * least_gain, least_share)
  for floor, carloads in demand.by_floor {
    if not car.service.serves(floor) { continue }
    share = carloads / (cars_parking_at(floor, cars) + 1.0)
    if share > most { (best, most) = (floor, share) }
  }

  best
}

fn cars_parking_at(floor: Int, cars: [Car]) -> F64 { F64(cars.count(car => car.parks_at == floor)) }
