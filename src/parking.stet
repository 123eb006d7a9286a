// Decides where idle cars wait.

import ./call { Calls }
import ./car { Car }
import ./demand { Demand }

// A car only goes to wait where it has this many carloads of demand to itself, so that one
// passenger doesn't draw the whole bank.
const least_share = 0.25

// It also has to gain this many times over, so that it doesn't wander between similar floors.
const least_gain = 2.0

pub fn is_idle(index: Int, car: Car, calls: Calls) -> Bool {
  car.is_working()
    and not car.is_full()
    and car.stops.is_empty()
    and not calls.any((_, waiting) => waiting.owner == index)
}

// Shares out the idle cars among the floors, roughly in proportion to their demand.
pub fn park_idle_cars(edit cars: [Car], calls: Calls, demand: Demand) {
  var waiting_at = List<Int?>()
  for index, car in cars {
    waiting_at.push(
      if is_idle(index, car, calls) { car.parks_at else car.next_floor() } else { none }
    )
  }

  for index in 0..cars.size {
    if waiting_at[index] is some(current) {
      waiting_at[index] = better_floor(current, waiting_at, demand) else current
    }

    cars[index].park_at(waiting_at[index])
  }
}

fn better_floor(current: Int, waiting_at: [Int?], demand: Demand) -> Int? {
  share_now = (demand.by_floor.get(current) else 0.0) / F64(waiting_at.count(at => at == current))

  var best: Int? = none, most = max(share_now * least_gain, least_share)
  for floor, carloads in demand.by_floor {
    share = carloads / (F64(waiting_at.count(at => at == floor)) + 1.0)
    if share > most { (best, most) = (floor, share) }
  }

  best
}
