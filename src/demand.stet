// What the bank has learned about where people are. A button only says that somebody is waiting,
// so most of it comes from the loads that cars leave with.

import ./call { Call }
import ./car { Car }
import ./direction { Direction }

// Demand is counted in carloads. A new call stands for a person or two, and less than
// `least_demand` is forgotten.
const demand_of_a_call = 0.1
const least_demand = 0.02

// The people who want to go one way from one floor.
data Crowd {
  // The load that the next car is expected to take on.
  load: Int = 0,
  // How many cars in a row have left full.
  full_cars: F64 = 0.0,
}

pub type Demand {
  // How many people have lately set out from each floor.
  pub readonly by_floor: Map<Int, F64> = Map(),
  crowds: Map<(Int, Direction), Crowd> = Map(),
}

pub fn Demand.new() -> Demand { Demand {} }

pub fn Demand.note_call(edit self, call: Call) {
  @by_floor.get_or_insert(call.floor, 0.0) += demand_of_a_call
}

// Learns from a car that has just shut its doors after boarding. If it's full, people were probably
// left behind, so the next car is expected to fill too, and they count as another carload.
pub fn Demand.note_departure(edit self, car: Car) {
  carloads = F64(car.load_boarded()) / F64(car.capacity)
  @by_floor.get_or_insert(car.floor, 0.0) += if car.is_full() { carloads + 1.0 } else { carloads }

  edit crowd = @crowds.get_or_insert((car.floor, car.heading), Crowd {})
  crowd = if car.is_full() {
    Crowd { load: car.load, full_cars: crowd.full_cars + 1.0 }
  } else {
    Crowd { load: car.load_boarded() }
  }
}

// Returns the load that's expected to get into the next car that boards there.
pub fn Demand.crowd_at(self, floor: Int, direction: Direction) -> F64 {
  F64(@crowds.get((floor, direction))?.load else 0)
}

// Returns true if a crowd could fill another car, beside those that are open for it. Each car in a
// row that leaves full adds one, and the first to leave with room ends that.
pub fn Demand.could_fill_another(self, floor: Int, direction: Direction, open_cars: Int) -> Bool {
  @crowds.get((floor, direction)) is some(crowd) and F64(open_cars) <= crowd.full_cars
}

pub fn Demand.fade(edit self, elapsed: Duration, half_life: Duration) {
  factor = F64(0.5).pow(elapsed.float_seconds() / half_life.float_seconds())
  for _, edit carloads in @by_floor { carloads *= factor }
  @by_floor.retain((_, carloads) => carloads >= least_demand)
  @crowds.retain(((floor, _), _) => @by_floor.has(floor))
}
