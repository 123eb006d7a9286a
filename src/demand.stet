// What the bank has learned about where people are. A button only says that somebody is waiting,
// so most of it comes from the loads that cars leave with.

import ./call { Call }
import ./car { Car }
import ./direction { Direction }

// Demand is counted in carloads. A new call stands for a person or two, and less than
// `least_demand` is forgotten.
const demand_of_a_call = 0.1
const least_demand = 0.02

// The people who would get into the cars that suit one standard call.
data Crowd {
  // The load that the next car is expected to take on.
  load: Int = 0,
  // How many cars in a row have left full.
  full_cars: F64 = 0.0,
}

pub type Demand {
  // How many people have lately set out from each floor.
  pub readonly by_floor: Map<Int, F64> = Map(),
  crowds: Map<Call, Crowd> = Map(),
}

pub fn Demand.new() -> Demand { Demand {} }

pub fn Demand.note_call(edit self, call: Call) {
  @by_floor.get_or_insert(call.floor, 0.0) += demand_of_a_call
}

// Learns from a car that has just shut its doors after boarding, and met these standard calls. If
// it's full, people were probably left behind, so the next car is expected to fill too, and they
// count as another carload.
pub fn Demand.note_departure(edit self, car: Car, met: [Call]) {
  carloads = F64(car.visit.load_boarded) / F64(car.capacity)
  @by_floor.get_or_insert(car.floor, 0.0) += if car.is_full() { carloads + 1.0 } else { carloads }

  for call in met {
    edit crowd = @crowds.get_or_insert(call, Crowd {})
    crowd = if car.is_full() {
      Crowd { load: car.load, full_cars: crowd.full_cars + 1.0 }
    } else {
      Crowd { load: car.visit.load_boarded }
    }
  }
}

// Returns the load that's expected to get into the next car that answers the call.
pub fn Demand.crowd_at(self, call: Call) -> F64 {
  F64(@crowds.get(Call { ..call, need: :standard })?.load else 0)
}

// Returns the load that's expected to get into a car that's boarding.
pub fn Demand.crowd_for(self, car: Car) -> F64 {
  var most = 0
  for call, crowd in @crowds {
    if car.meets(call) { most = max(most, crowd.load) }
  }

  F64(most)
}

// Returns the calls at a floor whose last car left full.
pub fn Demand.crowded_calls(self, floor: Int, direction: Direction) -> List<Call> {
  @crowds.filter_map((call, crowd) => if call.is_at(floor, direction) and crowd.full_cars > 0.0 {
    call
  } else {
    none
  })
}

// Returns true if a crowd could fill another car, beside those that are open for it. Each car in a
// row that leaves full adds one, and the first to leave with room ends that.
pub fn Demand.could_fill_another(self, call: Call, open_cars: Int) -> Bool {
  @crowds.get(call) is some(crowd) and F64(open_cars) <= crowd.full_cars
}

pub fn Demand.fade(edit self, elapsed: Duration, half_life: Duration) {
  factor = F64(0.5).pow(elapsed.float_seconds() / half_life.float_seconds())
  for _, edit carloads in @by_floor { carloads *= factor }
  @by_floor.retain((_, carloads) => carloads >= least_demand)
  @crowds.retain((call, _) => @by_floor.has(call.floor))
}
