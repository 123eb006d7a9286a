// What a car's stop shows also goes for people who only press once it has left. So the bank keeps
// the destinations that have been named at each floor, as the buttons that they might press. Trying
// every floor instead would make each stop as slow as the building is tall.

import ./call { Call }
import ./car { Car }
import ./direction { Direction }

pub type Buttons { destinations: Map<(Int, Direction), Set<Int>> = Map() }

pub fn Buttons.new() -> Buttons { Buttons {} }

pub fn Buttons.note_call(edit self, call: Call) {
  destination = call.destination else return
  @destinations.get_or_insert((call.floor, call.direction), Set()).add(destination)
}

// Returns the standard calls that the car meets, whether they're waiting or not.
pub fn Buttons.met_by(self, car: Car) -> List<Call> {
  plain = Call { floor: car.floor, direction: car.heading }
  var calls: List<Call> = [plain]
  if @destinations.get((car.floor, car.heading)) is some(named) {
    for destination in named { calls.push(Call { ..plain, destination }) }
  }

  calls.filter(call => car.suits(call))
}
