// Runs a bank of elevators for a simulator, which keeps the clock, the people and the motion. The
// simulator passes each thing that happens to `Bank.report`, and carries out the reply.

import ./src/car { Action, Car, CarEvent }
import ./src/refusal { Refusal }
import ./src/settings { BadSetup, CarSpec, Settings }

pub data CarReport { car: Int, event: CarEvent }

pub type Event =
  // Only time has passed. Doors close on the first report after their time is up, so send this as
  // often as you want them to be punctual.
  | tick
  | car(CarReport)

pub data Instruction { car: Int, action: Action }

// A reply has at most one instruction for each car.
pub data Reply { instructions: List<Instruction> }

pub type Bank { settings: Settings, cars: List<Car>, now: Moment }

// Makes a bank whose cars all serve floors 0 to `floors - 1`. They're numbered from 0 in the order
// given, and begin empty, with their doors closed, at time 0.
export fn Bank.new(floors: Int, cars: [CarSpec], settings: Settings) -> Bank fails BadSetup {
  if floors < 2 { fail :too_few_floors }
  if cars.is_empty() { fail :no_cars }
  if not settings.is_valid() { fail :bad_setting }

  var fleet = List<Car>()
  for spec in cars {
    if spec.capacity <= 0 or not 0 <= spec.start_floor < floors { fail :bad_car }
    fleet.push(Car.new(spec.capacity, spec.start_floor, floors - 1))
  }

  Bank { settings, cars: fleet, now: Moment.epoch() }
}

// Tells the bank what happened at the time `now`, and returns what's to be done about it.
export fn Bank.report(edit self, now: Moment, event: Event) -> Reply fails Refusal {
  @record(now, event)
  Reply { instructions: @steer_cars() }
}

fn Bank.record(edit self, now: Moment, event: Event) fails Refusal {
  if now < @now { fail :time_ran_backward }

  match event {
    :tick => {}
    :car(report) => {
      if not 0 <= report.car < @cars.size { fail :no_such_car }
      @cars[report.car].record(report.event, now, @settings)
    }
  }

  @now = now
}

fn Bank.steer_cars(edit self) -> List<Instruction> {
  var instructions = List<Instruction>()
  for index in 0..@cars.size {
    action = @cars[index].steer(@now) else continue
    instructions.push(Instruction { car: index, action })
  }

  instructions
}
