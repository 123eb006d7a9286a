// Crowds that never run out fill every car that opens for them. No floor may be starved.

import random
import /src/call { Call }
import /src/settings { CarSpec, Settings }
import ./referee { Referee }

const floors = 5
const capacity = 4
const wheelchair_space = 2
type Fleet = Int where 1 <= it <= 3

// Returns about half of the building's buttons.
fn crowded_buttons(edit rng: random.Rng) -> List<Call> {
  var buttons = List<Call>()
  for floor in 0..floors - 1 {
    for call in [Call { floor, direction: :up }, Call { floor: floor + 1, direction: :down }] {
      if rng.below(3) != 0 { buttons.push(call) }
      if rng.below(6) == 0 { buttons.push(Call { ..call, need: :wheelchair }) }
    }
  }

  buttons
}

// Lets people out of an open car, and fills it if it's boarding. Riders are the destination of
// each place that's taken.
fn exchange(edit referee: Referee, car: Int, edit riders: List<Int>, edit rng: random.Rng) {
  floor = referee.cars[car].floor
  riders.retain(to => to != floor)
  referee.tell(car, :weighed(riders.size))

  while referee.cars[car].audience is some(audience) {
    places = if audience is :everyone { 1 } else { wheelchair_space }
    if riders.size + places > capacity { break }
    to = if referee.cars[car].direction == :up {
      floor + 1 + rng.below(floors - 1 - floor)
    } else {
      rng.below(floor)
    }

    riders.grow_by(places, to)
    referee.tell(car, :weighed(riders.size))
    referee.tell(car, :pressed(to))
  }
}

fn expect_nobody_starved(fleet: Fleet, seed: u64) {
  spec = CarSpec { capacity, start_floor: 0, wheelchair_space }
  var referee = Referee.new(floors, List.filled(fleet, spec), Settings {}), rng = random.new(seed)
  var riders = List.filled(fleet, List<Int>()), pressed_at = Map<Call, Moment>()
  buttons = crowded_buttons(edit rng)

  // At worst, a call becomes due, and then each of the others has a round of its own first.
  round = 100s
  longest_wait = referee.settings.long_wait + round * (buttons.size.ceil_div(fleet) + 1)

  while referee.now - Moment.epoch() < longest_wait * 2 {
    for call in buttons {
      if not referee.calls.has(call) {
        pressed_at[call] = referee.now
        referee.press(call)
      }

      expect referee.now - pressed_at[call] <= longest_wait
    }

    referee.wait(2s)
    for car in 0..fleet {
      referee.finish_task(car)
      is_open = not referee.cars[car].doors_are_shut and referee.cars[car].task is none
      if is_open { exchange(edit referee, car, edit riders[car], edit rng) }
    }
  }
}

test "every call is answered in a rush that never ends" (fleet: Fleet, seed: u64) {
  expect_nobody_starved(fleet, seed)
}

test "two cars don't keep trading a wheelchair call, to serve a crowd above it" {
  expect_nobody_starved(2, 13304815740137311592)
}
