// Crowds that never run out fill every car that opens for them, at once, and go to any floor. No
// floor may be starved. Loads are in standing places, and a wait lasts until the call is answered.

import random
import /src/call { Call }
import /src/settings { CarSpec, Settings }
import ./fixtures { down, up, wheelchair }
import ./referee { Referee }
import ./sim/traffic { Person, Traffic }

const floors = 5
const capacity = 4
const wheelchair_space = 2
type Fleet = Int where 1 <= it <= 3

// Returns about half of the building's buttons.
fn crowded_buttons(edit rng: random.Rng) -> List<Call> {
  var buttons = List<Call>()
  for floor in 0..floors - 1 {
    for call in [up(floor), down(floor + 1)] {
      if rng.below(3) != 0 { buttons.push(call) }
      if rng.below(6) == 0 { buttons.push(wheelchair(call)) }
    }
  }

  buttons
}

// Lets people out of an open car, and fills it if it's boarding.
fn empty_and_fill(edit traffic: Traffic, car: Int, edit rng: random.Rng) {
  from = traffic.referee.cars[car].floor
  weight_out = traffic.take_all_out(car)
  traffic.report_change(car, -weight_out)

  while traffic.referee.cars[car].audience is some(audience) {
    weight = if audience is :everyone { 1 } else { wheelchair_space }
    if traffic.referee.cars[car].load + weight > capacity { break }
    to = if traffic.referee.cars[car].direction == :up {
      from + 1 + rng.below(floors - 1 - from)
    } else {
      rng.below(from)
    }

    traffic.let_in(car, Person { from, to, weight })
  }
}

fn expect_nobody_starved(fleet: Fleet, seed: u64) {
  cars = List.filled(fleet, CarSpec { capacity, start_floor: 0, wheelchair_space })
  var traffic = Traffic(Referee.new(floors, cars, Settings {}))
  var rng = random.new(seed), pressed_at = Map<Call, Moment>()
  buttons = crowded_buttons(edit rng)

  // At worst, a call becomes due, and then each of the others has a round of its own first.
  round = 100s
  longest_wait = traffic.referee.settings.long_wait + round * (buttons.size.ceil_div(fleet) + 1)

  while traffic.referee.now - Moment.epoch() < longest_wait * 2 {
    for call in buttons {
      if not traffic.referee.calls.has(call) {
        pressed_at[call] = traffic.referee.now
        traffic.referee.press(call)
      }

      expect traffic.referee.now - pressed_at[call] <= longest_wait
    }

    traffic.referee.wait(2s)
    for car in 0..fleet {
      traffic.finish_task(car)
      if traffic.is_open(car) { empty_and_fill(edit traffic, car, edit rng) }
    }
  }
}

test "every call is answered in a rush that never ends" (fleet: Fleet, seed: u64) {
  expect_nobody_starved(fleet, seed)
}

test "two cars don't keep trading a wheelchair call, to serve a crowd above it" {
  expect_nobody_starved(2, 13304815740137311592)
}
