// Lets anything happen in any order, in front of the referee. Then everything is mended, and
// everyone who's still waiting has to be served.

import random
import /dispatcher { CarReport }
import /src/call { Call, Need }
import /src/direction { Direction }
import /src/settings { CarSpec, Settings }
import ./referee { Referee }

// Each number is wrapped to fit the bank.
type Step =
  | call(u8, Bool, Need)
  | call_for(u8, u8, Need)
  | press(u8, u8)
  | finish(u8)
  | block(u8)
  | weigh(u8, u8)
  | serve(u8, Bool)
  | wait(u8)

type Floors = Int where 2 <= it <= 7
type Fleet = Int where 1 <= it <= 4
type EmptyLoad = Int where 0 <= it <= 2
data Building { floors: Floors, fleet: Fleet, send_empty_car: Bool, empty_load: EmptyLoad }

// The cars differ in size, and every other one can take a wheelchair.
// Each skips the floors whose bits are set for it, if that leaves it two.
fn new_referee(building: Building, skip_bits: [u8; 4] = [0; 4]) -> Referee {
  floors = List.filled_by(building.floors, floor => floor)
  specs = List.filled_by(building.fleet, i => {
    start_floor = 2 * i % building.floors
    skips = floors.filter(floor => floor != start_floor and (skip_bits[i] >> floor) % 2 == 1)
    CarSpec {
      capacity: 10 - 2 * i,
      start_floor,
      wheelchair_space: if i % 2 == 0 { 4 } else { 0 },
      empty_load: building.empty_load,
      skips: if skips.size <= floors.size - 2 { skips } else { [] },
    }
  })

  Referee.new(building.floors, specs, Settings { send_empty_car: building.send_empty_car })
}

fn take_step(edit referee: Referee, step: Step) {
  (fleet, floors) = (referee.cars.size, referee.floors)
  match step {
    :call(number, is_up, need) => {
      floor = Int(number) % (floors - 1) + Int(not is_up)
      referee.press(Call { floor, direction: if is_up { :up } else { :down }, need })
    }
    :call_for(from, step_count, need) => {
      floor = Int(from) % floors
      destination = (floor + 1 + Int(step_count) % (floors - 1)) % floors
      direction: Direction = if destination > floor { :up } else { :down }
      referee.press(Call { floor, direction, need, destination })
    }
    :press(car, number) => {
      served = referee.cars[Int(car) % fleet].served
      referee.tell(Int(car) % fleet, :pressed(served[Int(number) % served.size]))
    }
    :finish(car) => referee.finish_task(Int(car) % fleet)
    :block(car) => if not referee.cars[Int(car) % fleet].doors_are_shut {
      referee.tell(Int(car) % fleet, :blocked)
    }
    :weigh(car, load) => referee.tell(Int(car) % fleet, :weighed(max(Int(load) % 16 - 4, 0)))
    :serve(car, is_on) => {
      referee.tell(Int(car) % fleet, if is_on { :in_service } else { :out_of_service })
    }
    :wait(seconds) => referee.wait(1s * (Int(seconds) % 100))
  }
}

// Mostly lets the cars get on with their work, which a generated list seldom does for long.
fn likely_step(edit rng: random.Rng) -> Step {
  (a, b) = (u8(rng.below(256)), u8(rng.below(256)))
  match rng.below(32) {
    0..=3 => :call(a, b % 2 == 0, if b < 50 { :wheelchair } else { :standard })
    4..=5 => :press(a, b)
    6 => :block(a)
    7..=9 => :weigh(a, b)
    10 => :serve(a, b % 4 != 0)
    11..=15 => :wait(if b == 0 { a } else { a % 5 })
    else => :finish(a)
  }
}

fn expect_everyone_served(edit referee: Referee) {
  for car in 0..referee.cars.size {
    referee.tell(car, :in_service)
    referee.tell(car, :weighed(0))
  }

  for _ in 0..300 {
    referee.wait(2s)
    is_quiet = referee.cars.all(car => car.task is none and car.doors_are_shut)
    if is_quiet { break }
    for car in 0..referee.cars.size { referee.finish_task(car) }
  }

  // Only the calls that no car is built for are left.
  for call, _ in referee.calls {
    expect not referee.cars.any(car => referee.suits(car, call) and referee.has_room(car, call))
  }

  for car in referee.cars {
    expect car.stops.is_empty() and car.doors_are_shut and car.task is none
  }
}

test "the rules hold whatever happens" (building: Building, steps: List<Step>) {
  var referee = new_referee(building)
  for step in steps { take_step(edit referee, step) }
  expect_everyone_served(edit referee)
}

test "the rules hold through a long, busy day" (building: Building, seed: u64) {
  var referee = new_referee(building), rng = random.new(seed)
  for _ in 0..600 { take_step(edit referee, likely_step(edit rng)) }
  expect_everyone_served(edit referee)
}

test "the rules hold whatever cars skip" (building: Building, skips: [u8; 4], steps: List<Step>) {
  var referee = new_referee(building, skips)
  for step in steps { take_step(edit referee, step) }
  expect_everyone_served(edit referee)
}

test "the rules hold through a long day of skips and destinations" (building: Building, seed: u64) {
  var rng = random.new(seed)
  var skips: [u8; 4] = [0; 4]
  for edit bits in skips { bits = u8(rng.below(256) & rng.below(256)) }

  var referee = new_referee(building, skips)
  for _ in 0..600 {
    var step = likely_step(edit rng)
    if step is :call(floor, _, need) and rng.below(4) != 0 {
      step = :call_for(floor, u8(rng.below(256)), need)
    }

    take_step(edit referee, step)
  }

  expect_everyone_served(edit referee)
}

test "reporting the same load again does just what a tick would" (building: Building, seed: u64) {
  var referee = new_referee(building), rng = random.new(seed)
  for _ in 0..200 {
    take_step(edit referee, likely_step(edit rng))
    (car, now) = (rng.below(building.fleet), referee.now + 1s * rng.below(20))
    again = CarReport { car, event: :weighed(referee.cars[car].load) }
    var weighed = copy referee.bank, ticked = copy referee.bank
    expect weighed.report(now, :car(again)) == ticked.report(now, :tick)
    expect weighed == ticked
  }
}
