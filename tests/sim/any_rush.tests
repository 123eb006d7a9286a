// Draws a rush from a seed. Many tests keep a seed for the one rush that it gives, so a new draw
// has to come after the others, or only be made for a new kind of rush.

import random
import /src/settings { CarSpec, Settings }
import ../referee { Referee, SeenCar }
import ./rush { Leaving, Queue, Queuing, Rush }
import ./traffic { Habits, wheelchair_weight }

// What a test chooses about its rush. The seed decides the rest.
pub data Kind {
  // Whether most cars skip floors, and most people name their destinations.
  has_skips: Bool = false,
  fixed_loads: FixedLoads = :in_some_cars,
  // Whether there's a crowd at each end of the building, and a queue of wheelchairs too.
  has_two_crowds: Bool = false,
  // Whether one queue has loads that are too big for any car.
  has_freight: Bool = false,
  pushes_in: Bool = false,
  leaving: Leaving = :together,
  habits: Habits = Habits {},
}

// What stays in the cars.
pub type FixedLoads =
  // Any car but the first may have an attendant or a trolley.
  | in_some_cars
  // The first has an attendant as well.
  | attendant
  // It does, and each car's `empty_load` is this much, or as much as it can be.
  | attendant_allowed_for(Int)
  // Every car has a trolley, and some people press and walk away.
  | trolleys

const attendant_weight = 80

pub fn draw_rush(seed: u64, kind: Kind) -> Rush {
  var rng = random.new(seed)
  var referee = any_bank(edit rng, kind)
  add_fixed_loads(edit rng, edit referee, kind.fixed_loads)
  queuing = Queuing {
    presses_again_after: pick(edit rng, [0s, 10s, 30s]),
    steps_in_and_out: pick(edit rng, [false, true]),
    pushes_in: kind.pushes_in,
  }

  var queues = any_people(edit rng, referee, kind)
  if kind.fixed_loads is :trolleys { press_and_walk_away(edit rng, edit referee, edit queues) }
  if kind.has_freight and not queues.is_empty() {
    queues[rng.below(queues.size)].is_left_out = true
  }

  Rush(referee, queues, queuing, kind.leaving, kind.habits)
}

fn any_bank(edit rng: random.Rng, kind: Kind) -> Referee {
  floors = 3 + rng.below(4)
  empty_load = if kind.fixed_loads is :attendant_allowed_for(load) { load } else { 0 }
  cars = any_cars(edit rng, floors)
    .map(car => CarSpec { ..car, empty_load: min(empty_load, car.capacity - car.wheelchair_space) })
    .map(car => if kind.has_skips { with_any_skips(edit rng, car, floors) } else { car })

  // README.md has no limit for a wheelchair whose time runs out between one rider and the next.
  var settings = any_settings(edit rng)
  if kind.pushes_in and kind.leaving is not :together {
    settings.wheelchair_dwell = max(settings.wheelchair_dwell, 3s)
  }

  Referee.new(floors, cars, settings)
}

fn add_fixed_loads(edit rng: random.Rng, edit referee: Referee, fixed_loads: FixedLoads) {
  for car in 1..referee.cars.size {
    load = pick(edit rng, [attendant_weight, referee.cars[car].capacity - 10 - rng.below(100)])
    if rng.below(4) == 0 { referee.tell(car, :weighed(load)) }
  }

  match fixed_loads {
    :in_some_cars => {}
    :attendant | :attendant_allowed_for(_) => referee.tell(0, :weighed(attendant_weight))
    :trolleys => for car in 0..referee.cars.size {
      percent = pick(edit rng, [45, 50, 50, 60, 75])
      referee.tell(car, :weighed(referee.cars[car].capacity * percent / 100))
    }
  }
}

fn any_people(edit rng: random.Rng, referee: Referee, kind: Kind) -> List<Queue> {
  var queues = if kind.has_skips {
    any_named_queues(edit rng, referee.floors)
  } else {
    any_queues(edit rng, referee.floors)
  }

  if kind.has_two_crowds { queues = with_two_crowds(edit rng, queues, referee.floors) }
  for edit queue in queues {
    queue.is_left_out = not referee.cars.any(car => could_carry(referee, car, queue))
  }

  queues
}

// Has someone press each of some buttons and walk away, a while before anyone else turns up there.
fn press_and_walk_away(edit rng: random.Rng, edit referee: Referee, edit queues: List<Queue>) {
  for edit queue in queues {
    if rng.below(2) == 0 { continue }
    referee.press(queue.call())
    queue.front.appears_at += 1s * (20 + rng.below(100))
  }
}

fn pick<T: Plain>(edit rng: random.Rng, choices: [T]) -> T { choices[rng.below(choices.size)] }

fn any_settings(edit rng: random.Rng) -> Settings {
  Settings {
    dwell: pick(edit rng, [1s, 4s, 8s]),
    wheelchair_dwell: pick(edit rng, [1s, 12s]),
    floor_time: pick(edit rng, [1s, 2s, 10s]),
    stop_time: pick(edit rng, [1s, 14s]),
    full_percent: pick(edit rng, [1, 50, 80, 95, 100, 100]),
    long_wait: pick(edit rng, [1s, 30s, 90s, 5m]),
    stall_time: pick(edit rng, [15s, 30s, 60s, 1h]),
    demand_half_life: pick(edit rng, [1s, 2m, 1h]),
    send_empty_car: pick(edit rng, [false, true]),
  }
}

// The first car can always take a wheelchair.
fn any_cars(edit rng: random.Rng, floors: Int) -> List<CarSpec> {
  List.filled_by(1 + rng.below(4), index => CarSpec {
    capacity: pick(edit rng, [320, 630, 1000, 1600]),
    start_floor: rng.below(floors),
    wheelchair_space: if index == 0 or rng.below(2) == 0 { wheelchair_weight } else { 0 },
  })
}

fn any_queue(edit rng: random.Rng, from: Int, to: Int, wheelchair_odds: Int) -> Queue {
  weights = List.filled_by(1 + rng.below(5), _ => 30 + rng.below(120))
  gap = pick(edit rng, [0s, 0s, 0s, 4s, 1m])
  is_for_wheelchairs = rng.below(wheelchair_odds) == 0
  queue = if is_for_wheelchairs { Queue.wheelchairs(from, to) } else { Queue(from, to, weights) }
  Queue { ..queue, gap }
}

fn any_queues(edit rng: random.Rng, floors: Int) -> List<Queue> {
  var queues = List<Queue>()
  for _ in 0..2 + rng.below(6) {
    from = rng.below(floors)
    to = pick(edit rng, [0, 0, floors - 1, rng.below(floors)])
    queue = any_queue(edit rng, from, to, wheelchair_odds: 6)
    if to != from and not queues.any(other => other.call() == queue.call()) { queues.push(queue) }
  }

  queues
}

// Has most cars skip some floors.
fn with_any_skips(edit rng: random.Rng, take car: CarSpec, floors: Int) -> CarSpec {
  other_floor = (car.start_floor + 1 + rng.below(floors - 1)) % floors
  odds = pick(edit rng, [0, 1, 2, 3])
  for floor in 0..floors {
    if floor != car.start_floor and floor != other_floor and rng.below(4) < odds {
      car.skips.push(floor)
    }
  }

  car
}

// Most of these name their destinations, and many share a floor.
fn any_named_queues(edit rng: random.Rng, floors: Int) -> List<Queue> {
  busy_floor = pick(edit rng, [0, floors - 1, rng.below(floors)])
  var queues = List<Queue>()
  for _ in 0..2 + rng.below(8) {
    from = pick(edit rng, [busy_floor, rng.below(floors)])
    to = (from + 1 + rng.below(floors - 1)) % floors
    var queue = any_queue(edit rng, from, to, wheelchair_odds: 4)
    if rng.below(6) != 0 { queue.front.names_destination = true }
    if not queues.any(other => other.call() == queue.call()) { queues.push(queue) }
  }

  queues
}

// Adds a crowd at each end of the building, bound for the other, and some wheelchairs anywhere.
fn with_two_crowds(edit rng: random.Rng, queues: [Queue], floors: Int) -> List<Queue> {
  from = rng.below(floors)
  wheelchairs = Queue.wheelchairs(from, (from + 1 + rng.below(floors - 1)) % floors)
  added = [Queue(0, floors - 1, [75]), Queue(floors - 1, 0, [75]), Queue { ..wheelchairs, gap: 1m }]
  added + queues.filter(queue => not added.any(other => other.call() == queue.call()))
}

// Returns true if the car suits the queue, and has room for each of them beside what stays in it.
fn could_carry(referee: Referee, car: SeenCar, queue: Queue) -> Bool {
  referee.suits(car, queue.call())
    and referee.has_room(car, queue.call())
    and queue.weights.all(weight => car.load + weight <= car.capacity)
}

// These times are among the last things drawn, so adding or removing an earlier draw moves them.
test "a seed still draws the rush that it was kept for" {
  has_skips = each(false, true)
  rush = draw_rush(4150, Kind { has_skips, fixed_loads: :trolleys, has_two_crowds: true })
  seconds = rush.queues.map(queue => (queue.front.appears_at - Moment.epoch()).seconds())
  expect seconds == if has_skips { [0, 0, 88, 33, 0, 0, 0] } else { [56, 0, 88, 33, 0, 0] }
}
