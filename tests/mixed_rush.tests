// Rushes that never end, with any settings, cars that differ and people of different weights.

import random
import /src/settings { CarSpec, Settings }
import ./fixtures { at }
import ./referee { Referee, SeenCar }
import ./sim/rush { Leaving, Queue, Queuing, Rush }
import ./sim/traffic { Habits, Reweighing, wheelchair_weight }

fn car_of(capacity: Int) -> CarSpec { CarSpec { capacity, start_floor: 0 } }

// Someone on floor 2, who turns up below a crowd on floor 5. They're all going to floor 0.
fn below_a_crowd(weight: Int) -> List<Queue> {
  var below = Queue { ..Queue(2, 0, [weight]), gap: 24h }
  below.front.appears_at = at(30)
  [Queue(5, 0, [75]), below]
}

test "someone below a crowd gets in, though each car arrives 25 kg short of full" {
  settings = Settings { full_percent: each(80, 99, 100) }
  referee = Referee.new(6, List.filled(each(1..=4), car_of(1600)), settings)
  queuing = Queuing { presses_again_after: each(0s, 10s, 30s), steps_in_and_out: each(false, true) }
  var rush = Rush(referee, below_a_crowd(75), queuing)
  rush.expect_waits_within(3m)
}

test "someone below a crowd gets in, though they need more of a small car than it keeps free" {
  var rush = Rush(Referee.new(6, [car_of(290)], Settings {}), below_a_crowd(each(75, 290)))
  rush.expect_waits_within(3m)
}

test "a car with a trolley left in it doesn't keep another from coming" {
  cars = [CarSpec { capacity: 1600, start_floor: 2 }, car_of(1600)]
  var referee = Referee.new(6, cars, Settings { full_percent: 100 })
  referee.tell(0, :weighed(1550))
  var rush = Rush(referee, below_a_crowd(75), Queuing { presses_again_after: each(0s, 10s) })
  rush.expect_waits_within(3m)
}

test "no floor is starved when riders only press once the doors have shut" {
  (fleet, queues) = each(
    (2, [Queue(2, 1, [75]), Queue.wheelchairs(1, 2), Queue(0, 1, [75])]),
    (3, [Queue(0, 2, [75]), Queue(2, 0, [75]), Queue.wheelchairs(1, 2)]),
  )

  cars = List.filled(fleet, CarSpec { ..car_of(1000), wheelchair_space: wheelchair_weight })
  var rush = Rush(Referee.new(3, cars, Settings {}), queues, habits: Habits { presses_late: true })
  rush.expect_waits_within(10m)
}

fn pick<T: Plain>(edit rng: random.Rng, choices: [T]) -> T { choices[rng.below(choices.size)] }

fn any_settings(edit rng: random.Rng) -> Settings {
  Settings {
    dwell: pick(edit rng, [1s, 4s, 8s]),
    wheelchair_dwell: pick(edit rng, [1s, 12s]),
    floor_time: pick(edit rng, [1s, 2s, 10s]),
    stop_time: pick(edit rng, [1s, 14s]),
    full_percent: pick(edit rng, [1, 50, 80, 95, 100, 100]),
    long_wait: pick(edit rng, [1s, 30s, 90s, 5m]),
    stall_time: pick(edit rng, [15s, 30s, 60s, 1h]),
    demand_half_life: pick(edit rng, [1s, 2m, 1h]),
    send_empty_car: pick(edit rng, [false, true]),
  }
}

// The first car can always take a wheelchair.
fn any_cars(edit rng: random.Rng, floors: Int) -> List<CarSpec> {
  List.filled_by(1 + rng.below(4), index => CarSpec {
    capacity: pick(edit rng, [320, 630, 1000, 1600]),
    start_floor: rng.below(floors),
    wheelchair_space: if index == 0 or rng.below(2) == 0 { wheelchair_weight } else { 0 },
  })
}

fn any_queue(edit rng: random.Rng, from: Int, to: Int, wheelchair_odds: Int) -> Queue {
  weights = List.filled_by(1 + rng.below(5), _ => 30 + rng.below(120))
  gap = pick(edit rng, [0s, 0s, 0s, 4s, 1m])
  is_for_wheelchairs = rng.below(wheelchair_odds) == 0
  queue = if is_for_wheelchairs { Queue.wheelchairs(from, to) } else { Queue(from, to, weights) }
  Queue { ..queue, gap }
}

fn any_queues(edit rng: random.Rng, floors: Int) -> List<Queue> {
  var queues = List<Queue>()
  for _ in 0..2 + rng.below(6) {
    from = rng.below(floors)
    to = pick(edit rng, [0, 0, floors - 1, rng.below(floors)])
    queue = any_queue(edit rng, from, to, wheelchair_odds: 6)
    if to != from and not queues.any(other => other.call() == queue.call()) { queues.push(queue) }
  }

  queues
}

// Has most cars skip some floors.
fn with_any_skips(edit rng: random.Rng, take car: CarSpec, floors: Int) -> CarSpec {
  other_floor = (car.start_floor + 1 + rng.below(floors - 1)) % floors
  odds = pick(edit rng, [0, 1, 2, 3])
  for floor in 0..floors {
    if floor != car.start_floor and floor != other_floor and rng.below(4) < odds {
      car.skips.push(floor)
    }
  }

  car
}

// Most of these name their destinations, and many share a floor.
fn any_named_queues(edit rng: random.Rng, floors: Int) -> List<Queue> {
  busy_floor = pick(edit rng, [0, floors - 1, rng.below(floors)])
  var queues = List<Queue>()
  for _ in 0..2 + rng.below(8) {
    from = pick(edit rng, [busy_floor, rng.below(floors)])
    to = (from + 1 + rng.below(floors - 1)) % floors
    var queue = any_queue(edit rng, from, to, wheelchair_odds: 4)
    if rng.below(6) != 0 { queue.front.names_destination = true }
    if not queues.any(other => other.call() == queue.call()) { queues.push(queue) }
  }

  queues
}

// Adds a crowd at each end of the building, bound for the other, and some wheelchairs anywhere.
fn with_two_crowds(edit rng: random.Rng, queues: [Queue], floors: Int) -> List<Queue> {
  from = rng.below(floors)
  wheelchairs = Queue.wheelchairs(from, (from + 1 + rng.below(floors - 1)) % floors)
  added = [Queue(0, floors - 1, [75]), Queue(floors - 1, 0, [75]), Queue { ..wheelchairs, gap: 1m }]
  added + queues.filter(queue => not added.any(other => other.call() == queue.call()))
}

// Returns true if the car suits the queue, and has room for each of them beside what stays in it.
fn could_carry(referee: Referee, car: SeenCar, queue: Queue) -> Bool {
  referee.suits(car, queue.call())
    and referee.has_room(car, queue.call())
    and queue.weights.all(weight => car.load + weight <= car.capacity)
}

fn expect_everyone_gets_in(
  seed: u64,
  is_slow: Bool = false,
  has_attendant: Bool = false,
  has_freight: Bool = false,
  presses_late: Bool = false,
  empty_load: Int = 0,
  pushes_in: Bool = false,
  has_skips: Bool = false,
  weighs_late: Bool = false,
  has_two_crowds: Bool = false,
  shares_doorway: Bool = false,
  reweighs_by: Int? = none,
  has_only_trolleys: Bool = false,
) {
  var rng = random.new(seed)
  floors = 3 + rng.below(4)
  cars = any_cars(edit rng, floors)
    .map(car => CarSpec { ..car, empty_load: min(empty_load, car.capacity - car.wheelchair_space) })
    .map(car => if has_skips { with_any_skips(edit rng, car, floors) } else { car })

  // README.md has no limit for a wheelchair whose time runs out between one rider and the next.
  var settings = any_settings(edit rng)
  if is_slow and pushes_in {
    settings.wheelchair_dwell = max(settings.wheelchair_dwell, 3s)
  }

  var referee = Referee.new(floors, cars, settings)

  // Any car may have an attendant who never gets out, and any but the first may have a trolley.
  for car in 1..referee.cars.size {
    load = pick(edit rng, [80, referee.cars[car].capacity - 10 - rng.below(100)])
    if rng.below(4) == 0 { referee.tell(car, :weighed(load)) }
  }

  if has_attendant { referee.tell(0, :weighed(80)) }
  if has_only_trolleys {
    for car in 0..cars.size {
      referee.tell(car, :weighed(cars[car].capacity * pick(edit rng, [45, 50, 50, 60, 75]) / 100))
    }
  }

  queuing = Queuing {
    presses_again_after: pick(edit rng, [0s, 10s, 30s]),
    steps_in_and_out: pick(edit rng, [false, true]),
    pushes_in,
  }

  var queues = if has_skips {
    any_named_queues(edit rng, floors)
  } else {
    any_queues(edit rng, floors)
  }

  if has_two_crowds { queues = with_two_crowds(edit rng, queues, floors) }
  for edit queue in queues {
    queue.is_left_out = not referee.cars.any(car => could_carry(referee, car, queue))
  }

  // Someone presses each of some buttons and walks away, a while before anyone else turns up there.
  if has_only_trolleys {
    for edit queue in queues {
      if rng.below(2) == 0 { continue }
      referee.press(queue.call())
      queue.front.appears_at += 1s * (20 + rng.below(100))
    }
  }

  // One queue has loads that are too big for any car.
  if has_freight and not queues.is_empty() { queues[rng.below(queues.size)].is_left_out = true }

  // This is README.md's limit. A round takes each floor both ways, with two stops.
  leaving: Leaving = if weighs_late {
    :slowly_and_weighed_late
  } else if is_slow {
    :slowly
  } else {
    :together
  }

  reweighing: Reweighing = if reweighs_by is some(error) { :flickers(error) } else { :nothing }
  var rush =
    Rush(referee, queues, queuing, leaving, Habits { presses_late, reweighing, shares_doorway })
  most_riders = (cars.map(car => car.capacity).max() else 0) / 75
  crowd_time = if is_slow { 2s * most_riders * 2 } else { 0s }
  round = 4s * floors + (6s + crowd_time + max(settings.dwell, settings.wheelchair_dwell)) * 2
  rush.expect_waits_within(
    (settings.long_wait + queuing.presses_again_after + round * (queues.size + 1)) * 2
  )
}

test "everyone gets in, whatever the settings, the cars and the weights" (seed: u64) {
  expect_everyone_gets_in(seed)
}

test "everyone gets in, though people are slow to get out" (seed: u64) {
  expect_everyone_gets_in(seed, is_slow: true)
}

test "everyone gets in, though people are slow enough to stall cars that weigh late" (
  seed: u64,
  presses_late: Bool,
  has_skips: Bool,
) {
  expect_everyone_gets_in(
    seed,
    is_slow: true,
    presses_late: presses_late,
    has_skips: has_skips,
    weighs_late: true,
  )
}

test "everyone that a car could take gets in, though no car may ever be empty" (seed: u64) {
  expect_everyone_gets_in(seed, has_attendant: true)
}

test "wheelchairs get in beside an attendant that the planner allowed for" (seed: u64) {
  expect_everyone_gets_in(seed, has_attendant: true, empty_load: each(80, 1600))
}

test "everyone else gets in, though someone who never fits keeps pressing" (seed: u64) {
  expect_everyone_gets_in(seed, has_attendant: each(false, true), has_freight: true)
}

test "everyone gets in, though riders only press once the doors have shut" (seed: u64) {
  expect_everyone_gets_in(seed, is_slow: each(false, true), presses_late: true)
}

test "a car with a trolley doesn't take a call back while it's open for another" {
  expect_everyone_gets_in(each(28, 1508))
}

test "two cars with trolleys don't take turns to open in vain" { expect_everyone_gets_in(14185) }

test "cars that stall at each busy stop don't hand a call around forever" {
  expect_everyone_gets_in(45182)
}

test "cars that slow people stall don't hand a call around forever" {
  expect_everyone_gets_in(each(12, 556, 1685, 1981), is_slow: true, weighs_late: each(false, true))
}

test "a car with a trolley doesn't use a call up while a roomier one is stalled" {
  expect_everyone_gets_in(
    each(1138, 2052, 5973, 8542, 33954),
    is_slow: true,
    weighs_late: each(false, true),
  )
}

test "a roomy car that found nobody doesn't make every car seem too tight" {
  expect_everyone_gets_in(each(17719, 35072, 43806, 81731), is_slow: true)
}

test "a car that's pressed for in vain still takes those who are going the other way" {
  expect_everyone_gets_in(each(60917, 110312, 158833))
}

test "a wheelchair that never fits doesn't hold a car until it stalls" {
  expect_everyone_gets_in(each(55, 875), has_freight: true)
}

test "someone who never fits doesn't outrank everyone, though each car comes with a rider" {
  expect_everyone_gets_in(35848, has_freight: true)
}

test "the others get in during a short dwell after a wheelchair, while another car is emptying" {
  expect_everyone_gets_in(each(19553, 30988), is_slow: true, has_freight: true)
}

test "a stream of wheelchairs doesn't keep out the others at its floor" {
  cars = [CarSpec { ..car_of(each(320, 1600)), wheelchair_space: wheelchair_weight }]
  referee = Referee.new(3, cars, Settings { full_percent: each(1, 80) })
  queuing = Queuing { presses_again_after: each(0s, 30s) }
  var rush = Rush(referee, [Queue.wheelchairs(2, 0), Queue(2, 0, [75])], queuing)
  rush.expect_waits_within(4m)
}

test "a wheelchair that gets in doesn't hide that the others there didn't fit" {
  expect_everyone_gets_in(each(14358, 57311))
}

test "the others get in, and the car leaves, though the wheelchair button is pressed in vain" {
  settings = Settings { send_empty_car: false, wheelchair_dwell: each(1s, 12s, 59s) }
  cars = [CarSpec { ..car_of(1000), wheelchair_space: wheelchair_weight }]
  var referee = Referee.new(3, cars, settings)
  referee.tell(0, :weighed(each(0, 80, 700)))

  in_vain = Queue { ..Queue.wheelchairs(1, 0), is_left_out: true }
  queues = [Queue(1, 0, [75]), in_vain, Queue(1, 2, [75]), Queue(2, 0, [75])]
  var rush = Rush(referee, queues, Queuing { presses_again_after: each(0s, 10s, 30s) })
  rush.expect_waits_within(10m)
}

test "everyone that a car suits gets in, whatever floors the cars skip" (seed: u64) {
  expect_everyone_gets_in(seed, pushes_in: each(false, true), has_skips: true)
}

test "everyone gets in with skips, though people are slow or press late" (seed: u64) {
  is_slow = each(false, true)
  expect_everyone_gets_in(seed, is_slow: is_slow, presses_late: not is_slow, has_skips: true)
}

test "everyone else gets in with skips, an attendant and someone who never fits" (seed: u64) {
  expect_everyone_gets_in(seed, has_attendant: true, has_freight: true, has_skips: true)
}

test "turns that another car keeps earning don't use up the only car for a wheelchair" {
  expect_everyone_gets_in(1402, presses_late: true, pushes_in: true, has_skips: true)
  expect_everyone_gets_in(10667041646557196280, pushes_in: true, has_skips: true)
}

test "a tight car that keeps opening in vain doesn't shut out the only one that's roomy enough" {
  expect_everyone_gets_in(33502, is_slow: each(false, true), has_skips: true)
  expect_everyone_gets_in(20453, is_slow: true, has_skips: true)
}

test "a tight car that keeps coming for another destination doesn't put off a missed call forever" {
  expect_everyone_gets_in(54813, is_slow: true, presses_late: true, has_skips: true)
}

test "wheelchairs get in, though riders are slow to get out and crowds push in" (seed: u64) {
  expect_everyone_gets_in(seed, is_slow: true, pushes_in: true, has_two_crowds: true)
}

test "a wheelchair's time doesn't run out at every visit, while riders are getting out" {
  expect_everyone_gets_in(1169000073991494542, is_slow: true, pushes_in: true, has_two_crowds: true)
}

test "everyone gets in, however the load is reported before riders press late" (
  seed: u64,
  shares_doorway: Bool,
) {
  expect_everyone_gets_in(
    seed,
    is_slow: shares_doorway,
    presses_late: true,
    has_two_crowds: true,
    shares_doorway: shares_doorway,
    reweighs_by: if shares_doorway { none } else { Int(seed % 2) },
  )
}

test "riders who are weighed again before they press aren't taken for a trolley" {
  expect_everyone_gets_in(254, presses_late: true, has_two_crowds: true, reweighs_by: each(0, 1))
}

test "everyone gets in, though every car has a trolley and some people walk away" (
  seed: u64,
  presses_late: Bool,
  has_skips: Bool,
) {
  expect_everyone_gets_in(
    seed,
    presses_late: presses_late,
    has_skips: has_skips,
    has_only_trolleys: true,
  )
}

test "a car with a trolley keeps room for a call that it missed" {
  expect_everyone_gets_in(85899346170, has_only_trolleys: true)
}

test "a missed call's car comes with room, though riders press once it has set off the other way" {
  seed: u64 = each(4376, 12943, 15104, 40625)
  expect_everyone_gets_in(seed, presses_late: true, has_only_trolleys: true)
  expect_everyone_gets_in(1079, presses_late: true, has_skips: true, has_only_trolleys: true)
}

test "a tight car that takes others doesn't use up the turn of a missed call that it passes over" {
  seed: u64 = each(4150, 12043, 36539, 54104)
  expect_everyone_gets_in(seed, has_skips: true, has_only_trolleys: true)
}
