// Rushes on six floors, in which each instruction takes 2 s, and so does each person who goes
// through the doors. The crowd pushes ahead of a wheelchair whenever it may.

import random
import /src/call { Call }
import /src/direction { Direction }
import /src/settings { CarSpec, Settings }
import ./fixtures { at, big_lift, lift }
import ./referee { Referee }
import ./sim/crowd { Crowd, Pace }
import ./sim/traffic { Habits, Person }

const pace = Pace { tasks_end: :after_two_seconds, doorway_time: 2s }

// Returns people who turn up together, and go to the same floor.
fn party(size: Int, from: Int, to: Int, appears_at: Moment = at(0)) -> List<Person> {
  List.filled(size, Person { from, to, appears_at })
}

fn wheelchair_user(from: Int, to: Int, appears_at: Moment) -> Person {
  Person { from, to, appears_at }.in_wheelchair()
}

fn two_crowds(fleet: Int, settings: Settings = Settings {}, habits: Habits = Habits {}) -> Crowd {
  referee = Referee.new(6, List.filled(fleet, lift), settings)
  Crowd(referee, pace, party(750, 0, 5) + party(750, 5, 0), habits)
}

test "a wheelchair gets the doorway once the riders are out, with crowds going both ways" {
  var crowd = two_crowds(each(1..=4), Settings { send_empty_car: false })
  expect crowd.wait_of(wheelchair_user(0, 5, at(300))) <= 120s
  expect crowd.traffic.referee.wheelchair_answers.size == 1
}

fn any_trip(edit rng: random.Rng) -> (Int, Int) {
  from = rng.below(6)
  (from, (from + 1 + rng.below(5)) % 6)
}

test "the first car that answers a wheelchair takes it, however many get out first" (seed: u64) {
  var rng = random.new(seed)
  cars = List.filled_by(1 + rng.below(3), _ => CarSpec { ..lift, capacity: 630 + rng.below(3000) })
  settings = Settings {
    send_empty_car: rng.below(4) == 0,
    wheelchair_dwell: 1s * (3 + rng.below(20)),
  }

  // One crowd gets out where the wheelchair is waiting, and another is going its way.
  (from, to) = any_trip(edit rng)
  var crowd =
    Crowd(Referee.new(6, cars, settings), pace, party(750, from, to) + party(750, to, from))
  _ = crowd.wait_of(wheelchair_user(from, to, at(rng.below(400))))
  expect crowd.traffic.referee.wheelchair_answers.size <= 1
}

// Returns how long a wheelchair waits between two crowds, whose riders press late.
fn wait_between_crowds(fleet: Int, habits: Habits) -> Duration {
  var crowd = two_crowds(fleet, habits: Habits { ..habits, presses_late: true })
  crowd.wait_of(wheelchair_user(2, 0, at(300)))
}

test "room is kept for a wheelchair, though the load is reported again before riders press" {
  fleet = each(1..=4)
  wait = wait_between_crowds(fleet, Habits { reweighing: :reads_high(each(0, 1)) })
  expect wait < 300s and wait == wait_between_crowds(fleet, Habits {})
}

test "room is kept for a wheelchair, though people get in while others are getting out" {
  expect wait_between_crowds(each(1..=4), Habits { shares_doorway: true }) <= 300s
}

test "a car with a trolley still comes to a floor where someone pressed and walked away" {
  var referee = Referee.new(6, [lift], Settings {})
  person = Person { from: 2, to: 5, appears_at: at(40) }
  referee.tell(0, :weighed(each(800, 1000, 1200)))
  referee.press(person.call())

  var crowd = Crowd(referee, pace, party(750, 0, 5, at(30)))
  expect crowd.wait_of(person) <= 300s
}

test "someone who never fits beside the trolley doesn't keep the car from a crowd" {
  var referee = Referee.new(6, [lift], Settings {})
  referee.tell(0, :weighed(800))
  var crowd = Crowd(referee, pace, party(100, 0, 5))
  in_vain = Call { floor: 2, direction: each(Direction.all) }
  while not crowd.have_all_got_in() {
    expect crowd.now() < at(30 * 60)
    crowd.traffic.referee.press(in_vain)
    crowd.pass_a_second()
  }
}

test "a wheelchair gets an idle car at its floor or the next, ahead of one that's emptying there" {
  (idle, idle_floor) = (each(1, 0), each(1, 2))
  var cars = List.filled(2, big_lift)
  (cars[idle].start_floor, cars[idle].skips) = (idle_floor, [0])
  var crowd = Crowd(Referee.new(6, cars, Settings {}), pace, party(66, 0, 1))
  while crowd.now() < at(152) { crowd.pass_a_second() }

  emptying = crowd.traffic.referee.cars[1 - idle]
  expect emptying.floor == 1 and not emptying.doors_are_shut and emptying.load > 4500

  person = wheelchair_user(1, 5, at(152))
  crowd.traffic.referee.press(person.call())
  expect crowd.traffic.referee.calls[person.call()] == :assigned(idle)
  expect crowd.traffic.referee.cars[idle].task == if idle_floor == 1 { :open } else { :move(:down) }
  expect crowd.wait_of(person) == if idle_floor == 1 { 2s } else { 6s }
}

test "no wheelchair waits for a car to empty beside an idle one, whatever the times" (seed: u64) {
  var rng = random.new(seed)
  settings = Settings {
    floor_time: 1s * (1 + rng.below(20)),
    stop_time: 1s * (1 + rng.below(20)),
    send_empty_car: rng.below(2) == 0,
  }

  // The idle car is out of service until a while before the wheelchair calls, or a while after.
  ((from, to), idle) = (any_trip(edit rng), rng.below(2))
  person = wheelchair_user(to, from, at(8 + rng.below(8)))
  back_at = at(rng.below(24))
  var cars = List.filled(2, CarSpec { ..big_lift, start_floor: from })
  cars[idle].start_floor = (to + rng.below(3) - 1).clamp(0, 5)
  var crowd = Crowd(Referee.new(6, cars, settings), pace, [person])
  crowd.traffic.referee.tell(idle, :out_of_service)
  crowd.traffic.referee.tell(1 - idle, :pressed(to))
  crowd.traffic.referee.tell(1 - idle, :weighed(66 * 75))
  crowd.traffic.riders[1 - idle] = party(66, from, to)

  while not crowd.have_all_got_in() {
    if crowd.now() == back_at { crowd.traffic.referee.tell(idle, :in_service) }
    expect crowd.now() <= max(person.appears_at, back_at) + 7s
    crowd.pass_a_second()
  }
}
