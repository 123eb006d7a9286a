// Rushes on six floors, in which each instruction takes 2 s, and so does each person who goes
// through the doors. The crowd pushes ahead of a wheelchair whenever it may.

import random
import /src/call { Call, Need }
import /src/direction { Direction }
import /src/settings { CarSpec, Settings }
import ./referee { Referee, SeenCar }

// People who turn up together, and go to the same floor.
data Party {
  from: Int,
  to: Int,
  size: Int = 1,
  need: Need = :standard,
  appears_at: Moment = Moment.epoch(),
}

fn Party.call(self) -> Call {
  direction: Direction = if @to > @from { :up } else { :down }
  Call { floor: @from, direction, need: @need }
}

fn Party.weight_each(self) -> Int {
  if @need is :wheelchair { 250 } else { 75 }
}

fn Party.may_get_into(self, car: SeenCar) -> Bool {
  car.lets_in(@need)
    and (car.floor, car.direction) == (@from, @call().direction)
    and car.load + @weight_each() <= car.capacity
}

data Habits {
  // Whether riders only press their floors once the doors have shut.
  presses_late: Bool = false,
  // If the load is reported again as soon as the doors have shut, how much higher it reads then.
  reweighs_by: Int? = none,
  // Whether one person can get in while another gets out.
  shares_doorway: Bool = false,
}

data Rider { to: Int, weight: Int }
data Cabin { riders: List<Rider> = [], doorway_free_at: Moment = Moment.epoch() }

data Hall {
  referee: Referee,
  parties: List<Party>,
  cabins: List<Cabin>,
  habits: Habits = Habits {},
}

fn Hall.new(take referee: Referee, take parties: List<Party>) -> Hall {
  Hall { cabins: List.filled(referee.cars.size, Cabin {}), referee, parties }
}

// Adds someone to the rush, and returns how long they wait to get in.
fn Hall.wait_of(edit self, person: Party) -> Duration {
  @parties.push(person)
  loop {
    @act()
    waited = @referee.now - person.appears_at
    if @parties[@parties.size - 1].size == 0 { return waited }
    expect waited < 3h
    @referee.wait(1s)
  }
}

fn Hall.act(edit self) {
  for party in @parties {
    if @needs_to_press(party) { @referee.press(party.call()) }
  }

  for car in 0..@cabins.size {
    if @referee.now >= @referee.cars[car].told_at + 2s { @finish_task(car) }
    seen = @referee.cars[car]
    if seen.doors_are_shut or seen.task is not none { continue }
    if @referee.now < @cabins[car].doorway_free_at { continue }
    if not @let_out(car) or @habits.shares_doorway { @let_in(car) }
  }
}

fn Hall.finish_task(edit self, car: Int) {
  was_closing = @referee.cars[car].task == :close
  @referee.finish_task(car)
  if not was_closing { return }

  load = @referee.cars[car].load
  if @habits.reweighs_by is some(error) {
    // An empty car that read any higher would have no room for a wheelchair.
    @referee.tell(car, :weighed(if load == 0 { 0 } else { load + error }))
  }

  if @habits.presses_late {
    for floor in Set.of(@cabins[car].riders.map(rider => rider.to)) {
      @referee.tell(car, :pressed(floor))
    }
  }

  if @referee.cars[car].load != load { @referee.tell(car, :weighed(load)) }
}

fn Hall.is_waiting(self, party: Party) -> Bool {
  party.size > 0 and party.appears_at <= @referee.now
}

// A wheelchair user only counts on a car that's kept for them.
fn Hall.needs_to_press(self, party: Party) -> Bool {
  has_a_car = @referee.cars.any(car => {
    party.may_get_into(car) and (party.need is :standard or car.audience == :wheelchairs_only)
  })

  @is_waiting(party) and not @referee.calls.has(party.call()) and not has_a_car
}

// Returns true if someone gets out.
fn Hall.let_out(edit self, car: Int) -> Bool {
  floor = @referee.cars[car].floor
  place = @cabins[car].riders.find_where(rider => rider.to == floor) else return false
  rider = @cabins[car].riders.remove(place)
  @use_doorway(car, -rider.weight)
  true
}

// Earlier parties push ahead of later ones.
fn Hall.let_in(edit self, car: Int) {
  seen = @referee.cars[car]
  first = @parties.find_where(each => @is_waiting(each) and each.may_get_into(seen)) else return
  rider = Rider { to: @parties[first].to, weight: @parties[first].weight_each() }
  @parties[first].size -= 1
  @cabins[car].riders.push(rider)
  @use_doorway(car, rider.weight)
  if not @habits.presses_late { @referee.tell(car, :pressed(rider.to)) }
}

fn Hall.use_doorway(edit self, car: Int, change: Int) {
  @cabins[car].doorway_free_at = @referee.now + 2s
  @referee.tell(car, :blocked)
  @referee.tell(car, :weighed(@referee.cars[car].load + change))
}

const lift = CarSpec { capacity: 1600, start_floor: 0, wheelchair_space: 450 }

fn at(seconds: Int) -> Moment { Moment.from_seconds(seconds) }

fn two_crowds(fleet: Int, settings: Settings = Settings {}) -> Hall {
  crowds = [Party { from: 0, to: 5, size: 750 }, Party { from: 5, to: 0, size: 750 }]
  Hall(Referee.new(6, List.filled(fleet, lift), settings), crowds)
}

test "a wheelchair gets the doorway once the riders are out, with crowds going both ways" {
  var hall = two_crowds(each(1..=4), Settings { send_empty_car: false })
  expect hall.wait_of(Party { from: 0, to: 5, need: :wheelchair, appears_at: at(300) }) <= 120s
  expect hall.referee.wheelchair_answers.size == 1
}

fn any_trip(edit rng: random.Rng) -> Party {
  from = rng.below(6)
  Party { from, to: (from + 1 + rng.below(5)) % 6 }
}

test "the first car that answers a wheelchair takes it, however many get out first" (seed: u64) {
  var rng = random.new(seed)
  cars = List.filled_by(1 + rng.below(3), _ => CarSpec { ..lift, capacity: 630 + rng.below(3000) })
  settings = Settings {
    send_empty_car: rng.below(4) == 0,
    wheelchair_dwell: 1s * (3 + rng.below(20)),
  }

  // One crowd gets out where the wheelchair is waiting, and another is going its way.
  trip = any_trip(edit rng)
  crowds = [Party { ..trip, size: 750 }, Party { from: trip.to, to: trip.from, size: 750 }]
  var hall = Hall(Referee.new(6, cars, settings), crowds)
  _ = hall.wait_of(Party { ..trip, need: :wheelchair, appears_at: at(rng.below(400)) })
  expect hall.referee.wheelchair_answers.size <= 1
}

// Returns how long a wheelchair waits between two crowds, whose riders press late.
fn wait_between_crowds(fleet: Int, habits: Habits) -> Duration {
  var hall = two_crowds(fleet)
  hall.habits = Habits { ..habits, presses_late: true }
  hall.wait_of(Party { from: 2, to: 0, need: :wheelchair, appears_at: at(300) })
}

test "room is kept for a wheelchair, though the load is reported again before riders press" {
  fleet = each(1..=4)
  wait = wait_between_crowds(fleet, Habits { reweighs_by: each(0, 1) })
  expect wait < 300s and wait == wait_between_crowds(fleet, Habits {})
}

test "so it is if people get in while others are getting out" {
  expect wait_between_crowds(each(1..=4), Habits { shares_doorway: true }) <= 300s
}

test "a car with a trolley still comes to a floor where someone pressed and walked away" {
  var referee = Referee.new(6, [lift], Settings {})
  person = Party { from: 2, to: 5, appears_at: at(40) }
  referee.tell(0, :weighed(each(800, 1000, 1200)))
  referee.press(person.call())

  var hall = Hall(referee, [Party { from: 0, to: 5, size: 750, appears_at: at(30) }])
  expect hall.wait_of(person) <= 300s
}

test "someone who never fits beside the trolley doesn't keep the car from a crowd" {
  var referee = Referee.new(6, [lift], Settings {})
  referee.tell(0, :weighed(800))
  var hall = Hall(referee, [Party { from: 0, to: 5, size: 100 }])
  in_vain = Call { floor: 2, direction: each(Direction.all) }
  while hall.parties[0].size > 0 {
    expect hall.referee.now < at(30 * 60)
    hall.referee.press(in_vain)
    hall.act()
    hall.referee.wait(1s)
  }
}

test "a wheelchair gets an idle car at its floor or the next, ahead of one that's emptying there" {
  (idle, idle_floor) = (each(1, 0), each(1, 2))
  var cars = List.filled(2, CarSpec { ..lift, capacity: 5000 })
  (cars[idle].start_floor, cars[idle].skips) = (idle_floor, [0])
  var hall = Hall(Referee.new(6, cars, Settings {}), [Party { from: 0, to: 1, size: 66 }])
  while hall.referee.now < at(152) {
    hall.act()
    hall.referee.wait(1s)
  }

  emptying = hall.referee.cars[1 - idle]
  expect emptying.floor == 1 and not emptying.doors_are_shut and emptying.load > 4500

  person = Party { from: 1, to: 5, need: :wheelchair, appears_at: at(152) }
  hall.referee.press(person.call())
  expect hall.referee.calls[person.call()] == :assigned(idle)
  expect hall.referee.cars[idle].task == if idle_floor == 1 { :open } else { :move(:down) }
  expect hall.wait_of(person) == if idle_floor == 1 { 2s } else { 6s }
}

test "no wheelchair waits for a car to empty beside an idle one, whatever the times" (seed: u64) {
  var rng = random.new(seed)
  settings = Settings {
    floor_time: 1s * (1 + rng.below(20)),
    stop_time: 1s * (1 + rng.below(20)),
    send_empty_car: rng.below(2) == 0,
  }

  // The idle car is out of service until a while before the wheelchair calls, or a while after.
  (trip, idle) = (any_trip(edit rng), rng.below(2))
  person = Party {
    from: trip.to,
    to: trip.from,
    need: :wheelchair,
    appears_at: at(8 + rng.below(8)),
  }

  back_at = at(rng.below(24))
  var cars = List.filled(2, CarSpec { ..lift, capacity: 5000, start_floor: trip.from })
  cars[idle].start_floor = (trip.to + rng.below(3) - 1).clamp(0, 5)
  var hall = Hall(Referee.new(6, cars, settings), [])
  hall.referee.tell(idle, :out_of_service)
  hall.referee.tell(1 - idle, :pressed(trip.to))
  hall.referee.tell(1 - idle, :weighed(66 * 75))
  hall.cabins[1 - idle].riders = List.filled(66, Rider { to: trip.to, weight: 75 })

  hall.parties.push(person)
  while hall.parties[0].size > 0 {
    if hall.referee.now == back_at { hall.referee.tell(idle, :in_service) }
    hall.act()
    expect hall.referee.now <= max(person.appears_at, back_at) + 7s
    hall.referee.wait(1s)
  }
}
