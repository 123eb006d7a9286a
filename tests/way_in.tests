// Crowds that name their destinations, and get in turn into the first car that will carry them.

import /src/call { Call }
import /src/settings { CarSpec, Settings }
import ./referee { Referee, SeenCar }

const weight = 75

data Person { from: Int, to: Int, appears_at: Moment }

fn Person.call(self) -> Call { Call { floor: @from, direction: :up, destination: @to } }

data Ride { person: Person, car: Int, began_at: Moment }

data Arrival {
  referee: Referee,
  queues: Map<Call, Deque<Person>> = Map(),
  riders: List<List<Person>>,
  rides: List<Ride> = [],
  delivered: Int = 0,
}

fn at(seconds: Int) -> Moment { Moment.from_seconds(seconds) }

fn car_that_skips(take skips: List<Int>) -> CarSpec {
  CarSpec { capacity: 1600, start_floor: 0, wheelchair_space: 450, skips }
}

// Returns people who come to floor 0 over ten minutes, evenly for these floors.
fn crowd_for(floors: [Int], size: Int) -> List<Person> {
  List.filled_by(size, i => Person {
    from: 0,
    to: floors[i % floors.size],
    appears_at: Moment.epoch() + 10m * i / size,
  })
}

// Runs with a tick each second, until everyone has arrived.
fn carry_in(floors: Int, cars: [CarSpec], people: [Person]) -> Arrival {
  var arrival = Arrival {
    referee: Referee.new(floors, cars, Settings {}),
    riders: List.filled(cars.size, List<Person>()),
  }

  for person in people.sorted_by(each => each.appears_at) {
    arrival.queues.get_or_insert(person.call(), Deque()).push_back(person)
  }

  while arrival.delivered < people.size {
    expect arrival.referee.now < at(2 * 60 * 60)
    arrival.pass_a_second()
  }

  arrival
}

// It takes a second to get in or out. A car takes two to do as it's told.
fn Arrival.pass_a_second(edit self) {
  for call in @queues.keys() {
    has_a_car = @referee.cars.any(car => lets_in(car, call))
    if @front_of(call) is not none and not @referee.calls.has(call) and not has_a_car {
      @referee.press(call)
    }
  }

  for car in 0..@riders.size {
    if (@referee.now - Moment.epoch()).seconds() % 2 == 0 { @referee.finish_task(car) }
    _ = @let_out(car) or @let_in(car)
  }

  @referee.wait(1s)
}

fn lets_in(car: SeenCar, call: Call) -> Bool {
  car.lets_in(call.need)
    and (car.floor, car.direction) == (call.floor, call.direction)
    and call.destination is some(floor)
    and car.served.has(floor)
    and car.load + weight <= car.capacity
}

fn Arrival.front_of(self, call: Call) -> Person? {
  front = try @queues[call].first()
  if front.appears_at <= @referee.now { front } else { none }
}

// Returns true if someone gets out.
fn Arrival.let_out(edit self, car: Int) -> Bool {
  seen = @referee.cars[car]
  if seen.doors_are_shut or seen.task is not none { return false }
  place = @riders[car].find_where(rider => rider.to == seen.floor) else return false
  _ = @riders[car].remove(place)
  @delivered += 1
  @use_doorway(car)
  true
}

// Returns true if someone gets in.
fn Arrival.let_in(edit self, car: Int) -> Bool {
  fronts = @queues.keys()
    .filter(call => lets_in(@referee.cars[car], call))
    .filter_map(call => @front_of(call))
  person: Person = fronts.min_by(each => each.appears_at) else return false
  _ = @queues[person.call()].pop_front()
  @riders[car].push(person)
  @rides.push(Ride { person, car, began_at: @referee.now })
  @use_doorway(car)
  @referee.tell(car, :pressed(person.to))
  true
}

fn Arrival.use_doorway(edit self, car: Int) {
  @referee.tell(car, :blocked)
  @referee.tell(car, :weighed(@riders[car].size * weight))
}

fn Arrival.ride_of(self, person: Person) -> Ride {
  @rides.first_where(ride => ride.person == person) else panic("everyone has arrived")
}

test "a crowd for the upper deck keeps nobody from the low cars, or from the service car" {
  (low, express) = (car_that_skips([4, 5]), car_that_skips([1, 2, 3]))
  to_floor_2 = Person { from: 0, to: 2, appears_at: at(120) }
  from_floor_2 = Person { from: 2, to: 5, appears_at: at(120) }
  arrival = carry_in(
    6,
    [low, low, express, express, car_that_skips([])],
    crowd_for([4, 5], 1500) + [to_floor_2, from_floor_2],
  )

  expect arrival.ride_of(to_floor_2).began_at <= at(120) + 2m
  expect arrival.ride_of(from_floor_2).began_at <= at(120) + 5m
  expect arrival.ride_of(from_floor_2).car == 4
}

test "a bank that's split between low and high floors clears a crowd sooner" {
  crowd = crowd_for([1, 2, 3, 4, 5, 6, 7, 8, 9], 2000)
  (low, high) = (car_that_skips([6, 7, 8, 9]), car_that_skips([1, 2, 3, 4, 5]))
  split = carry_in(10, List.filled(4, low) + List.filled(4, high), crowd)
  whole = carry_in(10, List.filled(8, car_that_skips([])), crowd)
  expect split.referee.now < whole.referee.now
}
