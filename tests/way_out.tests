// Crowds that leave for floor 0, and push in ahead of wheelchair users whenever they may.

import random
import /src/call { Call, Need }
import /src/settings { CarSpec, Settings }
import ./referee { Referee }

data Person { floor: Int, appears_at: Moment, need: Need = :standard }

fn Person.call(self) -> Call { Call { floor: @floor, direction: :down, need: @need } }

fn Person.weight(self) -> Int {
  if @need is :wheelchair { 300 } else { 75 }
}

data Exit {
  referee: Referee,
  queues: Map<Call, Deque<Person>> = Map(),
  // How many people each car has, and their weight.
  riders: List<(Int, Int)>,
  delivered: Int = 0,
  // For how long any call was unservable.
  time_unservable: Duration = 0s,
}

const lift = CarSpec { capacity: 1600, start_floor: 5, wheelchair_space: 450 }

fn at(seconds: Int) -> Moment { Moment.from_seconds(seconds) }

// Runs with a tick each second, until everyone has reached floor 0.
fn carry_out(take referee: Referee, people: [Person]) -> Exit {
  var exit = Exit { riders: List.filled(referee.cars.size, (0, 0)), referee }
  for person in people.sorted_by(each => each.appears_at) {
    exit.queues.get_or_insert(person.call(), Deque()).push_back(person)
  }

  while exit.delivered < people.size {
    expect exit.referee.now < at(2 * 60 * 60)
    exit.pass_a_second()
  }

  exit
}

fn Exit.pass_a_second(edit self) {
  for call in @queues.keys() {
    has_own_car = call.need is :wheelchair
      and @referee.cars.any(car => car.floor == call.floor and car.kept_until is not none)
    if @is_waiting(call) and not @referee.calls.has(call) and not has_own_car {
      @referee.press(call)
    }
  }

  for car in 0..@riders.size {
    @referee.finish_task(car)
    @let_out(car)
    _ = @let_in(car, :standard) or @let_in(car, :wheelchair)
  }

  @referee.wait(1s)
  if @referee.calls.any((_, status) => status == :unservable) { @time_unservable += 1s }
}

fn Exit.is_waiting(self, call: Call) -> Bool {
  @queues.get(call) is some(queue)
    and queue.first() is some(front)
    and front.appears_at <= @referee.now
}

fn Exit.let_out(edit self, car: Int) {
  (seen, (count, weight)) = (@referee.cars[car], @riders[car])
  if seen.floor != 0 or seen.doors_are_shut or seen.task is not none or count == 0 { return }
  (@riders[car], @delivered) = ((0, 0), @delivered + count)
  @referee.tell(car, :weighed(seen.load - weight))
}

// Returns true if someone with this need gets in.
fn Exit.let_in(edit self, car: Int, need: Need) -> Bool {
  seen = @referee.cars[car]
  call = Call { floor: seen.floor, direction: :down, need }
  if not seen.lets_in(need) or not @is_waiting(call) { return false }

  person = @queues[call][0]
  if seen.load + person.weight() > seen.capacity { return false }
  _ = @queues[call].pop_front()
  @riders[car] = (@riders[car].0 + 1, @riders[car].1 + person.weight())
  @referee.tell(car, :blocked)
  @referee.tell(car, :weighed(seen.load + person.weight()))
  @referee.tell(car, :pressed(0))
  true
}

test "a wheelchair is served in a rush, though every car has an attendant" {
  var referee = Referee.new(6, List.filled(4, CarSpec { ..lift, empty_load: 80 }), Settings {})
  for car in 0..4 { referee.tell(car, :weighed(80)) }

  crowd = List.filled_by(600, i => Person { floor: [1, 2, 3, 5][i % 4], appears_at: at(3 * i) })
  exit = carry_out(referee, crowd + [Person { floor: 4, appears_at: at(60), need: :wheelchair }])
  [answer] = exit.referee.wheelchair_answers else panic("the call should be answered once")
  expect answer.at <= at(60) + 5m and answer.load == 80
}

test "a wheelchair gets into the first car that answers it, ahead of a thousand people" {
  crowd = List.filled(1000, Person { floor: 5, appears_at: at(0) })
  wheelchair = Person { floor: 5, appears_at: at(30), need: :wheelchair }
  exit = carry_out(Referee.new(6, [lift], Settings {}), crowd + [wheelchair])
  [answer] = exit.referee.wheelchair_answers else panic("the call should be answered once")
  expect answer.at <= at(30) + 2m
}

test "no call is unservable in an exit by two cars that take over a minute to fill" {
  crowd = List.filled_by(1500, i => Person { floor: 1 + i % 5, appears_at: at(i * 900 / 1500) })
  referee = Referee.new(6, List.filled(2, CarSpec { ..lift, capacity: 5000 }), Settings {})
  expect carry_out(referee, crowd).time_unservable == 0s
}

type Fleet = Int where 1 <= it <= 3

test "no crowd takes a wheelchair's car" (fleet: Fleet, send_empty_car: Bool, seed: u64) {
  var rng = random.new(seed)
  crowd =
    List.filled_by(100, _ => Person { floor: 3 + rng.below(3), appears_at: at(rng.below(60)) })
  wheelchair = Person { floor: 3 + rng.below(3), appears_at: at(rng.below(120)), need: :wheelchair }
  referee = Referee.new(6, List.filled(fleet, lift), Settings { send_empty_car })

  // They may get into some other car before any has answered them.
  expect carry_out(referee, crowd + [wheelchair]).referee.wheelchair_answers.size <= 1
}
