// A crowd of a given size, which goes through each car's doors one at a time, with a tick each
// second. Whoever has waited longest goes first, but the others push ahead of a wheelchair whenever
// they may.

import /src/call { Call }
import ../fixtures { at }
import ../referee { Referee, SeenCar }
import ./traffic { Habits, Person, Traffic }

// When a car finishes what it's told to do.
pub type TaskEnd = after_two_seconds | at_even_seconds | as_soon_as_possible

// What differs from one crowd to another, apart from its people and their habits.
pub data Pace {
  tasks_end: TaskEnd,
  // How long each person takes to go through the doors.
  doorway_time: Duration,
  // Whether riders all get out at once instead, and never block the doorway.
  leaves_together: Bool = false,
  // Whether people press the standard button even while a car is open for them.
  keeps_pressing: Bool = false,
}

pub data Ride { person: Person, car: Int, began_at: Moment }

pub data Crowd {
  traffic: Traffic,
  pace: Pace,
  // Those who have yet to get in, including those who have yet to turn up.
  queues: Map<Call, Deque<Person>> = Map(),
  doorways_free_at: List<Moment>,
  rides: List<Ride> = [],
  // For how long any call was unservable.
  time_unservable: Duration = 0s,
}

pub fn Crowd.new(
  take referee: Referee,
  pace: Pace,
  people: [Person],
  habits: Habits = Habits {},
) -> Crowd {
  doorways_free_at = List.filled(referee.cars.size, Moment.epoch())
  var crowd = Crowd { traffic: Traffic(referee, habits), pace, doorways_free_at }
  for person in people.sorted_by(each => each.appears_at) { crowd.add(person) }
  crowd
}

// Puts someone at the back of their queue.
pub fn Crowd.add(edit self, person: Person) {
  @queues.get_or_insert(person.call(), Deque()).push_back(person)
}

pub fn Crowd.now(self) -> Moment { @traffic.referee.now }

pub fn Crowd.have_all_got_in(self) -> Bool { @queues.all((_, queue) => queue.is_empty()) }

pub fn Crowd.ride_of(self, person: Person) -> Ride {
  @rides.first_where(ride => ride.person == person) else panic("they should have got in")
}

// Runs until everyone has reached their floor.
pub fn Crowd.carry_everyone(edit self) {
  while not @have_all_got_in() or @traffic.riders.any(riders => not riders.is_empty()) {
    expect @now() < at(2 * 60 * 60)
    @pass_a_second()
  }
}

// Adds someone to the crowd, runs until they have got in, and returns how long they waited.
pub fn Crowd.wait_of(edit self, person: Person) -> Duration {
  @add(person)
  loop {
    @act()
    waited = @now() - person.appears_at
    if @queues[person.call()].is_empty() { return waited }
    expect waited < 3h
    @tick()
  }
}

pub fn Crowd.pass_a_second(edit self) {
  @act()
  @tick()
}

fn Crowd.tick(edit self) {
  @traffic.referee.wait(1s)
  if @traffic.referee.calls.any((_, status) => status == :unservable) { @time_unservable += 1s }
}

fn Crowd.act(edit self) {
  for person in @fronts() {
    if @needs_to_press(person) { @traffic.referee.press(person.call()) }
  }

  for car in 0..@doorways_free_at.size {
    if @is_task_over(@traffic.referee.cars[car]) { @traffic.finish_task(car) }
    if not @traffic.is_open(car) or @now() < @doorways_free_at[car] { continue }
    if not @let_out(car) or @traffic.habits.shares_doorway { @let_in(car) }
  }
}

// Returns whoever is at the front of each queue, if they have turned up.
fn Crowd.fronts(self) -> List<Person> {
  @queues.filter_map((_, queue) => queue.first()).filter(front => front.appears_at <= @now())
}

fn Crowd.needs_to_press(self, person: Person) -> Bool {
  not @traffic.referee.calls.has(person.call())
    and not @traffic.referee.cars.any(car => @counts_on(person, car))
}

// A wheelchair user only counts on a car that's kept for them.
fn Crowd.counts_on(self, person: Person, car: SeenCar) -> Bool {
  may_get_into(person, car) and match person.need {
    :standard => not @pace.keeps_pressing
    :wheelchair => car.audience == :wheelchairs_only
  }
}

fn may_get_into(person: Person, car: SeenCar) -> Bool {
  person.is_invited_into(car) and person.fits_in(car)
}

fn Crowd.is_task_over(self, car: SeenCar) -> Bool {
  match @pace.tasks_end {
    :after_two_seconds => @now() >= car.told_at + 2s
    :at_even_seconds => (@now() - Moment.epoch()).seconds() % 2 == 0
    :as_soon_as_possible => true
  }
}

// Returns true if someone gets out.
fn Crowd.let_out(edit self, car: Int) -> Bool {
  var weight = @traffic.take_one_out(car) else return false
  if @pace.leaves_together { weight += @traffic.take_all_out(car) } else { @block_doorway(car) }
  @traffic.report_change(car, -weight)
  true
}

fn Crowd.let_in(edit self, car: Int) {
  hopefuls = @fronts().filter(each => may_get_into(each, @traffic.referee.cars[car]))
  person: Person = hopefuls.min_by(each => (each.need is :wheelchair, each.appears_at)) else return
  _ = @queues[person.call()].pop_front()
  @rides.push(Ride { person, car, began_at: @now() })
  @block_doorway(car)
  @traffic.let_in(car, person)
}

fn Crowd.block_doorway(edit self, car: Int) {
  @doorways_free_at[car] = @now() + @pace.doorway_time
  @traffic.referee.tell(car, :blocked)
}
