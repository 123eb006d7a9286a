// Queues that never run out, with a tick every 2 s. People take no time to get in. An answer is no
// use to someone who doesn't fit, so a wait here lasts until they have got in.

import /src/call { Call }
import ../referee { Referee }
import ./traffic { Habits, Person, Traffic, wheelchair_weight }

// The people behind one button, who all go to the same floor.
pub data Queue {
  // Whoever is next, who appears when they get to the front.
  front: Person,
  // Their weights, in a cycle.
  weights: List<Int>,
  // How long after one has got in the next turns up.
  gap: Duration = 0s,
  // Whether no car will do for them. They go on pressing, and mustn't hold up anyone else.
  is_left_out: Bool = false,
  carried: Int = 0,
  last_lit_at: Moment = Moment.epoch(),
}

pub fn Queue.new(from: Int, to: Int, take weights: List<Int>) -> Queue {
  Queue { front: Person { from, to, weight: weights[0] }, weights }
}

pub fn Queue.wheelchairs(from: Int, to: Int) -> Queue {
  Queue { front: Person { from, to }.in_wheelchair(), weights: [wheelchair_weight] }
}

pub fn Queue.call(self) -> Call { @front.call() }

fn Queue.move_up(edit self, now: Moment) {
  @carried += 1
  (@front.weight, @front.appears_at) = (@weights[@carried % @weights.size], now + @gap)
}

// What people do while they wait.
pub data Queuing {
  presses_again_after: Duration = 0s,
  // Whether someone who doesn't fit overloads the car before they give up.
  steps_in_and_out: Bool = false,
  // Whether the others get in ahead of wheelchair users whenever they may.
  pushes_in: Bool = false,
}

// How riders get out.
pub type Leaving =
  | together
  // Each blocks the doorway for 2 s.
  | slowly
  // They do that, and the load is only reported once they're all out, so the stop can stall the
  // car.
  | slowly_and_weighed_late

pub type Rush {
  traffic: Traffic,
  pub readonly queues: List<Queue>,
  queuing: Queuing,
  leaving: Leaving,
  blocked_cars: Set<Int> = Set(),
  // The weight that has got out of each car since its load was reported.
  unreported: Map<Int, Int> = Map(),
}

pub fn Rush.new(
  take referee: Referee,
  take queues: List<Queue>,
  queuing: Queuing = Queuing {},
  leaving: Leaving = :together,
  habits: Habits = Habits {},
) -> Rush {
  Rush { traffic: Traffic(referee, habits), queues, queuing, leaving }
}

// Returns README.md's limit. A round takes each floor both ways, with two stops.
pub fn Rush.longest_allowed_wait(self) -> Duration {
  referee = @traffic.referee
  settings = referee.settings
  most_riders = (referee.cars.map(car => car.capacity).max() else 0) / 75
  crowd_time = if @leaving is :together { 0s } else { 2s * most_riders * 2 }
  stop = 6s + crowd_time + max(settings.dwell, settings.wheelchair_dwell)
  round = 4s * referee.floors + stop * 2
  (settings.long_wait + @queuing.presses_again_after + round * (@queues.size + 1)) * 2
}

// Runs for long enough to show that nobody stays at the front of a queue for over `limit`.
pub fn Rush.expect_waits_within(edit self, limit: Duration) {
  while @now() - Moment.epoch() < limit * 2 {
    @press_buttons()
    @let_in()  // A press may be answered at once, by a car whose doors will close within the step.
    @pass_two_seconds()
    for car in 0..@traffic.riders.size {
      @traffic.finish_task(car)
      if @traffic.is_open(car) { @let_out(car) }
    }

    @let_in()
    now = @now()
    for queue in @queues {
      expect queue.is_left_out or now - queue.front.appears_at <= limit
    }
  }
}

fn Rush.now(self) -> Moment { @traffic.referee.now }

// A doorway is reported as blocked for as long as someone is in it, and more often than any dwell.
fn Rush.pass_two_seconds(edit self) {
  slices = if @blocked_cars.is_empty() { 1 } else { 4 }
  for slice in 0..slices {
    // Another car may board and close between these ticks.
    if slice > 0 { @let_in() }
    @traffic.referee.wait(2s / slices)
    for car in @blocked_cars { @traffic.referee.tell(car, :blocked) }
  }

  @blocked_cars.clear()
}

fn Rush.press_buttons(edit self) {
  now = @now()
  for edit queue in @queues {
    call = queue.call()
    if @traffic.referee.calls.has(call) {
      queue.last_lit_at = now
    } else if now >= max(queue.front.appears_at, queue.last_lit_at + @queuing.presses_again_after) {
      @traffic.referee.press(call)
    }
  }
}

fn Rush.let_out(edit self, car: Int) {
  var weight_out = @unreported.swap_remove(car) else 0
  if @leaving is :together {
    weight_out += @traffic.take_all_out(car)
  } else if @traffic.take_one_out(car) is some(weight) {
    weight_out += weight
    @blocked_cars.add(car)
    @traffic.referee.tell(car, :blocked)
  }

  if @leaving is :slowly_and_weighed_late and @traffic.has_rider_to_let_out(car) {
    @unreported[car] = weight_out
  } else if weight_out > 0 {
    @traffic.report_change(car, -weight_out)
  }
}

// A report about one car can make another board, so this goes on until nobody moves.
fn Rush.let_in(edit self) {
  var has_moved = true
  while has_moved {
    has_moved = false
    for car in 0..@traffic.riders.size {
      if @let_one_in(car) { has_moved = true }
    }
  }
}

// Whoever is first in line for this car tries to get in. Returns true if they do.
fn Rush.let_one_in(edit self, car: Int) -> Bool {
  is_in_the_way = @blocked_cars.has(car) and not @traffic.habits.shares_doorway
  if @traffic.referee.cars[car].audience is none or is_in_the_way { return false }

  first = @first_in_line(car) else return false
  person = @queues[first].front
  if not person.fits_in(@traffic.referee.cars[car]) {
    if @queuing.steps_in_and_out {
      for change in [person.weight, -person.weight] { @traffic.report_change(car, change) }
    }

    return false
  }

  @queues[first].move_up(@now())
  @traffic.let_in(car, person)
  true
}

fn Rush.first_in_line(self, car: Int) -> Int? {
  seen = @traffic.referee.cars[car]
  var first: Int? = none
  for at, queue in @queues {
    if not queue.front.is_invited_into(seen) { continue }
    if queue.is_left_out or queue.front.appears_at > @now() { continue }
    if first is some(other) and @place_of(@queues[other]) <= @place_of(queue) { continue }
    first = at
  }

  first
}

fn Rush.place_of(self, queue: Queue) -> (Bool, Moment) {
  (@queuing.pushes_in and queue.front.need is :wheelchair, queue.front.appears_at)
}
