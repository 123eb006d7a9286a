// One car: where it is, what its doors are doing, and where its passengers are going. The rest of
// the library only tells a car where it's wanted, so the rules about motion are all kept here.

import ./direction { Direction }
import ./refusal { Refusal }
import ./settings { Settings }

// What the simulator is to do with a car.
pub type Action =
  // Travel one floor, and report `arrived`.
  | move(Direction)
  // Come to rest at the floor that was just reached, and report `stopped`.
  | stop
  // Open the doors, and report `opened`.
  | open
  // Close the doors, and report `closed`, or `blocked` if something is in the way.
  | close

// What the simulator reports about a car.
pub type CarEvent =
  // A passenger pressed the button for this floor.
  | pressed(Int)
  // The car is reaching this floor, and can still stop there.
  | arrived(Int)
  | stopped
  | opened
  | closed
  // Something is in the doorway, while the doors are opening, open or closing.
  | blocked
  // The car now carries this load.
  | weighed(Int)

// A car is only `arriving` or `obstructed` between a report and the answer to it.
pub type Phase = standing | moving | arriving | stopping | opening | open | closing | obstructed

pub type Car {
  pub readonly capacity: Int,
  pub readonly top_floor: Int,
  // The floor that the car is at, or the last one that it reached.
  pub readonly floor: Int,
  pub readonly heading: Direction = :up,
  pub readonly phase: Phase = :standing,
  pub readonly stops: Set<Int> = Set(),
  pub readonly load: Int = 0,
  closes_at: Moment = Moment.epoch(),
}
  claim 0 <= @floor <= @top_floor and @capacity > 0 and @load >= 0
  claim every stop in @stops { 0 <= stop <= @top_floor }

  // **Safe travel.** A moving car has a floor to arrive at.
  claim if @phase is :moving {
    @floor != if @heading is :up { @top_floor } else { 0 }
  }

pub fn Car.new(capacity: Int, floor: Int, top_floor: Int) -> Car {
  require capacity > 0 and 0 <= floor <= top_floor

  Car { capacity, floor, top_floor }
}

// Returns true from when the doors are told to open until they're reported closed.
pub fn Car.has_open_doors(self) -> Bool { @phase is :opening | :open | :closing | :obstructed }

// Returns the first floor at which the car could stop.
pub fn Car.next_floor(self) -> Int {
  if @phase is not :moving { @floor } else if @heading is :up { @floor + 1 } else { @floor - 1 }
}

fn Car.is_overloaded(self) -> Bool { @load > @capacity }

fn Car.has_stop_toward(self, direction: Direction) -> Bool {
  @stops.any(stop => direction.leads(@floor, stop))
}

// Takes in a report from the simulator.
pub fn Car.record(edit self, event: CarEvent, now: Moment, settings: Settings) fails Refusal {
  claim if fails { identical(self, old self) }

  match event {
    :pressed(floor) => {
      if not 0 <= floor <= @top_floor { fail :no_such_floor }
      if floor != @floor or @phase is not :opening | :open { @stops.add(floor) }
    }
    :arrived(floor) => {
      if @phase is not :moving { fail :out_of_turn }
      if floor != @next_floor() { fail :wrong_floor }
      (@floor, @phase) = (floor, :arriving)
    }
    :stopped => {
      if @phase is not :stopping { fail :out_of_turn }
      @phase = :standing
    }
    :opened => {
      if @phase is not :opening { fail :out_of_turn }
      @phase = :open
      @hold_doors(now + settings.dwell)
    }
    :closed => {
      if @phase is not :closing { fail :out_of_turn }
      @phase = :standing
    }
    :blocked => {
      if not @has_open_doors() { fail :out_of_turn }
      if @phase is :closing { @phase = :obstructed }
      @hold_doors(now + settings.dwell)
    }
    :weighed(load) => {
      if load < 0 { fail :negative_load }
      @load = load
    }
  }
}

fn Car.hold_doors(edit self, until: Moment) { @closes_at = max(@closes_at, until) }

// Returns what the car should do next, if anything, and takes it that the simulator will do that.
pub fn Car.steer(edit self, now: Moment) -> Action? {
  action = try @choose_action(now)
  match action {
    :move(direction) => (@heading, @phase) = (direction, :moving)
    :stop => @phase = :stopping
    :open => {
      @phase = :opening
      @stops.swap_remove(@floor)
    }
    :close => @phase = :closing
  }

  action
}

fn Car.choose_action(self, now: Moment) -> Action? {
  match @phase {
    :moving | :stopping | :opening | :closing => none
    :obstructed => :open
    :open => if now >= @closes_at and not @is_overloaded() { :close } else { none }
    :arriving => if not @stops.has(@floor) and @has_stop_toward(@heading) {
      :move(@heading)
    } else {
      :stop
    }
    :standing => if @stops.has(@floor) or @is_overloaded() {
      :open
    } else {
      :move(try @way_to_go())
    }
  }
}

// A car keeps its heading for as long as there's anything ahead of it.
fn Car.way_to_go(self) -> Direction? {
  if @has_stop_toward(@heading) { return @heading }
  if @has_stop_toward(@heading.opposite()) { @heading.opposite() } else { none }
}
