// One car: where it is, what its doors are doing, and where its passengers are going. The rest of
// the library only tells a car where it's wanted, so the rules about motion are all kept here.

import ./boarding { Audience, Boarding }
import ./call { Call, Need }
import ./direction { Direction }
import ./fixed_load { FixedLoad }
import ./progress { Progress }
import ./refusal { Refusal }
import ./rules { could_happen, has_heard, is_built_to, was_steered, was_steered_for_wheelchairs }
import ./service { Service }
import ./settings { CarSpec, Settings }
import ./visit { Visit }

// What the simulator is to do with a car.
pub type Action =
  // Travel one floor, and report `arrived`.
  | move(Direction)
  // Come to rest at the floor that was just reached, and report `stopped`.
  | stop
  // Open the doors, and report `opened`.
  | open
  // Show the hall which way the car will go, and let in those that it's for, if it serves their
  // floor, until the car's next `board` or `close`. This needs no report. Nobody should get into a
  // car that has opened without it.
  | board(Boarding)
  // Close the doors, and report `closed`, or `blocked` if something is in the way.
  | close

// What the simulator reports about a car.
pub type CarEvent =
  // A passenger pressed the button for this floor.
  | pressed(Int)
  // The car is reaching this floor, and can still stop there.
  | arrived(Int)
  | stopped
  | opened
  | closed
  // Something is in the doorway, while the doors are opening, open or closing.
  | blocked
  // The car now carries this load. Report it as people get in or out, so that a long stop isn't
  // taken for a stall, and report a boarding's load before the doors are `closed`.
  | weighed(Int)
  // The car is to take no more calls. It still gets instructions for its passengers' stops, which
  // a broken car can leave until it's mended.
  | out_of_service
  | in_service

// Where a car is wanted, apart from its passengers' stops.
pub data Goals {
  above: Bool = false,
  below: Bool = false,
  here_going_up: Bool = false,
  here_going_down: Bool = false,
  // Whose call is answered ahead of the other button's, if the car boards here.
  first_going_up: Need? = none,
  first_going_down: Need? = none,
}

fn Goals.lie_toward(self, direction: Direction) -> Bool {
  if direction is :up { @above } else { @below }
}

fn Goals.wait_here(self, direction: Direction) -> Bool {
  if direction is :up { @here_going_up } else { @here_going_down }
}

fn Goals.first(self, direction: Direction) -> Need? {
  if direction is :up { @first_going_up } else { @first_going_down }
}

// A car is only `arriving` or `reopening` between a report and the answer to it.
pub type Phase = standing | moving | arriving | stopping | opening | open | closing | reopening

pub type Car {
  // How the car is built, which never changes.
  pub readonly capacity: Int,
  // The least load at which the car is full.
  pub readonly full_load: Int,
  // The least load at which it has no room for a wheelchair, which is 0 if it never has.
  pub readonly wheelchair_limit: Int,
  pub readonly service: Service,

  // What has been reported of it, and what it has been told. Its floor is the last that it reached.
  pub readonly floor: Int,
  pub readonly heading: Direction = :up,
  pub readonly phase: Phase = :standing,
  pub readonly stops: Set<Int> = Set(),
  pub readonly load: Int = 0,
  pub readonly is_in_service: Bool = true,
  // Where the car is to wait while it's idle.
  pub readonly parks_at: Int? = none,

  // What's worked out from that. The visit is forgotten when the car moves off or opens afresh, and
  // the other two go on from floor to floor.
  pub readonly visit: Visit = Visit.new(),
  pub readonly progress: Progress = Progress.new(),
  pub readonly fixed: FixedLoad = FixedLoad.new(),
}
  claim 0 < @full_load <= @capacity and @wheelchair_limit <= @full_load
  claim @service.lowest <= @floor <= @service.highest
  claim every stop in @stops { @service.serves(stop) }
  claim if @parks_at is some(floor) { @service.serves(floor) }

  claim 0 <= @visit.load_boarded <= @load
  claim if @visit.load_of_others is some(others) { 0 <= others <= @load }
  claim if @visit.wheelchair.keeping is :until(_) { @phase is :open }
  claim if @visit.wheelchair.boarded_at_answer is not none { @visit.has_boarded }

  claim if @has_open_doors() {
    @progress.lowest_at_stop <= @load <= @progress.highest_since_lowest
  }

  claim 0 <= @fixed.load <= @load and 0 <= @fixed.load_before_boarding <= @load
  claim @may_unload() or @fixed.load == @load

  // **Safe travel.** A moving car has a floor to arrive at.
  claim if @phase is :moving { @floor != @service.end(@heading) }

  // **Skipped means skipped.** A car is only at such a floor on its way past.
  claim @phase is :moving | :arriving or @service.serves(@floor)

pub fn Car.new(spec: CarSpec, top_floor: Int, settings: Settings) -> Car {
  require spec.is_valid(top_floor) and settings.is_valid()

  claim is_built_to(spec, settings, result)

  full_load = Int((i128(spec.capacity) * settings.full_percent + 99) / 100)
  most_load = if settings.send_empty_car {
    spec.empty_load
  } else {
    spec.capacity - spec.wheelchair_space
  }

  wheelchair_limit = if spec.wheelchair_space == 0 { 0 } else { min(most_load + 1, full_load) }

  Car {
    capacity: spec.capacity,
    full_load,
    wheelchair_limit,
    service: Service(spec.skips, spec.start_floor, top_floor),
    floor: spec.start_floor,
  }
}

// Returns true from when the doors are told to open until they're reported closed.
pub fn Car.has_open_doors(self) -> Bool { @phase is :opening | :open | :closing | :reopening }

pub fn Car.is_boarding(self) -> Bool { @visit.has_boarded and @phase is :open }

// Returns true from a `board` until the doors have shut, even while they're closing or reopening.
pub fn Car.may_still_fill(self) -> Bool { @visit.has_boarded and @has_open_doors() }

pub fn Car.is_kept(self) -> Bool { @visit.wheelchair.keeping is :until(_) }

// Returns true if the car mustn't answer such a call, because it's boarding for the other kind.
pub fn Car.holds_back(self, need: Need) -> Bool {
  if need is :standard {
    @is_kept()
  } else {
    @visit.wheelchair.keeping is :yielded and @phase is :open
  }
}

pub fn Car.has_answered_wheelchair(self) -> Bool { @visit.wheelchair.boarded_at_answer is not none }

// Returns true if the car hasn't finished its last instruction, and so can't be given another.
pub fn Car.is_busy(self) -> Bool { @phase is :moving | :stopping | :opening | :closing }

// Returns the floor that the car is at, or that it's to reach next.
fn Car.next_floor(self) -> Int {
  if @phase is not :moving { @floor } else if @heading is :up { @floor + 1 } else { @floor - 1 }
}

// Returns the first floor at which the car could stop.
pub fn Car.soonest_stop(self) -> Int { @service.first_from(@next_floor(), @heading) }

pub fn Car.suits(self, call: Call) -> Bool { @service.suits(call) }

// Returns true if the call is one that the car suits, at its floor and going its way.
pub fn Car.meets(self, call: Call) -> Bool { call.is_at(@floor, @heading) and @suits(call) }

pub fn Car.is_working(self) -> Bool { @is_in_service and not @progress.is_stalled }

pub fn Car.is_full(self) -> Bool { @load >= @full_load }

// Returns the least load at which the car has no room for such a call.
pub fn Car.limit_for(self, need: Need) -> Int {
  match need {
    :standard => @full_load
    :wheelchair => @wheelchair_limit
  }
}

pub fn Car.has_room_for(self, need: Need) -> Bool { @load < @limit_for(need) }

// Returns false if the car's load has nowhere to go, as when a trolley has been left in it.
pub fn Car.may_unload(self) -> Bool { not @stops.is_empty() or @has_open_doors() }

// Returns true if the car has just reached or shut its doors at a floor where it can't take anyone.
pub fn Car.is_passing_full(self, event: CarEvent) -> Bool {
  @is_full() and event is :arrived(_) | :closed and not @stops.has(@floor)
}

fn Car.is_overloaded(self) -> Bool { @load > @capacity }

fn Car.must_open(self) -> Bool { @stops.has(@floor) or @is_overloaded() }

fn Car.is_wanted_toward(self, direction: Direction, goals: Goals) -> Bool {
  goals.lie_toward(direction) or @stops.any(stop => direction.leads(@floor, stop))
}

// Takes in a report from the simulator.
pub fn Car.record(edit self, event: CarEvent, now: Moment, settings: Settings) fails Refusal {
  claim succeeds == could_happen(event, old self)
  claim if fails { identical(self, old self) }
  claim if succeeds { has_heard(old self, event, self) }

  // The same load again is no news.
  claim if event == :weighed(old @load) { identical(self, old self) }

  match event {
    :pressed(floor) => {
      if not 0 <= floor <= @service.top_floor { fail :no_such_floor }
      if not @service.serves(floor) { fail :floor_not_served }

      @fixed.note_press()
      if floor == @floor and @phase is :opening | :open {
        @visit.hold_doors(now + settings.dwell)
      } else {
        @stops.add(floor)
      }
    }
    :arrived(floor) => {
      if @phase is not :moving { fail :out_of_turn }
      if floor != @next_floor() { fail :wrong_floor }
      (@floor, @phase) = (floor, :arriving)
    }
    :stopped => {
      if @phase is not :stopping { fail :out_of_turn }
      @phase = :standing
    }
    :opened => {
      if @phase is not :opening { fail :out_of_turn }
      @phase = :open
      @visit.hold_doors(now + settings.dwell)
    }
    :closed => {
      if @phase is not :closing { fail :out_of_turn }
      @phase = if @must_open() { :reopening } else { :standing }
      if @phase is :standing and @stops.is_empty() { @fixed.shut_in(@load) }
    }
    :blocked => {
      if not @has_open_doors() { fail :out_of_turn }
      if @phase is :closing { @phase = :reopening }
      @visit.hold_doors(now + settings.dwell)
    }
    :weighed(load) => {
      if load < 0 { fail :negative_load }
      @weigh(load, now, settings)
    }
    :out_of_service => @is_in_service = false
    :in_service => @is_in_service = true
  }
}

fn Car.weigh(edit self, load: Int, now: Moment, settings: Settings) {
  require load >= 0

  (is_open, may_unload) = (@has_open_doors(), @may_unload())
  if load > @load {
    @visit.wheelchair.note_rise(now)
  } else if load < @progress.lowest_at_stop {
    @visit.wheelchair.note_new_lowest(now, now + settings.wheelchair_dwell)
  }

  if is_open { @progress.note_load(load, now) }
  @fixed.note_load(@load, load, is_open, may_unload)
  @visit.note_load(@load, load)
  @load = load
}

// Notices whether the car has stalled, and whether its time for a wheelchair has run out.
pub fn Car.watch_clock(edit self, now: Moment, settings: Settings) {
  is_free_to_go = @phase is :standing | :arriving
  @progress.watch(is_free_to_go, now, settings.stall_time)
  @visit.wheelchair.watch(now)
}

pub fn Car.park_at(edit self, floor: Int?) {
  require if floor is some(wanted) { @service.serves(wanted) }

  @parks_at = floor
}

// Returns what the car should do next, if anything, and takes it that the simulator will do that.
pub fn Car.steer(edit self, goals: Goals, now: Moment, settings: Settings) -> Action? {
  require not (goals.above and @floor == @service.highest)
  require not (goals.below and @floor == @service.lowest)
  proved require @service.serves(@floor) or not (goals.here_going_up or goals.here_going_down)
  proved require not (goals.here_going_up and @floor == @service.highest)
  proved require not (goals.here_going_down and @floor == @service.lowest)
  proved require @is_working() or not (goals.here_going_up or goals.here_going_down)
  proved require if @visit.wheelchair.keeping is :until(end) { now < end }
  proved require if @holds_back(:wheelchair) {
    goals.first_going_up != :wheelchair and goals.first_going_down != :wheelchair
  }

  claim was_steered(old self, result, self)
  claim was_steered_for_wheelchairs(old self, result, self, now + settings.wheelchair_dwell)

  // A car doesn't leave without those here who are going its way, unless it has boarded for them.
  claim if result is some(:move(way)) and goals.wait_here(way) {
    old @visit.has_boarded and old @heading == way
  }

  action = try @choose_action(goals, now)
  match action {
    :move(direction) => (@heading, @phase, @visit) = (direction, :moving, Visit.new())
    :stop => @phase = :stopping
    :open => {
      if @phase is :standing {
        @visit = @visit.next()
        @progress.open_with(@load)
      }

      @phase = :opening
      @stops.swap_remove(@floor)
    }
    :board(boarding) => @board(boarding, goals, now, settings)
    :close => @phase = :closing
  }

  action
}

fn Car.board(edit self, boarding: Boarding, goals: Goals, now: Moment, settings: Settings) {
  proved require @phase is :open

  if not @visit.has_boarded { @fixed.begin_boarding() }
  @heading = boarding.direction
  @visit.board(boarding.audience, now + settings.dwell)
  match goals.first(boarding.direction) {
    some(:wheelchair) =>
      @visit.wheelchair.answer(@visit.load_boarded, now + settings.wheelchair_dwell)
    some(:standard) => @visit.wheelchair.yield_to_others()
    none => {}
  }
}

fn Car.choose_action(self, goals: Goals, now: Moment) -> Action? {
  match @phase {
    :moving | :stopping | :opening | :closing => none
    :reopening => :open
    :open => {
      if @way_to_board(goals) is some(direction) {
        return :board(Boarding { direction, audience: @audience_for(direction, goals) })
      }

      if @visit.holds_doors(now) or @is_overloaded() { none } else { :close }
    }
    :arriving => {
      if not @service.serves(@floor) { return :move(@heading) }
      if @stops.has(@floor) or @way_to_board(goals) is not none { return :stop }
      if @is_wanted_toward(@heading, goals) { :move(@heading) } else { :stop }
    }
    :standing => {
      if @must_open() { return :open }

      // A car that's wanted elsewhere doesn't reopen for the people that it has just left behind.
      (boarding, way) = (@way_to_board(goals), @way_to_go(goals))
      is_leaving = @visit.has_boarded and boarding == @heading and way is not none
      if boarding is not none and not is_leaving { :open } else { :move(try way) }
    }
  }
}

fn Car.audience_for(self, direction: Direction, goals: Goals) -> Audience {
  is_to_be_kept =
    goals.first(direction) == :wheelchair and @visit.wheelchair.may_keep(@visit.load_boarded)
  if is_to_be_kept or @is_kept() { :wheelchairs_only } else { :everyone }
}

// A car keeps its heading for as long as there's anything ahead of it.
fn Car.way_to_go(self, goals: Goals) -> Direction? {
  if @is_wanted_toward(@heading, goals) { return @heading }
  if @is_wanted_toward(@heading.opposite(), goals) { @heading.opposite() } else { none }
}

fn Car.way_to_board(self, goals: Goals) -> Direction? {
  has_had_turn = @visit.is_other_ways_turn or (@visit.has_boarded and @phase is :standing)
  if goals.wait_here(@heading) and not has_had_turn { return @heading }

  // Until the doors close, people who have just got in may still press a floor that's ahead.
  is_committed = @is_wanted_toward(@heading, goals) or @may_still_fill()
  if goals.wait_here(@heading.opposite()) and not is_committed { return @heading.opposite() }
  if goals.wait_here(@heading) { @heading } else { none }
}
