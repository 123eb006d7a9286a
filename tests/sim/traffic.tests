// What every simulated crowd has in common: people, the cars that they ride in, and the reports
// that they cause by getting in and out. Who goes when is up to the simulator that uses it.

import /src/call { Call, Need }
import /src/direction { Direction }
import ../referee { Referee, SeenCar }

pub const wheelchair_weight = 250

pub data Person {
  from: Int,
  to: Int,
  weight: Int = 75,
  need: Need = :standard,
  names_destination: Bool = false,
  appears_at: Moment = Moment.epoch(),
}

pub fn Person.in_wheelchair(self) -> Person {
  Person { ..self, need: :wheelchair, weight: wheelchair_weight }
}

pub fn Person.call(self) -> Call {
  destination = if @names_destination { @to } else { none }
  Call { floor: @from, direction: @direction(), need: @need, destination }
}

fn Person.direction(self) -> Direction {
  if @to > @from { :up } else { :down }
}

// Returns true if the car's `board` is for this person, whether or not they fit.
pub fn Person.is_invited_into(self, car: SeenCar) -> Bool {
  car.floor == @from
    and car.lets_in(@need)
    and car.direction == @direction()
    and car.served.has(@to)
}

pub fn Person.fits_in(self, car: SeenCar) -> Bool { car.load + @weight <= car.capacity }

// What a car's scale reports once the doors have shut, before its riders press late.
pub type Reweighing =
  | nothing
  // It reads this much too high, and at once comes right.
  | flickers(Int)
  // It reads this much too high until they have pressed. An empty car reads true, or it would have
  // no room for a wheelchair.
  | reads_high(Int)

// What people do at a car's doors.
pub data Habits {
  // Whether riders only press their floors once the doors have shut.
  presses_late: Bool = false,
  reweighing: Reweighing = :nothing,
  // Whether people get in while others are still getting out.
  shares_doorway: Bool = false,
}

pub data Traffic { referee: Referee, habits: Habits, riders: List<List<Person>> }

pub fn Traffic.new(take referee: Referee, habits: Habits = Habits {}) -> Traffic {
  Traffic { riders: List.filled(referee.cars.size, List<Person>()), referee, habits }
}

// Returns true if the car's doors have finished opening, and haven't been told to close.
pub fn Traffic.is_open(self, car: Int) -> Bool {
  not @referee.cars[car].doors_are_shut and @referee.cars[car].task is none
}

pub fn Traffic.has_rider_to_let_out(self, car: Int) -> Bool {
  @riders[car].any(rider => rider.to == @referee.cars[car].floor)
}

// Has one rider for this floor get out, and returns their weight, which is yet to be reported.
pub fn Traffic.take_one_out(edit self, car: Int) -> Int? {
  floor = @referee.cars[car].floor
  place = try @riders[car].find_where(rider => rider.to == floor)
  @riders[car].remove(place).weight
}

// Does that for all of them.
pub fn Traffic.take_all_out(edit self, car: Int) -> Int {
  var total = 0
  while @take_one_out(car) is some(weight) { total += weight }
  total
}

pub fn Traffic.let_in(edit self, car: Int, person: Person) {
  @riders[car].push(person)
  @report_change(car, person.weight)
  if not @habits.presses_late { @referee.tell(car, :pressed(person.to)) }
}

// Reports that the car's load has changed by this much.
pub fn Traffic.report_change(edit self, car: Int, change: Int) {
  @referee.tell(car, :weighed(@referee.cars[car].load + change))
}

// Has the car finish what it was told to do, if anything.
pub fn Traffic.finish_task(edit self, car: Int) {
  was_closing = @referee.cars[car].task == :close
  @referee.finish_task(car)
  if was_closing and @habits.presses_late { @press_late(car) }
}

fn Traffic.press_late(edit self, car: Int) {
  load = @referee.cars[car].load
  match @habits.reweighing {
    :nothing => {}
    :flickers(error) => for change in [error, -error] { @report_change(car, change) }
    :reads_high(error) => @report_change(car, if load == 0 { 0 } else { error })
  }

  for rider in @riders[car] {
    if not @referee.cars[car].stops.has(rider.to) { @referee.tell(car, :pressed(rider.to)) }
  }

  if @referee.cars[car].load != load { @referee.tell(car, :weighed(load)) }
}
