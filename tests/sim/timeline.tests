// Plays reports that are fixed in advance, in front of the referee. Each instruction is reported as
// done 2 s after it's given. In each second those reports come first, then the timeline's own in
// the order that they were added, and then a tick.

import /dispatcher { CarReport, Event }
import /src/call { Call }
import /src/car { CarEvent }
import /src/settings { CarSpec, Settings }
import ../referee { Referee }

pub type Timeline {
  pub readonly referee: Referee,
  events: Map<Int, List<Event>> = Map(),
  jammed_cars: Set<Int> = Set(),
  next_second: Int = 0,
}

pub fn Timeline.new(
  cars: [CarSpec],
  settings: Settings = Settings {},
  floors: Int = 6,
) -> Timeline {
  Timeline { referee: Referee.new(floors, cars, settings) }
}

pub fn Timeline.press(edit self, second: Int, call: Call) {
  @events.get_or_insert(second, []).push(:call(call))
}

pub fn Timeline.tell(edit self, second: Int, car: Int, event: CarEvent) {
  @events.get_or_insert(second, []).push(:car(CarReport { car, event }))
}

// Has the car never report `closed`.
pub fn Timeline.jam(edit self, car: Int) { @jammed_cars.add(car) }

// Plays up to the end of this second.
pub fn Timeline.play_through(edit self, second: Int) {
  while @next_second <= second { @play_a_second() }
}

// Plays on, and returns the first second that ends with the condition true.
pub fn Timeline.first_second(edit self, is_so: fn(Referee) -> Bool) -> Int {
  loop {
    expect @next_second < 1000
    @play_a_second()
    if is_so(@referee) { return @next_second - 1 }
  }
}

fn Timeline.play_a_second(edit self) {
  for car in 0..@referee.cars.size {
    (task, told_at) = (@referee.cars[car].task, @referee.cars[car].told_at)
    is_stuck = task == :close and @jammed_cars.has(car)
    if @referee.now >= told_at + 2s and not is_stuck { @referee.finish_task(car) }
  }

  for event in @events.swap_remove(@next_second) else [] {
    match event {
      :call(call) => @referee.press(call)
      :car(report) => @referee.tell(report.car, report.event)
      :tick => @referee.wait(0s)
    }
  }

  @referee.wait(0s)
  @referee.move_clock(1s)
  @next_second += 1
}
