// What a planner can choose.

import ./service { Service }

// One car of the bank. Its capacity, and every other load, is in a unit of your choice, such as
// kilograms or standing places.
pub data CarSpec {
  capacity: Int,
  start_floor: Int,
  // How much of the capacity a wheelchair needs, or 0 if the car can't take one.
  wheelchair_space: Int = 0,
  // The most that it may carry and still count as empty for `send_empty_car`, such as an attendant.
  // It's from 0 to the capacity less the `wheelchair_space`.
  empty_load: Int = 0,
  // The floors that it never stops at, in any order, with repeats allowed. It serves the rest.
  skips: List<Int> = [],
}

// Every time has to be more than zero.
pub data Settings {
  // How long doors stay open after they have opened, announced a direction or been blocked.
  dwell: Duration = 4s,
  // How long they stay open after a wheelchair call is answered, and how long the car is kept for
  // wheelchair users only, if none gets in. While it's kept, each load that's lower than any before
  // it at that stop starts this time again, and pressing again adds none.
  wheelchair_dwell: Duration = 12s,
  // About how long a car takes to travel one floor, and how much a stop adds to its trip. These
  // are only for comparing cars, since the simulator keeps the motion.
  floor_time: Duration = 2s,
  stop_time: Duration = 14s,
  // A car is full, and stops for no more calls, once it carries this much of its capacity. It's
  // from 1 to 100.
  full_percent: Int = 80,
  // A call that has waited this long is due, and its car keeps room for it.
  long_wait: Duration = 90s,
  // A car that takes this long to reach the next floor, or to get its doors shut at one, counts as
  // not working until it has. A load at open doors starts the time again, and ends a stall, if it's
  // lower than any before it at that stop, or higher than any since that lowest was first reached.
  // It has to be longer than both dwells, `floor_time` and `stop_time`.
  stall_time: Duration = 60s,
  // How quickly the bank forgets where people were.
  demand_half_life: Duration = 2m,
  // Whether a wheelchair call gets a car that carries no more than its `empty_load`. If not, it
  // gets one that has its `wheelchair_space` free. Either way, a full car has no room.
  send_empty_car: Bool = true,
}

// Why a bank couldn't be made.
pub type BadSetup =
  | too_few_floors
  | no_cars
  // A car has no capacity, or starts at a floor that isn't there. Or its `wheelchair_space` or
  // `empty_load` is negative, or together they're more than its capacity. Or it skips a floor that
  // isn't there, skips its start floor, or serves fewer than two.
  | bad_car
  // A setting is outside the range that its comment gives.
  | bad_setting

pub fn CarSpec.is_valid(self, top_floor: Int) -> Bool {
  @capacity > 0
    and 0 <= @start_floor <= top_floor
    and 0 <= @wheelchair_space <= @capacity
    and 0 <= @empty_load <= @capacity - @wheelchair_space
    and @skips.all(floor => 0 <= floor <= top_floor)
    and not @skips.has(@start_floor)
    and Service(@skips, @start_floor, top_floor).has_two_floors()
}

// Returns the settings to start from.
export fn Settings.standard() -> Settings { Settings {} }

pub fn Settings.is_valid(self) -> Bool {
  [@dwell, @wheelchair_dwell, @floor_time, @stop_time].all(time => 0s < time < @stall_time)
    and @long_wait > 0s
    and @demand_half_life > 0s
    and 1 <= @full_percent <= 100
}
