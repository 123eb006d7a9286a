// What a planner can choose.

// One car of the bank. Its capacity, and every other load, is in a unit of your choice, such as
// kilograms or standing places.
pub data CarSpec { capacity: Int, start_floor: Int }

// Every time has to be more than zero.
pub data Settings {
  // How long doors stay open after they have opened, announced a direction or been blocked.
  dwell: Duration = 4s,
  // About how long a car takes to travel one floor, and how much a stop adds to its trip. These
  // are only for comparing cars, since the simulator keeps the motion.
  floor_time: Duration = 2s,
  stop_time: Duration = 14s,
  // A car is full, and stops for no more calls, once it carries this much of its capacity. It's
  // from 1 to 100.
  full_percent: Int = 80,
  // A call that has waited this long is due, and its car keeps room for it.
  long_wait: Duration = 90s,
}

// Why a bank couldn't be made.
pub type BadSetup =
  | too_few_floors
  | no_cars
  // A car has no capacity, or starts at a floor that isn't there.
  | bad_car
  // A setting is outside the range that its comment gives.
  | bad_setting

// Returns the settings to start from.
export fn Settings.standard() -> Settings { Settings {} }

pub fn Settings.is_valid(self) -> Bool {
  [@dwell, @floor_time, @stop_time, @long_wait].all(time => time > 0s) and 1 <= @full_percent <= 100
}
