// What a planner can choose.

// One car of the bank. Its capacity, and every other load, is in a unit of your choice, such as
// kilograms or standing places.
pub data CarSpec { capacity: Int, start_floor: Int }

// Every time has to be more than zero.
pub data Settings {
  // How long doors stay open after they have opened, announced a direction or been blocked.
  dwell: Duration = 4s,
}

// Why a bank couldn't be made.
pub type BadSetup =
  | too_few_floors
  | no_cars
  // A car has no capacity, or starts at a floor that isn't there.
  | bad_car
  // A setting is outside the range that its comment gives.
  | bad_setting

// Returns the settings to start from.
export fn Settings.standard() -> Settings { Settings {} }

pub fn Settings.is_valid(self) -> Bool { @dwell > 0s }
