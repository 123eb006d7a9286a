// What a planner can choose.

// One car of the bank. Its capacity, and every other load, is in a unit of your choice, such as
// kilograms or standing places.
pub data CarSpec { capacity: Int, start_floor: Int }

pub data Settings {
  // How long doors stay open after they have opened, announced a direction or been blocked.
  dwell: Duration = 4s,
}
