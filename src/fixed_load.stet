// Tells riders from a load that stays in a car, such as an attendant or a trolley. The bank only
// sees loads and buttons, so whatever is shut in with no floor pressed is taken to be fixed.

// This lasts from stop to stop, until a lower load or a press rules it out.
pub type FixedLoad {
  // What was in the car when it last had nowhere to go, or less if it has since carried less.
  pub readonly load: Int = 0,
  // What's left of the load that was fixed before the car last boarded. It can't be told from how
  // much has got in, since people may get in while others are still getting out.
  pub readonly load_before_boarding: Int = 0,
}

pub fn FixedLoad.new() -> FixedLoad { FixedLoad {} }

pub fn FixedLoad.begin_boarding(edit self) { @load_before_boarding = @load }

// Notes that the car has shut its doors on this load, and has no stops.
pub fn FixedLoad.shut_in(edit self, load: Int) { @load = load }

// Those who last got in are going somewhere, even if the doors shut before they pressed their
// floor.
pub fn FixedLoad.note_press(edit self) { @load = min(@load, @load_before_boarding) }

// Takes in a change in the car's whole load.
pub fn FixedLoad.note_load(edit self, from: Int, to: Int, is_open: Bool, may_unload: Bool) {
  @load = if may_unload { min(to, @load) } else { to }

  // What's weighed in a shut car is fixed, unless riders may be in it who have yet to press.
  is_all_fixed = not is_open and @load_before_boarding == from
  @load_before_boarding = if is_all_fixed { to } else { min(to, @load_before_boarding) }
}
