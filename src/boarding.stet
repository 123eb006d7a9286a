// Whom a car lets in while it's open at a floor.

import ./direction { Direction }

pub type Audience = everyone | wheelchairs_only

// Who may get into a car, if they're going its way.
pub data Boarding { direction: Direction, audience: Audience }

// Whether a car is kept for a wheelchair, at the stop that it's making.
pub type Keeping =
  // It will be, if it answers a wheelchair call.
  | free
  // It is until this time, unless its load rises first. Riders who get out put the time off.
  | until(Moment)
  // It was kept in vain, and won't be again.
  | spent
  // It's the others' turn, so wheelchair calls wait for the next boarding.
  | yielded
