// Whom a car lets in while it's open at a floor.

import ./direction { Direction }

pub type Audience = everyone | wheelchairs_only

// Who may get into a car, if they're going its way.
pub data Boarding { direction: Direction, audience: Audience }
