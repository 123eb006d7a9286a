// Why a report was refused. A refused report changes nothing.
pub type Refusal =
  // Its time is before that of an earlier report.
  | time_ran_backward
  | no_such_car
  | no_such_floor
  // There's no button for going up from the top floor, or down from floor 0, or for a
  // destination that doesn't lie the call's way.
  | no_such_button
  | negative_load
  // The car wasn't told to do what it's said to have done.
  | out_of_turn
  // A car arrived at some floor other than the next one.
  | wrong_floor
  // The floor that was pressed is one that the car skips.
  | floor_not_served
