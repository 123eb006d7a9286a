# Notes

## Open questions
- **What counts as reversing?** A car's direction is the one that it last moved in or announced to
  a hall. So a rider who gets into a car that was announced as going down, and presses a higher
  floor, is taken there after the stops below.
- **What else does the simulator report?** SPEC.md lists presses, arrivals, loads and blocked doors.
  The rules can't be kept without knowing that doors have shut and which cars work, so it also
  reports `stopped`, `opened`, `closed`, `out_of_service` and `in_service`.
- **Does every car serve every floor?** It's taken that a bank's cars do. Express cars are a
  second bank.

## Rules that must always hold
1. **Doors.** A car is never told to move while its doors are open.
2. **No turning back.** A car never reverses while a passenger's stop is still ahead.
3. **One car for each call.** Every waiting call belongs to exactly one working car, or has been
   reported as unservable.
4. **Nobody is forgotten.** A call or a stop lasts until a car opens its doors there, and while
   cars work, everyone gets where they're going.
5. **Room to get in.** A call is only answered by a car with room for it, and a wheelchair gets an
   empty car if the planner asked for that.
6. **Safe travel.** A car is never sent past the end of its shaft, and never sets off overloaded.
