# Notes

README.md explains the terms, such as *suits*, *room* and *stalled*.

## Rules that must always hold
1. **Doors.** A car is never told to move while its doors are open.
2. **No turning back.** A car never reverses while a passenger's stop is still ahead.
3. **Safe travel.** A car is never sent past the end of its shaft, and never sets off overloaded.
4. **Skipped means skipped.** A car never stops or opens at a floor that it skips.
5. **One car for each call.** Every waiting call belongs to exactly one working car that suits it, or
   has been reported as unservable.
6. **Room to get in.** A call is only answered by a car that suits it and has room for it.
7. **Nobody is forgotten.** A call or a stop lasts until a car opens its doors there. While cars work,
   everyone gets where they're going, even if cars that can't carry them keep coming, or a crowd wants
   the only one that can.
8. **Kept means kept.** While a car is kept for a wheelchair, nobody else is told to get into it.
9. **No holding a car.** Neither a wheelchair button that's pressed in vain, nor a load that only goes
   back and forth, keeps a car without end. The others on that floor still get in, and it still leaves.
10. **Jammed is stalled, and busy isn't.** A car whose doors are jammed stalls after `stall_time` and
    loses its calls, if nobody gets in or out or its load only goes back and forth. One that's steadily
    emptying or filling, or emptying and then filling, doesn't.
11. **The same load is no news.** Reporting it again never does more than a tick would.

## Other rules
The numbers here are the standard settings, or constants where there's no setting.

What a car does at a floor only counts for the calls that it suits. So below, a call's cars are those
that suit it, and a car's calls are those that it suits. That includes a call that isn't waiting just
then, so long as it has no destination, or one that has been named at that floor before.

### Travel and doors
- A car that loses its reason to travel stops at the next floor that it serves.
- A car that's out of service or stalled is still told to deliver its passengers.
- Reversing is judged by the way that a car last moved or announced to a hall. So a rider who gets
  into a car that's going down, and presses a higher floor, is taken there after the stops below.
- A car waits for a floor to be pressed only until its doors have shut. It may then set off the other
  way, and take a rider who presses late the long way round.
- A car that has boarded and shut its doors doesn't reopen for the same call if it has other work,
  which includes a call at that floor for the other way. It opens for that before it turns back.
- Doors stay open while a car is overloaded, and for 4 s after they were last blocked, or the car's
  button for that floor was pressed.

### Loads
- A car is full at 80% of its capacity, and its empty load counts toward that and an overload.
- A load that's left in a shut car with no stops is *fixed*, as a trolley is. Once a floor is pressed
  in the car, those who last got in no longer count. Only what's left of the load that was fixed before
  they boarded does, as if they had pressed at once.

### Which car gets a call
- Calls are reviewed every second, and move to a car that would be at least half a stop quicker.
- A car whose fixed load leaves no room for a call is the *last choice* for it.
- While an idle car with room for a wheelchair call is at its floor or the next, a car that has yet to
  make room doesn't get the call, and loses it at a review, within the limits below.
- A call that its own car passes full goes to another car that has room and isn't boarding. If there's
  none, it stays until a review finds a quicker car.
- A call is *due* after 90 s, or at once if it's for a wheelchair or a full car has passed it. Reviews
  move a due call at most twice, and after that only away from a last choice.
- Once a due call has lost three owners in other ways, as when they stall, go out of service or stand
  shut with no room, it belongs to the lowest-numbered car that can serve it, and goes back to that car
  whenever it can again. It isn't handed on if that car passes it full.

### Whom a car picks up
- Any working car that's boarding answers the calls there that it has room for, whoever owned them,
  apart from what's said below of wheelchairs, turns and missed calls.
- A car *keeps room* for the call of its own that fell due first, unless it's that call's last choice.
  For a wheelchair it picks up nobody else, and for any other call, nobody who's going the same way from
  an earlier floor.

### Keeping a car for a wheelchair
- Once a car is no longer kept, it boards for the others there even if it's keeping room for another
  call. They get at least 4 s.
- If the 12 s for which it's kept run out, the car isn't kept again at that stop, and answers
  wheelchair calls with a `board` for everyone.
- Someone who goes in and backs out again gets two tries, so the car is kept once more. After that, it
  goes on as if its time had run out, unless it has taken on more load than when it was kept before.
- A wheelchair call holds the doors for 12 s. Another at that stop only does so if the car is kept for
  it afresh, or somebody has got in since.

### Turns
- When a car that answered a wheelchair leaves without any of the others who wanted it, they're owed a
  *turn* after 90 s, so long as they press again within a minute each time that they're answered. The
  next car then boards for everyone, and leaves any wheelchair call waiting.
- They're owed nothing once a car has taken any of them, or has let them in until its doors closed and
  is still over half empty, unless theirs is a missed call that waited all through its stop.
- A wheelchair call stands aside only once for turns that were earned by cars that don't suit it. It
  only does so again if a car that suits it has helped to earn that turn.

### Missed calls
- A loaded car that boards for everyone, and takes on no load while it does, has *missed* the standard
  call there once it shuts its doors. An empty car never misses. A car that's over half empty only
  misses if it has stops, and that counts as the first miss.
- If that call is waiting, or is pressed within a minute and before a car has taken any of its people,
  it's due since the first of those misses, and its car is chosen anew.
- A missed call that waits all through a car's stop is only missed again if it's the one standard call
  there that the car suits.
- A missed call waits for a car that has more room than any that missed it, or is over half empty.
  While that car has stops, it needs a further quarter of its capacity free. Once the call's misses
  have gone on for a minute, only the last one's room counts.
- If every working car's fixed load leaves too little for a missed call, one opens for it anyway, as a
  *last resort*. It first pauses for as long as the misses have gone on, up to 5 minutes. Then it keeps
  room for the call, as if that had fallen due when the pause ended.
- A last resort picks up nobody elsewhere while it keeps that room, and nor does any car that's keeping
  room for a missed call that has waited 5 minutes.

### Demand and parking
- Demand at a floor is the load that cars took on there, plus a carload for each that left full and a
  tenth for each new call, whichever cars suit it. It halves every 2 minutes.
- An idle car goes to park, with its doors shut, where it would have over a quarter of a carload of
  demand to itself, and over twice what it has now. Otherwise it stays where it is.
- For each car in a row that leaves a floor full, one more idle car there opens beside the next. That's
  counted for each call.
