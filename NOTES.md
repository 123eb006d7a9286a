# Notes

## Open questions
- **Should a car that fills and then steadily empties at one stop be spared a stall?** The ticket says
  that a car that's "emptying or filling, or one and then the other" isn't stalled. But by its rule
  for loads, those who get out again only count once the load is below the stop's lowest. It's taken
  that the rule stands, and that the order meant is emptying and then filling. So a car stalls if a
  crowd gets in, and then takes `stall_time` to get out again at the same stop.

## Rules that must always hold
1. **Doors.** A car is never told to move while its doors are open.
2. **No turning back.** A car never reverses while a passenger's stop is still ahead.
3. **One car for each call.** Every waiting call belongs to exactly one working car, or has been
   reported as unservable.
4. **Nobody is forgotten.** A call or a stop lasts until a car opens its doors there, and while
   cars work, everyone gets where they're going.
5. **Room to get in.** A call is only answered by a car with room for it, and with
   `send_empty_car` on, a wheelchair call only by one that carries no more than its empty load.
6. **Safe travel.** A car is never sent past the end of its shaft, and never sets off overloaded.
7. **Kept means kept.** While a car is kept for a wheelchair, nobody else is told to get into it.
8. **No holding a car.** However often the wheelchair button is pressed in vain, the others on that
   floor still get in, and the car still leaves.
9. **Skipped means skipped.** A car never stops or opens at a floor that it skips.
10. **The right car.** A call is only ever assigned to, or answered by, a car that suits it.
11. **No crowding out.** Nobody is kept waiting forever because cars that can't carry them keep
    coming, or because a crowd wants the only car that can.
12. **Busy isn't stalled.** A car that's steadily emptying or filling, or emptying and then filling,
    isn't taken for stalled.
13. **Jammed is stalled.** A car whose doors are jammed, with nobody getting in or out, stalls after
    `stall_time`. A load that only goes back and forth can't hold a car's calls, or keep the car for a
    wheelchair, without end.
14. **The same load is no news.** Reporting it again never does more than a tick would.

## Other rules
The numbers here are the standard settings, or constants where there's no setting.

- A car *serves* the floors that it doesn't skip. It *suits* a call if it serves the call's floor and
  its destination, or with no destination, that floor and every floor beyond it that way.
- A car that loses its reason to travel stops at the next floor that it serves. It never goes beyond
  its highest or lowest, parks only at one that it serves, and never boards for a way in which it
  serves none.
- Calls that differ in destination are different calls. A destination makes no stop.
- What a car does at a floor counts only for the calls that it suits. For the others it's no miss and
  no full car passing, and it neither earns them a turn nor uses one up. So below, a call's cars are
  those that suit it, and a car's calls are those that it suits.
- A stop counts for such a call whether or not it's waiting, so long as it has no destination, or
  one that has been named at that floor before.
- Reversing is judged by the way that a car last moved or announced to a hall. So a rider who gets
  into a car that's going down, and presses a higher floor, is taken there after the stops below.
- A car waits for a floor to be pressed only until its doors have shut. It may then set off the other
  way, and take a rider who presses late the long way round.
- A call carries no weight, so it's answered even if the next person doesn't fit. Someone who's left
  behind is taken to press again within a minute, and to fit in half of any car.
- A car that's out of service or stalled takes no calls, but is still told to deliver its passengers.
- A car is stalled after 60 s without *getting somewhere*, until the report that it has. That's
  reaching a floor, getting away from one, or a load that README.md says counts, between its being
  told to open and its being reported closed. A change of load while the doors are shut never does.
- A car is full at 80% of its capacity, and its empty load counts toward that and an overload.
- A car with no room can own a call while it has stops or open doors. Otherwise it can't, so a call
  is unservable if every working car is standing shut with a load that leaves no room.
- An unservable call goes on waiting, and is assigned as soon as a car can serve it.
- Any working car that's boarding answers the calls there that it has room for, whoever owned them
  and whatever their destinations. A missed call may need more room, and a wheelchair call may go
  ahead of a standard one or behind it, as below.
- A car that answers a wheelchair call boards for wheelchair users only, even if it was boarding for
  everyone. It's *kept* until it reports a load that's higher than the last, or for 12 s. Each
  load meanwhile that's lower than any before it at that stop starts the 12 s again, and pressing
  again adds no time.
- Then it boards for everyone if a standard call waits there that it has room for, even if it's
  keeping room for another call. They get at least 4 s.
- If the 12 s run out, the car isn't kept again at that stop, and answers wheelchair calls with a
  `board` for everyone. A stop lasts until the doors have shut and needn't reopen.
- Someone who goes in and backs out again gets two tries, so the car is kept once more. After that,
  it goes on as if its time had run out, unless it has taken on more load than when it was kept before.
- A wheelchair call holds the doors for 12 s. Another at that stop only does so if the car is kept
  for it afresh, or somebody has got in since.
- A stream of wheelchairs may not keep the others at its floor out. When a car that answered a
  wheelchair leaves without any of the others who wanted it, they're owed a *turn* after 90 s, if they
  keep pressing. The next car then boards for everyone, and leaves any wheelchair call waiting.
  They're owed nothing once a car has taken any of them, or has let them in until its doors closed
  and is still over half empty, unless theirs is a missed call that waited all through its stop.
- A wheelchair call stands aside only once for turns that were earned by cars that don't suit it. It
  only does so again if a car that suits it has helped to earn that turn.
- A crowd follows the first wheelchair in, so a line of wheelchair users may get one car each.
- Calls are reviewed every second, and move to a car that would be at least half a stop quicker.
- While an idle car that suits a wheelchair call and has room is at its floor or the next, a car that
  has yet to make room doesn't get the call, and loses it at a review, within the limits below.
- A call is due after 90 s, or at once if it's for a wheelchair or a full car has passed it. Reviews
  move a due call at most twice, and after that only away from a last choice.
- Once a due call has lost three owners in other ways, as when they stall, go out of service or
  stand shut with no room, it belongs to the lowest-numbered car that can serve it, and goes back to
  that car whenever it can again. It isn't handed on if that car passes it full.
- A car that was left shut with no stops, and still has a load that leaves no room for a call, is the
  last choice for that call. Once a floor is pressed in it, those who last got in no longer count.
  Only what's left of the load that it kept before they boarded does, as if they had pressed at once.
- A car keeps room for the call of its own that fell due first. For a wheelchair it picks up nobody
  else, and for any other call, nobody who's going the same way from an earlier floor. It keeps none
  for a call that it's the last choice for.
- A call that its own car passes full goes to another car that has room and isn't boarding. If
  there's none, it stays until a review finds a quicker car.
- A loaded car that boards for everyone, and takes on no load while it does, has *missed* the
  standard call there once it shuts its doors. If that's waiting, or is pressed within a minute and
  before a car has taken any of them, it's due since the first of those misses, and its car is chosen
  anew. An empty car never misses. A car that's over half empty only misses if it has stops, and
  that counts as the first miss.
- Where a car suits calls for more than one destination, it doesn't miss again one that it was too
  tight to answer, and that waited all through its stop.
- A missed call waits for a car that has more room than any that missed it, or is over half empty.
  While that car has stops, it needs a further quarter of its capacity free. Once the call's misses
  have gone on for a minute, only the last one's room counts, whether or not every car suits it.
- If every working car keeps a load, such as a trolley, that leaves too little for a missed call, one
  opens for it anyway. It first pauses for as long as the misses have gone on, up to 5 minutes.
  Then it keeps room for the call, as if that had fallen due when the pause ended.
- Such a car picks up nobody elsewhere while it keeps that room, and nor does one that's keeping room
  for any missed call that has waited 5 minutes.
- A car that has boarded and shut its doors doesn't reopen for the same call if it has other work,
  which includes a call at that floor for the other way. It opens for that before it turns back.
- Doors stay open while a car is overloaded, and for 4 s after they were last blocked, or the
  car's button for that floor was pressed.
- Demand at a floor is the load that cars took on there, plus a carload for each that left full and a
  tenth for each new call. It halves every 2 minutes.
- An idle car goes to park, with its doors shut, where it would have over a quarter of a carload of
  demand to itself, and over twice what it has now. Otherwise it stays where it is.
- For each car in a row that leaves a floor full, one more idle car there opens beside the next.
  That's counted for each call, among the cars that suit it.
