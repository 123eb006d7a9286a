# Stadium elevator dispatcher

This library helps venue planners test whether a bank of elevators can handle a crowd. Your
simulator, in C, keeps the clock, the people and the motion, and reports what happens. The library
assigns hall calls to cars, and says when each car is to move, stop, open, board and close. It
reassigns the calls that a full car passes, parks idle cars where crowds are building, and can send
an empty car for a wheelchair. Cars can skip floors, and calls can name their destinations.

## Run a rush

hosts/c/stadium.c is a small simulator to start from. It fills a stadium, empties it, and prints how
long people waited. This runs it with 6 floors, 8 cars and 1,500 people:

    $ stet release dispatcher.stet --lib c -o out
    $ cc -O2 -iquote out hosts/c/stadium.c out/libdispatcher.a -pthread -lm -o out/stadium
    $ out/stadium
    Arrival: 1500 people turned up in 30 min, and were carried in 31.2 min
      waiting at    people  mean (s)  longest (s)
      floor 0         1436         2           30
      floor 1            9         8           17
      floor 2           11         8           18
      floor 3           12        10           17
      floor 4           14        10           23
      floor 5           18         9           21
      wheelchairs       28         3           18
      everyone        1500         2           30
    Exit: 1500 people turned up in 15 min, and were carried in 16.9 min
      ...

You can give it the numbers of floors, cars and people, a seed, and then the floors that each car
skips. With skips, people name their destinations, and those whom no car can carry are counted as
`no car`. For example, `out/stadium 6 5 1500 1 4,5 4,5 1-3 1-3 none` has two low cars, two expresses
and one for all floors. They carry the arrival in 31.9 minutes, where five cars for all floors take
38.5.

## Call it from C

Save this as out/example.c:

```c
#include "dispatcher.h"
#include <stdio.h>

int main(void) {
  dispatcher_CarSpec cars[] = {{.capacity = 1600, .start_floor = 0, .wheelchair_space = 450}};
  dispatcher_Settings settings = dispatcher_Settings_standard();
  dispatcher_BankOrBadSetup bank = dispatcher_Bank_new(6, (dispatcher_CarSpecSlice){cars, 1}, &settings);
  if (bank.kind != dispatcher_BankOrBadSetup_ok) return 1;

  // One second in, someone on floor 4 wants to go down. Times are in microseconds.
  dispatcher_Event event = {.kind = dispatcher_Event_call,
                            .call = {.floor = 4, .direction = dispatcher_Direction_down}};
  dispatcher_ReplyOrRefusal reply = dispatcher_Bank_report(&bank.ok, 1000000, &event);
  if (reply.kind != dispatcher_ReplyOrRefusal_ok) return 1;

  for (size_t i = 0; i < reply.ok.instructions.size; i++) {
    dispatcher_Instruction next = reply.ok.instructions.data[i];
    if (next.action.kind == dispatcher_Action_move) printf("car %d moves\n", (int)next.car);
  }

  dispatcher_drop_Reply(&reply.ok);
  dispatcher_drop_Bank(&bank.ok);
}
```

    $ cc -iquote out out/example.c out/libdispatcher.a -pthread -lm -o out/example
    $ out/example
    car 0 moves

Each reply has instructions for cars, and notices that a call is `assigned`, `answered` or
`unservable`. An unservable call goes on waiting, and is assigned as soon as a car can serve it.

| Instruction | The simulator | Then it reports |
|-|-|-|
| `move` | takes the car one floor up or down | `arrived`, while the car can still stop there |
| `stop` | brings it to rest at that floor | `stopped` |
| `open` | opens the doors, and lets people out | `opened` |
| `board` | lets in `everyone` or `wheelchairs_only`, if they're going its way to a floor that it serves, until its next `board` or `close` | nothing |
| `close` | closes the doors | `closed`, or `blocked` |

Also report each hall `call`, each floor that's `pressed` in a car, a doorway that's `blocked`, and
a car that goes `out_of_service` or back `in_service`. Report the load (`weighed`) as people get out
and in. Send a `tick` at least once a second, since doors close and plans change only on a report.
Anyone who doesn't get into the car that answered them has to press again, within a minute of its
doors shutting.

out/dispatcher.h describes every event and setting, and NOTES.md has the finer rules.

### Terms

- A car *serves* the floors that aren't in its `skips`. It *suits* a call if it serves the call's
  floor and its `destination`, or with no destination, every floor beyond that way. So name
  destinations in a bank that has no car for all floors. Calls that differ in destination are
  different calls, and riders still have to press their floors.
- A car has *room* if it's under `full_percent`. For a wheelchair it also needs its
  `wheelchair_space` free, and with `send_empty_car` on, no more than its `empty_load` aboard.
- A car that answers a wheelchair call is normally *kept* for wheelchair users, even if it was
  boarding for everyone. That lasts until its load rises or `wheelchair_dwell` has passed, and each
  new lowest load at that stop starts the time again. It then boards for everyone if their button is
  lit and there's room, so have those who were cut off press again.
- A car is *stalled* while it has got nowhere for `stall_time`. It gets somewhere when it reaches a
  floor, comes to rest, stands shut, or shuts its doors and needn't reopen them, which ends a stop.
  It also does when a load between its `open` and its `closed` is lower than any before it at that
  stop, or higher than any since that lowest. The load that it opened with is the first of those.
- A car is *working* if it's in service and not stalled.

## What's proved

These hold for every report, whatever came before it, if the simulator reports truly and does as
it's told. They say what the library never gets wrong, and not that a car ever comes. The claims are
on `Bank.new` and `Bank.report`, in terms from src/rules.stet, and `stet prove` checks them.

**Setups and reports**
- A bank is made just when its setup is in range. It's as you specified, with its cars shut and
  empty, and no calls.
- Only a report that can't be true is refused, and it changes nothing. The library's own code never
  panics.
- No call, notice or stop appears for a button that nobody pressed.

**Doors and travel**
- A car is never told to move between being told to open and being reported closed. It only opens at
  rest, and only boards or closes once it has opened.
- A car is given one instruction at a time, and always has one while it's under way.
- A floor that's pressed in a car is remembered until the doors are told to open there. Until then
  the car isn't sent past it or left standing shut, and doesn't turn back or board for the opposite
  way while it's ahead.
- A car is never sent out of its shaft, and never sets off from rest with more than its capacity.
- A car never stops, opens or parks at a floor that it skips, and only moves or boards toward one
  that it serves.
- A car is stalled just when "Terms" says. So a crowd that steadily empties it, fills it, or empties
  and then fills it never stalls it. Jammed doors do, even if the load goes back and forth.
- Only a working car is told to board, though a `board` that it was given earlier still stands.

**Calls**
- Every waiting call belongs to exactly one car, or is unservable. That car is working, suits the
  call, and takes wheelchairs if the call is for one. It has room, or else a pressed floor or open
  doors by which somebody could get out. A call is only unservable if there's no such car, not
  counting doors that are still opening.
- A call gets one notice just when it's new, changes hands or ends.
- A call only ends by being `answered`, in the reply that tells that car to board. The car suits the
  call, is open at its floor, is going its way and has room.
- A standard call is only answered with a `board` for everyone. A wheelchair call is answered with
  one for wheelchair users only, unless that car has already boarded for them at that stop.
- After a `board` for wheelchair users only, the car is kept for as long as "Terms" says. It isn't
  told to close or to let anyone else in, and pressing again adds no time.

Five smaller steps are proved by themselves. When `Bank.report` takes them is only tested.

- A car that has been chosen to pick people up at its floor doesn't leave their way until it has
  boarded for them.
- Each time that a call which is *due*, as after a long wait, changes cars, that's counted against
  its limits, unless a full car hands it on. The count starts again if a loaded car opens and nobody
  gets in.
- When a full car passes its own call, the call goes to a car with room, if a working car that suits
  it is shut and has room. That leaves out a call that's keeping to its car, or whose last car
  nobody could get into. Calls that the full car doesn't suit are left as they were.
- A wheelchair call that's new or being reviewed goes to a car with room, if an idle one that suits
  it and has room is standing shut at its floor or the next. That leaves out a call that has used up
  its moves, or is keeping to its car.
- A car that's given the same load again is left just as it was.

## What's only tested

- Cars do come, people get in, and riders reach their floors, even if cars that can't carry them
  keep coming, or a crowd wants the only one that can.
- One `board` answers every call that it could, and a car is only kept for a call that it suits.
- The others get in after a wheelchair, and the car leaves, however often that button is pressed.
- Reporting the same load again does just what a tick would.
- The right `Refusal` or `BadSetup` is given, and values pass intact to and from C.
- Cars follow the "Other rules" in NOTES.md, apart from what's proved above. Those cover which car
  gets a call, the limits on a due call's moves, how long doors stay open, keeping room, telling
  riders from a trolley, missed calls, turns and parking.
- In a rush that never ends, whoever is at the front of each queue gets in within the time below,
  where a round trip takes in every floor and two stops. Those rushes have 3 to 6 floors and 1 to 4
  cars, with varied settings, skips, weights, trolleys and habits.

      2 × (long_wait + their delay in pressing again + (busy buttons + 1) × a round trip)

`stet test --scripts` runs the tests. Those in tests/bank/ take one subject each, and the others in
tests/ run days and rushes in front of a referee that sees only what a simulator would.
test/hosts.sh builds and runs the C callers, including the example above.

## Limits

**Who can wait without end**
- There's no limit on the wait of someone who is further back in a queue, keeps being pushed past,
  takes over a minute to press again, or needs more than half a car. A call carries no weight, so
  it's answered even if the next person doesn't fit. Everyone whom a car could carry counts as one
  queue.
- Riders who keep pressing their floors only after those have gone by can starve another floor.
- Someone who keeps stepping in and out of a doorway holds that car and its riders, though it stalls
  and its calls go to other cars.
- Nobody is routed through a change of cars, so your simulator has to make a call for each leg.

**Wheelchairs**
- Allow for an attendant, or a scale that doesn't read 0, in a car's `empty_load`. If every
  wheelchair car keeps more than that, and `send_empty_car` is on, no wheelchair is served, though
  its call may show as assigned.
- A crowd follows the first wheelchair in, so a line of wheelchair users may get one car each.
- A kept car takes any rise in load for the wheelchair, and only waits for riders whose loads come
  less than `wheelchair_dwell` apart. So with slower reports, or a scale that flickers, a crowd can
  push past.

**What loads can't show**
- An even exchange of people that lasts for `stall_time` is taken for a stall. So is a crowd that
  has got in, and takes that long to get out again at the same stop.
- A scale that keeps drifting one way hides jammed doors until it stops.
- A load that's shut in with no floor pressed is taken for a trolley, unless a floor is pressed
  before the car next boards. After that only a lower load rules it out, so if people always get in
  while others get out, the car may go on keeping no room for a wheelchair.
- An empty car that nobody gets into is taken as a sign that its callers have gone.

**Waiting beside an idle car**
- A due call only moves twice, so it may go on waiting for its car while another stands idle at its
  floor.
- A car with a trolley pauses for up to 5 minutes after opening in vain, even if the next person
  would fit.
- Demand is counted by floor. So a parked express can keep a low car from parking at the same floor,
  though it can't carry anyone there.

**Calling from C**
- A `kind` or other enum that isn't in the header aborts the process. So does a time or a setting
  beyond 18,000 years, such as `INT64_MAX` for "never".
- Use a bank from one thread at a time.

**Speed.** The cost of a report grows with the square of the number of cars, and of the calls that
are waiting, so a bank of several hundred cars is slow. These times are for whole runs of
out/stadium, with both rushes and the simulator's own work, on one core. They vary with how busy the
machine is.

| Arguments | Destinations | Skipped floors | Time |
|-|-|-|-|
| `12 40 100000 7` | no | no | 5 to 8 s |
| `12 40 100000 7 none` | yes | no | 12 to 21 s |
| `12 40 100000 7`, then `6-11 1-5` 18 times and `none` 4 times | yes | yes | 25 to 40 s |
| `100 40 30000 7 none` | yes | no | 70 to 120 s |
