# Stadium elevator dispatcher

A library for a crowd simulator in C. The simulator keeps the clock, the people and the motion, and
reports what happens. The library assigns hall calls to cars, and says when each is to move, stop,
open, board and close. It reassigns the calls that a full car passes, learns where crowds are from
the loads that cars leave with, parks idle cars there, and can send an empty car for a wheelchair.
Cars can skip floors, and calls can say where they're going.

## Try it

    stet release dispatcher.stet --lib c -o out
    cc -O2 -iquote out hosts/c/stadium.c out/libdispatcher.a -pthread -lm -o out/stadium
    out/stadium               # 6 floors, 8 cars and 1,500 people
    out/stadium 12 16 3000 7  # floors, cars, people and a seed

hosts/c/stadium.c is a small simulator to start from. It runs an arrival rush and an exit rush, and
prints how long people waited at each floor. A run of 12 floors, 40 cars and 100,000 people takes
about 5 seconds, or 12 if they name their destinations. The cost of a report grows with the square of
the number of cars, and of the calls that are waiting. So a bank of several hundred cars is slow, and
100 floors, 40 cars and 30,000 people who name their destinations take a minute.

After the seed, you can give the floors that each car skips. People then name their destinations, and
those whom no car can carry are counted apart, as `no car`. Here are two low cars, two expresses and
one for all floors. Five cars for all floors take 38.5 minutes over the same arrival.

    $ out/stadium 6 5 1500 1 4,5 4,5 1-3 1-3 none
    Arrival: 1500 people turned up in 30 min, and were carried in 31.9 min
      waiting at    people  mean (s)  longest (s)
      floor 0         1436        42          128
      floor 1            9        32           79
      floor 2           11        32           84
      floor 3           12        27           82
      floor 4           14        47          140
      floor 5           18        75          160
      wheelchairs       28        28          102
      everyone        1500        42          160
    Exit: 1500 people turned up in 15 min, and were carried in 25.4 min
      ...

## Calling it

```c
#include "dispatcher.h"
#include <stdio.h>

int main(void) {
  dispatcher_CarSpec cars[] = {{.capacity = 1600, .start_floor = 0, .wheelchair_space = 450}};
  dispatcher_Settings settings = dispatcher_Settings_standard();
  dispatcher_BankOrBadSetup bank = dispatcher_Bank_new(6, (dispatcher_CarSpecSlice){cars, 1}, &settings);
  if (bank.kind != dispatcher_BankOrBadSetup_ok) return 1;

  // One second in, someone on floor 4 wants to go down. Times are in microseconds.
  dispatcher_Event event = {.kind = dispatcher_Event_call,
                            .call = {.floor = 4, .direction = dispatcher_Direction_down}};
  dispatcher_ReplyOrRefusal reply = dispatcher_Bank_report(&bank.ok, 1000000, &event);
  if (reply.kind != dispatcher_ReplyOrRefusal_ok) return 1;

  for (size_t i = 0; i < reply.ok.instructions.size; i++) {
    dispatcher_Instruction next = reply.ok.instructions.data[i];
    if (next.action.kind == dispatcher_Action_move) printf("car %d moves\n", (int)next.car);
  }

  dispatcher_drop_Reply(&reply.ok);
  dispatcher_drop_Bank(&bank.ok);
}
```

Each reply has instructions for cars, and notices that a call is `assigned`, `answered` or
`unservable`. A car gets no further instruction until you report that it has finished the last.

| Instruction | The simulator | Then it reports |
|-|-|-|
| `move` | takes the car one floor up or down | `arrived`, while the car can still stop there |
| `stop` | brings it to rest at that floor | `stopped` |
| `open` | opens the doors, and lets people out | `opened` |
| `board` | lets in those whom it's for, `everyone` or `wheelchairs_only`, if they're going its way to a floor that the car serves | nothing |
| `close` | closes the doors | `closed`, or `blocked` |

A `board` has a `direction` and an `audience`, and stands until that car's next `board` or `close`.
A car that answers a wheelchair call boards for wheelchair users only, even if it was boarding for
everyone. Once its load has risen, or `wheelchair_dwell` has passed, it boards for everyone if the
standard button is lit and there's room. So have those who were cut off press again. That time starts
again with each load that's lower than any before it at that stop, so it waits for riders to get out.

Also report each hall `call`, each floor that's `pressed` in a car, each new load (`weighed`), a
doorway that's `blocked`, and a car that goes `out_of_service` or back `in_service`. Send a `tick` at
least once a second, since doors close and plans change only on a report. People who don't get into
the car that answered them have to press again, within a minute of its doors shutting. Report the
load once people have got out as well as once they have got in, since that's how the library sees
that nobody could.

A car that gets nowhere for `stall_time` is *stalled*, and loses its calls. A load between its `open`
and its `closed` *counts*, so that it starts that time again and ends a stall, if it's:
- lower than any before it at that stop, including the one that the car opened with, or
- higher than any since that lowest was first reached.

A stop lasts until the doors have shut and needn't reopen. So report the load as people go through the
doors, and a big car can take as long as it needs to empty and then fill. A `blocked` doorway or a load
that goes back and forth doesn't count, so jammed doors are still noticed. But loads can't tell every
crowd from a jam:
- An even exchange of people that lasts for `stall_time` is taken for a stall. So is a crowd that has
  got in, and takes that long to get out again at the same stop.
- A scale that keeps drifting one way can still hide a jam.

A report that can't be true, such as one about a car that isn't there, is refused. But a `kind` or
other enum that isn't in the header, or a time beyond 18,000 years, aborts the process. Use a bank
from one thread at a time. out/dispatcher.h describes every event and setting, and NOTES.md has the
finer rules.

### Skipped floors and destinations

```c
int64_t skips[] = {1, 2, 3};
dispatcher_CarSpec express = {.capacity = 1600, .skips = {.data = skips, .size = 3}};
dispatcher_Call call = {.floor = 0, .direction = dispatcher_Direction_up,
                        .destination = {.is_some = true, .value = 5}};
```

A car *serves* the floors that it doesn't skip, which have to include its start floor and one more.
It passes the others by `move` and `arrived`, and pressing one in the car is refused as
`floor_not_served`.

Only a car that *suits* a call gets it, and the call is unservable while there's none. A car has to
serve the call's floor and its `destination`. If there's no destination, it has to serve every floor
beyond that way, so name them in a bank that has no car for all floors. Calls that differ in
destination have their own owners and notices, and one `board` can answer several. A destination makes
no stop, so riders still press their floors.

Nobody is routed through a change of cars. If no one car serves both of somebody's floors, your
simulator has to make a call for each leg.

## What's proved

These hold for every report, whatever came before it. They say what the library never gets wrong, and
not that a car ever comes or that anyone gets in. They also rely on the simulator to report truly and
to do as it's told, so a car's load here is the last that you reported. The claims are on `Bank.new`
and `Bank.report`, and their terms are in src/rules.stet.

**Setups and reports**
- A bank is made just when its setup is in range. It has the settings that you gave and no calls,
  its clock is at 0, and its cars stand shut at their floors, empty, in service and without stops.
  They skip just the floors that you gave.
- Only a report that can't be true is refused, and it changes nothing. Any other sets the clock to
  its time. The library's own code never panics.
- No call, notice or stop appears for a button that nobody pressed.

**Doors and travel.** A *stop* is a floor that has been pressed in the car.
- A car is never told to move between being told to open and being reported closed. It's only told
  to open at rest, and to board or close once it has opened.
- A reply has one instruction at most for each car, and none for a car that hasn't finished its last.
  A car that's under way always has one to carry out.
- A car never turns back, or boards for the opposite way, while it has a stop ahead.
- A stop lasts until the doors are told to open at that floor. The car isn't sent past it, or left
  standing shut while it has one.
- A car is never sent out of its shaft, and never sets off from rest with more than its capacity.
- A car is never told to stop, open or park at a floor that it skips. It's only told to move or board
  toward a floor that it serves.

**Stalls.** A car is *working* if it's in service and not stalled.
- A car is stalled just when it has got nowhere for `stall_time`. It gets somewhere when:
  - it reaches a floor, comes to rest or is standing shut
  - its doors shut, with no stop there and no overload
  - it reports a load that counts, by however little, between its `open` and its `closed`.
- So a crowd that steadily empties a car, fills it, or empties and then fills it never stalls it. Doors
  that stay jammed do, so long as the load stays between the stop's lowest and the highest since.
- Only a working car is told to board. But a `board` that it was given earlier still stands, so people
  may go on getting into a car that has just gone out of service.

**Calls.** A car has *room* if it's under `full_percent`. For a wheelchair it also needs its
`wheelchair_space` free, and with `send_empty_car` on, no more than its `empty_load` aboard.
- Every waiting call belongs to exactly one car, or is unservable. That car is working, suits the
  call, and takes wheelchairs if the call is for one. It has room, or else has a stop or open doors by
  which somebody could get out. A call is only unservable if there's no such car, not counting doors
  that are still opening.
- There's a notice just when a call is new, changes hands or ends, and a reply has one at most for
  each call.
- A call only ends with an `answered` notice, in the reply that tells that car to board. The car
  suits the call, is open at its floor, is going its way and has room.
- A standard call is only answered with a `board` for everyone. A wheelchair call is answered with
  one for wheelchair users only, unless that car has already boarded for them at that visit.
- After a `board` for wheelchair users only, the car isn't told to close, or to let anyone else in,
  until it reports a higher load or `wheelchair_dwell` has passed. That time starts again with each
  load that's lower than any before it at that stop. Pressing again adds no time.

Five smaller steps are proved by themselves. When `Bank.report` takes them is only tested.

- A car that has been chosen to pick people up at its floor doesn't leave their way until it has
  boarded for them.
- A call that's *due*, as after a long wait, only changes cars a few times before it keeps to one.
  What's proved is that each change is counted, apart from a full car's handing it on. The limits, and
  its keeping to one car afterward, are only tested. The count starts again if a loaded car opens for
  it and nobody gets in.
- When a full car passes its own call, the call goes to a car with room, if any working car that suits
  it is shut and has room. That leaves out a call that's keeping to its car, or whose last car nobody
  could get into. Calls that the full car doesn't suit are left as they were.
- A wheelchair call that's new or is being reviewed goes to a car with room, if an idle car that suits
  it and has room is standing shut at its floor or the next. That leaves out a call that has used up
  its moves, or is keeping to its car.
- A car that's given the same load again is left just as it was. That the whole report then does what a
  tick would is only tested.

## What's only tested

- That cars do come, people get in, and riders reach their floors. The proofs would let a call wait
  forever with its car, or be answered by one that isn't full but is too tight for the next person. Its
  car may also never have room, as when a wheelchair needs an empty car and each keeps more than its
  `empty_load`. See "How long people wait".
- That nobody waits forever because cars that can't carry them keep coming, or a crowd wants the only
  one that can.
- That one `board` answers every call that it could, that a car is only kept for a wheelchair call
  that it suits, and that NOTES.md's misses and turns only count for calls that it suits.
- That the others get in after a wheelchair, and that the car leaves however often that button is
  pressed, or its load goes back and forth. Also whether a car is kept a second time at a stop, and
  when a crowd gets a car first.
- How long doors stay open otherwise, and which `Refusal` or `BadSetup` is given.
- Which car gets a call otherwise, noticing that a full car has passed one, when a car keeps room,
  telling riders from a trolley, what's learned, and where cars park.
- The C callers, and the passing of values to and from C. An enum or a time that's out of range is
  caught at run time, as above.

tests/ runs generated days and rushes in front of a referee that sees only what a simulator would.
test/hosts.sh builds and runs the C callers.

## How long people wait

If a loaded car opens for a call and nobody gets in, the next press is due at once, and waits for a
roomier car. tests/mixed_rush.tests runs rushes that never end, and expects whoever is at the front
of each queue to get in within

    2 × (long_wait + their delay in pressing again + (busy buttons + 1) × a round trip)

where a round trip takes in every floor and two stops. That limit is tested, and not proved. The
rushes have 3 to 6 floors, 1 to 4 cars of 320 to 1,600 kg, people of 30 to 149 kg, wheelchairs,
trolleys that are left in cars, slow doorways, loads that are reported late enough to stall a car, and
a few values of every setting, with `full_percent` from 1 to 100. Some have an attendant in the first
car, someone who never fits and keeps pressing, or riders who only press their floors once the doors
have shut. Some have cars that skip floors, several destinations at one floor, and a crowd that pushes
past wheelchairs. Some have crowds going both ways, people who get in while others get out, a load
that's reported again before riders press, or a trolley in every car and people who walk away.

There's no limit for someone further back in a queue, for someone whom others keep pushing past, for
someone who takes over a minute to press again, or for a load of more than half a car. Riders who
keep pressing their floors only after those have gone by can starve another floor. The library
sees only buttons and loads, so it takes an empty car that nobody got into as a sign that they have
gone. A `board` isn't for one destination, so everyone whom a car could carry counts as one queue.
Someone who keeps stepping in and out of a blocked doorway holds that car and its riders for as long
as they do, but it stalls, and its calls go to other cars.

A load that's shut in with no floor pressed is taken for a trolley, unless a floor is pressed before
the car next boards. It's only ruled out by a lower load, so if people always get in while others get
out, the car may go on keeping no room for a wheelchair.

A kept car only waits for riders whose loads are reported less than `wheelchair_dwell` apart, and it
takes any rise in load for the wheelchair. So with slower reports, or a scale that flickers, a crowd
can still push past.

A crowd follows the first wheelchair in, so with `send_empty_car` on, a line of wheelchair users at a
busy floor mostly gets one car each. If wheelchairs have kept the others at a floor out for
`long_wait`, the others get one car first, and the wheelchair call waits for the next.

If a car has an attendant, or a scale that doesn't read 0, allow for that in its `empty_load`. A car
that keeps more than that is never empty for a wheelchair. If every wheelchair car does, and
`send_empty_car` is on, no wheelchair is served, though its call shows as assigned whenever such a
car has stops or open doors.
