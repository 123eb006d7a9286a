# Stadium elevator dispatcher

A library for a crowd simulator in C. The simulator keeps the clock, the people and the motion, and
reports what happens. The library assigns hall calls to cars, and says when each is to move, stop,
open, board and close. It reassigns the calls that a full car passes, learns where crowds are from
the loads that cars leave with, parks idle cars there, and can send an empty car for a wheelchair.

## Try it

    stet release dispatcher.stet --lib c -o out
    cc -O2 -iquote out hosts/c/stadium.c out/libdispatcher.a -pthread -lm -o out/stadium
    out/stadium               # 6 floors, 8 cars and 1,500 people
    out/stadium 12 16 3000 7  # floors, cars, people and a seed

hosts/c/stadium.c is a small simulator to start from. It runs an arrival rush and an exit rush, and
prints how long people waited at each floor. A run of 12 floors, 40 cars and 100,000 people takes
about 5 seconds. The cost of a report grows with the square of the number of cars, so a bank of
several hundred is slow.

## Calling it

```c
#include "dispatcher.h"
#include <stdio.h>

int main(void) {
  dispatcher_CarSpec cars[] = {{.capacity = 1600, .start_floor = 0, .wheelchair_space = 450}};
  dispatcher_Settings settings = dispatcher_Settings_standard();
  dispatcher_BankOrBadSetup bank = dispatcher_Bank_new(6, (dispatcher_CarSpecSlice){cars, 1}, &settings);
  if (bank.kind != dispatcher_BankOrBadSetup_ok) return 1;

  // One second in, someone on floor 4 wants to go down. Times are in microseconds.
  dispatcher_Event event = {.kind = dispatcher_Event_call,
                            .call = {.floor = 4, .direction = dispatcher_Direction_down}};
  dispatcher_ReplyOrRefusal reply = dispatcher_Bank_report(&bank.ok, 1000000, &event);
  if (reply.kind != dispatcher_ReplyOrRefusal_ok) return 1;

  for (size_t i = 0; i < reply.ok.instructions.size; i++) {
    dispatcher_Instruction next = reply.ok.instructions.data[i];
    if (next.action.kind == dispatcher_Action_move) printf("car %d moves\n", (int)next.car);
  }

  dispatcher_drop_Reply(&reply.ok);
  dispatcher_drop_Bank(&bank.ok);
}
```

Each reply has instructions for cars, and notices that a call is `assigned`, `answered` or
`unservable`. A car gets no further instruction until you report that it has finished the last.

| Instruction | The simulator | Then it reports |
|-|-|-|
| `move` | takes the car one floor up or down | `arrived`, while the car can still stop there |
| `stop` | brings it to rest at that floor | `stopped` |
| `open` | opens the doors, and lets people out | `opened` |
| `board` | lets in the people who are going its way | nothing |
| `close` | closes the doors | `closed`, or `blocked` |

Also report each hall `call`, each floor that's `pressed` in a car, each new load (`weighed`), a
doorway that's `blocked`, and a car that goes `out_of_service` or back `in_service`. Send a `tick` at
least once a second, since doors close and plans change only on a report. People who don't get into
the car that answered them have to press again.

A report that can't be true, such as one about a car that isn't there, is refused. But a `kind` or
other enum that isn't in the header, or a time beyond 18,000 years, aborts the process. Use a bank
from one thread at a time. out/dispatcher.h describes every event and setting, and NOTES.md has the
finer rules.

## What's proved

These hold for every report, whatever came before it. The claims are on `Bank.new` and
`Bank.report`, and their terms are in src/rules.stet.

- A car is never told to move between being told to open and being reported closed.
- A car never moves or boards the opposite way to the last time while it has a stop further on.
- A passenger's stop lasts until the doors are open at that floor, and the car isn't sent past it.
- A car is never sent out of its shaft, and never sets off from rest with more than its capacity.
- Every waiting call has exactly one owner, which is in service and not stalled, or else it's
  unservable, and then no such car has room for it. There's a notice whenever that changes.
- A call only ends with a notice that names a car which is open at its floor, is going its way and
  has room. For a wheelchair that's an empty car, or one with its space free if you chose that.
- Only a report that can't be true is refused, and it changes nothing. The library's own code never
  panics.

## What's only tested

- That cars do come, so that everyone is served and no floor is starved, even in an endless rush.
- When a car counts as stalled, how long doors stay open, and that they only open at rest.
- Which car gets a call, the handing on of passed calls, what's learned, and where cars park.
- The C callers, and the passing of values to and from C.

tests/ runs generated days and rushes in front of a referee that sees only what a simulator would.
test/hosts.sh builds and runs the C callers.
