# Reviews

Bugs 1 to 5 have since been fixed, and a flickering scale no longer hides jammed doors. The reviews'
other points stand as limits.

## 2027-01-09, at 32b1a71

I drove the C library from a simulator of my own, through about 55,000 generated rushes. They had 3 to
14 floors, 1 to 8 cars of 630 to 5,000 kg, skips, attendants, trolleys, late presses, breakdowns with
and without a report, crowds going both ways, and people who take up to 2 s each to get in *and* out.
I looked for starved floors, stranded riders, refused reports and cars that never come to rest, and
only bug 1 turned up. Another 3,000 looked for people waiting beside an idle car. README.md's C example
runs, and its sample output and its times for 100,000 and 30,000 people are right.

Unless a case says otherwise, it has 6 floors, the standard settings, a tick each second, 2 s for each
instruction, and a `wheelchair_space` of 450. People weigh 75 kg, and a wheelchair 250. They go through
the doors one at a time, every 2 s, each reported as `blocked` and then the new load. Riders get out
before anyone gets in, as in hosts/c/stadium.c.

### Bugs

**1. With `send_empty_car` off, a crowd that goes both ways keeps a wheelchair out for as long as it
lasts.**
- *Input.* One car of 1,600 kg, with `send_empty_car` off. From 0 s, 750 people wait at floor 0 for
  floor 5, and 750 at floor 5 for floor 0. At 300 s a wheelchair user calls up from floor 0, and presses
  again whenever that's answered. The crowd gets in first whenever a `board` is for everyone, as the
  sample's does.
- *Right answer.* The wheelchair gets in at the car's next visit, or soon after. SPEC.md keeps room for
  wheelchair users, and by rule 11 of NOTES.md nobody waits forever because a crowd wants the only car
  that can carry them. With `send_empty_car` on, the same wheelchair waits 114 s.
- *What it did.* The car opens at floor 0 at 372 s, with 21 riders. At 382 s it boards for wheelchairs
  only and answers the call, with 15 still to get out. At 394 s it boards for everyone, with 10 still to
  get out, so the wheelchair never had the doorway. The crowd fills the car, and later visits go the
  same way. **The wheelchair waited 6,942 s**, until all 750 had gone, and with an endless crowd it was
  still there after 24 hours. Each visit was reported as `answered`.
- It's much the same if they press again after 10 or 30 s. At 1 s a person the wait is 4,083 s, and
  with two cars it's 3,349 s. NOTES.md's "kept for 12 s" is followed to the letter, so that rule and
  rule 11 disagree here.

**2. A wheelchair call stays with a car that takes minutes to empty, while an empty one stands idle.**
- *Input.* Two cars of 5,000 kg. Car 0 starts at floor 0. Car 1 starts at floor 1, and skips floor 0. At
  0 s, 66 people call up from floor 0, and ride car 0 to floor 1, where it's reported opened at 145 s. At
  152 s there's a wheelchair call up from floor 1.
- *Right answer.* Car 1 is empty and idle at that floor, and could board at 154 s. NOTES.md says that a
  call moves to a car that would be at least half a stop quicker, and this call has used none of its
  moves. If the two cars are given in the other order, the wait is 2 s.
- *What it did.* It assigned the call to car 0, which had over 4,500 kg still to get out, and never
  moved it. The call was answered at 275 s, **after 123 s**, and car 1 was told nothing.
- The wait is the same if car 1 skips nothing, and so has parked one floor below. With cars of 1,600 kg,
  21 riders and the call at 62 s, the wheelchair gets in after 35 s.

### For the owner to decide

README.md or NOTES.md names each of these, so they aren't bugs. I saw each, and each could hurt someone.

- **A flickering scale hides jammed doors.** With 12 floors, a car was jammed open at floor 2, and its
  load went between 75 and 76 kg. A call at floor 3 was still waiting after an hour, with a second car
  idle at floor 11. This is NOTES.md's open question.
- **An attendant who isn't in `empty_load`.** With 80 kg in each of two busy cars, a wheelchair wasn't
  served in two hours, though its call showed as assigned.
- **Pressing again after more than a minute.** With one car of 1,600 kg, `full_percent` 100, and an endless
  crowd on floor 5 who get in at once, someone on floor 2 who pressed again after 90 s wasn't carried in
  two hours. After 30 s, they waited 82 s.
- **A load of over half a car.** 900 kg at floor 0 wasn't carried in two hours, with a 630 kg car and a
  1,600 kg one both starting there.
- **A line of wheelchairs gets one car each.** Beside an endless crowd, with one car of 1,600 kg, the last
  of ten got in after 18 minutes.
- **A due call only moves twice.** In one rush, such a call then waited 174 s in all, and for 55 s of that
  an empty car stood idle at its floor.
- **`INT64_MAX` as a setting for "never"** aborts the process, instead of giving `bad_setting`.

README.md also says that riders who press their floors late can starve another floor. My one try at
that didn't.

## 2027-01-09, second review, at f099103

I looked at what the first review didn't list: other settings, and other habits of a simulator. About
135,000 endless rushes through the C library drew every setting, loads that are repeated each second,
people who get in while others get out, callers who walk away, wheelchair users who press both buttons,
overloads, doors that fail to close, and instructions that take 0 to 5 s. They had 2 to 7 floors and 1
to 4 cars, and looked for waits of over 5,000 s. Only bug 5 turned up. Bugs 3 and 4 came from reading
the code, so I left their habits out of those rushes. Another 18,800 had riders who press 7 to 25 s late.

These showed nothing wrong:
- 8,200 runs of hosts/c/stadium.c with drawn arguments, a few with odd ones, and two under valgrind.
- One rush with its clock started in 2027 and 15,800 years from 1970, and with its loads multiplied by
  up to 10^15. The instructions were the same.
- Four banks at once, each handed from thread to thread, with 400,000 random reports each, many of them
  impossible. I repeated that with `INT64_MAX` floors and settings of 15,800 years.

The cases have the first review's floors, settings, timings and weights, and its numbering goes on.

### Bugs

**3. If the same load is reported again just before riders press their floors, a wheelchair waits for as
long as the crowd lasts.**
- *Input.* One car of 1,600 kg at floor 0. From 0 s, 750 people wait at floor 0 for floor 5, and 750 at
  floor 5 for floor 0. Riders press their floors once the doors have shut. The simulator also reports
  the load every second, so each departure is `closed`, `weighed` with the same load, and `pressed`, all
  at one time. At 300 s a wheelchair user calls down from floor 2.
- *Right answer.* They get in after about 232 s, as they do if the load isn't repeated. The repeat tells
  the library nothing new. NOTES.md says that once a floor is pressed in a car, "those who last got in
  no longer count" as a load that stays, and that a car which keeps room for a wheelchair picks up
  nobody else. README.md gives its limit on waits for riders who press once the doors have shut.
- *What it did.* At each end the car boarded for everyone at 1,275 kg, though it owned the wheelchair
  call, and so passed floor 2 full. **The wheelchair waited 7,083 s**, until the crowd had gone. With an
  endless crowd it was still there after 24 hours.
- More cars don't cure it. With two, three and four, the waits were 3,399, 2,187 and 1,569 s, against
  141, 232 and 232 s without the repeat.

**4. The same happens if people get in while others are still getting out.**
- *Input.* As bug 3, but no load is repeated. The doorway is wide, so once the car has been told to
  `board`, one person gets out and another gets in every 2 s. Each is reported as `blocked` and then the
  new load.
- *Right answer.* The wheelchair gets in within a round trip or two, by the same rule about keeping room,
  and by rules 4 and 11 of NOTES.md. It takes 153 s if the same riders press as they get in. Nothing tells
  a simulator to hold people back after a `board`, and nothing is ever left in the car.
- *What it did.* **The wheelchair waited 4,539 s**, until the crowd had gone. With two, three and four
  cars, it waited 2,145, 1,359 and 957 s.

**5. If the only car has a heavy trolley in it, one press by someone who walks away starves that floor.**
- *Input.* One car of 1,600 kg at floor 0, which reports a trolley of 800 kg at 0 s and keeps it. At 0 s
  someone calls up from floor 2 and walks away, so the car boards there at 8 s and nobody gets in. From
  30 s, 750 people wait at floor 0 for floor 5. At 40 s one person calls up from floor 2.
- *Right answer.* They get in after about 144 s, as they do without the first press. The car has room for
  ten of them. NOTES.md says that if every working car keeps a load that leaves too little for a missed
  call, "one opens for it anyway", after a pause of 5 minutes at most. Rule 11 also rules this out.
- *What it did.* The call was assigned to the car at 40 s, and stayed so. The car passed floor 2 every
  78 s, full on the way up, and with only the trolley on the way down. **The person waited 5,844 s**,
  until the crowd had gone. With an endless crowd they were still there after 24 hours.
- With a trolley of 799 kg the wait is 150 s. Every rush that showed this came down to one car.

### For the owner to decide

README.md or NOTES.md allows each of these, so they aren't bugs. I saw each.

- **Late presses do starve a floor**, as README.md warns, though the first review couldn't show it. With
  3 floors and one car of 1,600 kg, riders pressed 15 s after getting in. An endless crowd went from
  floor 0 to 2, and someone turned up for floor 1 from floor 2, 20 s after the last had got in. A
  wheelchair going up from floor 1 wasn't carried in two hours. With prompt presses it waited 174 s.
- **Someone can wait four minutes beside an idle car that has room.** The only car stood at floor 2 with
  800 of its 1,600 kg taken by a trolley. Someone kept pressing there until 252 s, and never got in.
  Another person pressed at 260 s, and the car didn't open until 506 s. That's the pause after misses.
- **An express that can't carry anyone keeps a low car from parking for them.** With 12 floors, one car
  skipped 9 to 11, and people went from floor 0 to 8, each turning up 45 s after the last got in. Their
  mean wait was 9 s. It rose to 20 s when I added a car at floor 0 that skipped 1 to 8, and was never
  told anything. NOTES.md counts demand by floor, whichever cars suit it.
