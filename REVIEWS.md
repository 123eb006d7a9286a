# Reviews

## 2027-01-09, at 32b1a71

I drove the C library from a simulator of my own, through about 55,000 generated rushes. They had 3 to
14 floors, 1 to 8 cars of 630 to 5,000 kg, skips, attendants, trolleys, late presses, breakdowns with
and without a report, crowds going both ways, and people who take up to 2 s each to get in *and* out.
I looked for starved floors, stranded riders, refused reports and cars that never come to rest, and
only bug 1 turned up. Another 3,000 looked for people waiting beside an idle car. README.md's C example
runs, and its sample output and its times for 100,000 and 30,000 people are right.

Unless a case says otherwise, it has 6 floors, the standard settings, a tick each second, 2 s for each
instruction, and a `wheelchair_space` of 450. People weigh 75 kg, and a wheelchair 250. They go through
the doors one at a time, every 2 s, each reported as `blocked` and then the new load. Riders get out
before anyone gets in, as in hosts/c/stadium.c.

### Bugs

**1. With `send_empty_car` off, a crowd that goes both ways keeps a wheelchair out for as long as it
lasts.**
- *Input.* One car of 1,600 kg, with `send_empty_car` off. From 0 s, 750 people wait at floor 0 for
  floor 5, and 750 at floor 5 for floor 0. At 300 s a wheelchair user calls up from floor 0, and presses
  again whenever that's answered. The crowd gets in first whenever a `board` is for everyone, as the
  sample's does.
- *Right answer.* The wheelchair gets in at the car's next visit, or soon after. SPEC.md keeps room for
  wheelchair users, and by rule 11 of NOTES.md nobody waits forever because a crowd wants the only car
  that can carry them. With `send_empty_car` on, the same wheelchair waits 114 s.
- *What it did.* The car opens at floor 0 at 372 s, with 21 riders. At 382 s it boards for wheelchairs
  only and answers the call, with 15 still to get out. At 394 s it boards for everyone, with 10 still to
  get out, so the wheelchair never had the doorway. The crowd fills the car, and later visits go the
  same way. **The wheelchair waited 6,942 s**, until all 750 had gone, and with an endless crowd it was
  still there after 24 hours. Each visit was reported as `answered`.
- It's much the same if they press again after 10 or 30 s. At 1 s a person the wait is 4,083 s, and
  with two cars it's 3,349 s. NOTES.md's "kept for 12 s" is followed to the letter, so that rule and
  rule 11 disagree here.

**2. A wheelchair call stays with a car that takes minutes to empty, while an empty one stands idle.**
- *Input.* Two cars of 5,000 kg. Car 0 starts at floor 0. Car 1 starts at floor 1, and skips floor 0. At
  0 s, 66 people call up from floor 0, and ride car 0 to floor 1, where it's reported opened at 145 s. At
  152 s there's a wheelchair call up from floor 1.
- *Right answer.* Car 1 is empty and idle at that floor, and could board at 154 s. NOTES.md says that a
  call moves to a car that would be at least half a stop quicker, and this call has used none of its
  moves. If the two cars are given in the other order, the wait is 2 s.
- *What it did.* It assigned the call to car 0, which had over 4,500 kg still to get out, and never
  moved it. The call was answered at 275 s, **after 123 s**, and car 1 was told nothing.
- The wait is the same if car 1 skips nothing, and so has parked one floor below. With cars of 1,600 kg,
  21 riders and the call at 62 s, the wheelchair gets in after 35 s.

### For the owner to decide

README.md or NOTES.md names each of these, so they aren't bugs. I saw each, and each could hurt someone.

- **A flickering scale hides jammed doors.** With 12 floors, a car was jammed open at floor 2, and its
  load went between 75 and 76 kg. A call at floor 3 was still waiting after an hour, with a second car
  idle at floor 11. This is NOTES.md's open question.
- **An attendant who isn't in `empty_load`.** With 80 kg in each of two busy cars, a wheelchair wasn't
  served in two hours, though its call showed as assigned.
- **Pressing again after more than a minute.** With one car of 1,600 kg, `full_percent` 100, and an endless
  crowd on floor 5 who get in at once, someone on floor 2 who pressed again after 90 s wasn't carried in
  two hours. After 30 s, they waited 82 s.
- **A load of over half a car.** 900 kg at floor 0 wasn't carried in two hours, with a 630 kg car and a
  1,600 kg one both starting there.
- **A line of wheelchairs gets one car each.** Beside an endless crowd, with one car of 1,600 kg, the last
  of ten got in after 18 minutes.
- **A due call only moves twice.** In one rush, such a call then waited 174 s in all, and for 55 s of that
  an empty car stood idle at its floor.
- **`INT64_MAX` as a setting for "never"** aborts the process, instead of giving `bad_setting`.

README.md also says that riders who press their floors late can starve another floor. My one try at
that didn't.
