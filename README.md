# Joint Coat Scheduler

`jointcoat` plans one drywall crew's taping, coating and sanding, day by day. It allows for each
room's humidity, fills drying time with work in other rooms, and keeps sanding away from wet
compound.

    stet release -o out/jointcoat
    out/jointcoat examples/suite.job

That job file is

```
start 2027-01-11
hours mon-fri 07:00-12:00 12:30-15:30

dry tape    40% 12h, 60% 18h, 80% 36h
dry finish  40% 4h,  60% 6h,  80% 20h

room Bedroom
  humidity 40%
  adjoins Bath
  coat tape 3h
  coat finish 2h
  sand 1h30m

room Bath
  humidity 70%
  coat tape 1h
  coat finish 45m
  sand 30m

room Den
  humidity 60%
  coat tape 2h30m
  coat finish 2h
  sand 1h
```

and its plan is

```
Mon 2027-01-11
  07:00-10:00     3h  Bedroom  tape           dries 12h, until Mon 2027-01-11 22:00
  10:00-11:00     1h  Bath     tape           dries 36h, until Tue 2027-01-12 23:00
  11:00-12:00     1h  Den      tape (1 of 2)
  12:30-14:00  1h30m  Den      tape (2 of 2)  dries 18h, until Tue 2027-01-12 08:00
  14:00-15:30  1h30m  (wait)

Tue 2027-01-12
  07:00-09:00     2h  Bedroom  finish         dries 4h, until Tue 2027-01-12 13:00
  09:00-11:00     2h  Den      finish         dries 6h, until Tue 2027-01-12 17:00
  11:00-12:00     1h  (wait)
  12:30-15:30     3h  (wait)

Wed 2027-01-13
  07:00-08:30  1h30m  Bedroom  sand
  08:30-09:15    45m  Bath     finish         dries 20h, until Thu 2027-01-14 05:15
  09:15-10:15     1h  Den      sand
  10:15-12:00  1h45m  (wait)
  12:30-15:30     3h  (wait)

Thu 2027-01-14
  07:00-07:30    30m  Bath     sand

Work ends Thu 2027-01-14 07:30, after 14h15m of labor and 10h15m of waiting.
```

## The job file

| Line | Meaning |
|-|-|
| `start 2027-01-11` | The first day that the crew may work. |
| `hours mon-fri 07:00-12:00 12:30-15:30` | Working hours. Add lines for other days, such as `hours sat 08:00-12:00`. Split a night shift at `24:00`. |
| `off 2027-01-18 2027-02-15` | Days off, if there are any. |
| `dry tape 40% 12h, 60% 18h` | How long a type of coat takes to dry at each humidity. You choose the names. |
| `room Dining room` | Begins a room. The four lines below describe the latest one. |
| `humidity 55%` | Its expected humidity, as a whole percentage. |
| `adjoins Hall, Kitchen` | Rooms that its dust reaches. Saying so in either room is enough. |
| `coat tape 1h30m` | A coat, and its labor. Steps are done in the order that they're written. |
| `sand 45m` | Sanding, and its labor. |
| `# a note` | A comment, on a line of its own. |

A humidity between two entries of the table gets the longer of their times, and one below the table
gets the driest entry's. One above the table is refused, since any guess might be too short.

Times are in the computer's time zone, or the one that `TZ` names, so a coat still gets its full
time on the night that the clocks go forward. On the night that they go back, a time that they show
twice is printed as `01:30 (1st)` or `01:30 (2nd)`.

The file may be `-`, for standard input. The exit code is 1 for a mistake in the job, 2 for a wrong
command, an unreadable file or an unknown time zone, and 3 if the plan couldn't be written.

## How short is the plan?

The program makes a first plan, and then tries other orders for up to a couple of seconds. The
result is short, but may not be the shortest. A job of 2,000 rooms takes up to ten seconds, and one
of 10,000 about a minute.

## What's proved, and what's only tested

These are proved of every plan, given the job and the list of shifts that were made from the file
(src/rules.stet has the exact words):

- Nobody sands while that room or an adjoining one has wet compound.
- No step starts until the room's earlier coats have had their full drying time.
- The crew does one thing at a time, and only during its shifts.
- Every step is planned exactly once, in its room's order, with exactly its labor.

It's also proved that looking a humidity up in the table follows the rule above.

The rest is only tested: reading the file, turning weekly hours and days off into shifts, printing
the plan, that a plan is found at all, and how short it is. test/inspect.py checks the built
program's printed plans against the same rules. On 60 small jobs, a test compares the plan with the
best of all possible orders.
