# Joint Coat Scheduler

`jointcoat` is a command for the foreman of a drywall crew. Finishing a room takes several coats of
joint compound, each of which has to dry before the next, and then sanding. The dust from sanding
ruins any wet compound in that room or next door.

You write a job file that lists the rooms, their steps, your working hours and your drying times.
The command prints a plan for one crew, day by day. It allows for each room's humidity, fills drying
time with work in other rooms, and keeps sanding away from wet compound.

## Planning a job

With Stet installed, run these two commands in this folder. The first builds the program, and takes a
minute or two because it also runs the proofs and the tests. The second plans a job of three rooms.

    stet release -o out/jointcoat
    out/jointcoat examples/suite.job

That job file is

```
start 2027-01-11
hours mon-fri 07:00-12:00 12:30-15:30

dry tape    40% 12h, 60% 18h, 80% 36h
dry finish  40% 4h,  60% 6h,  80% 20h

room Bedroom
  humidity 40%
  adjoins Bath
  coat tape 3h
  coat finish 2h
  sand 1h30m

room Bath
  humidity 70%
  coat tape 1h
  coat finish 45m
  sand 30m

room Den
  humidity 60%
  coat tape 2h30m
  coat finish 2h
  sand 1h
```

and its plan is

```
Mon 2027-01-11
  07:00-10:00     3h  Bedroom  tape           dries 12h, until Mon 2027-01-11 22:00
  10:00-11:00     1h  Bath     tape           dries 36h, until Tue 2027-01-12 23:00
  11:00-12:00     1h  Den      tape (1 of 2)
  12:30-14:00  1h30m  Den      tape (2 of 2)  dries 18h, until Tue 2027-01-12 08:00
  14:00-15:30  1h30m  (wait)

Tue 2027-01-12
  07:00-09:00     2h  Bedroom  finish         dries 4h, until Tue 2027-01-12 13:00
  09:00-11:00     2h  Den      finish         dries 6h, until Tue 2027-01-12 17:00
  11:00-12:00     1h  (wait)
  12:30-15:30     3h  (wait)

Wed 2027-01-13
  07:00-08:30  1h30m  Bedroom  sand
  08:30-09:15    45m  Bath     finish         dries 20h, until Thu 2027-01-14 05:15
  09:15-10:15     1h  Den      sand
  10:15-12:00  1h45m  (wait)
  12:30-15:30     3h  (wait)

Thu 2027-01-14
  07:00-07:30    30m  Bath     sand

Work ends Thu 2027-01-14 07:30, after 14h15m of labor and 10h15m of waiting.
```

Each row gives its times, its length, the room and the step. A step that stops for a break or for the
night has a row for each part, and a coat's last row says when it will be dry.

The file may be `-`, for standard input. The exit code is 1 for a mistake in the job, 2 for a wrong
command, an unreadable file or an unknown time zone, and 3 if the plan couldn't be written.

## The job file

| Line | Meaning |
|-|-|
| `start 2027-01-11 10:00` | The plan begins then. Without a time, it begins at 00:00. |
| `hours mon-fri 07:00-12:00 12:30-15:30` | The crew works these hours, on a 24-hour clock. Add lines for other days, such as `hours sat 08:00-12:00`. |
| `off 2027-01-18 2027-02-15` | The crew doesn't work on these days. This line is optional. |
| `dry tape 40% 12h, 60% 18h` | This type of coat takes this long to dry at each humidity. You choose the names. |
| `pause skim 30m` | This type of coat may be left partway for this long, in any room. Without such a line, there's no limit. |
| `room Dining room` | A room begins here. The six lines below describe the latest one. |
| `humidity 55%` | The room is expected to have this humidity, as a whole percentage. |
| `adjoins Hall, Kitchen` | Its dust reaches these rooms. Saying so in either room is enough. |
| `coat tape 1h30m` | It needs this coat, which takes this much labor. Steps are done in the order that they're written. |
| `sand 45m` | It needs sanding, which takes this much labor. |
| `done 2027-01-11 11:00` | The step above was finished then. |
| `left 30m` | The step above is begun, and needs this much more labor. |
| `# a note` | This is a comment, which needs a line of its own. |

Two slips would get sanding beside a wet coat, so they're refused: a room's name that contains
`adjoins`, and a type of coat that's just `sand` or `sanding`. **Any other type is a coat,** such as
`sand finish`. So `coat final sanding 1h` may be planned beside wet compound, with no warning. Always
write sanding as `sand 1h`.

A time from `1:00` to `5:59` could be morning or afternoon, so it's refused: write `01:00` or `13:00`.
No rule can tell what every foreman meant, and any other time is read on the 24-hour clock. So an
evening crew's `6:00-9:00` is planned for the morning, with no warning. Write `18:00-21:00`.

The ranges of one `hours` line have to be in the order of the day. They may touch, but not overlap.
Separate `hours` lines may come in any order.

Hours and days off go by the calendar day, so split a night shift at midnight. Five nights from
Monday are `hours mon-fri 22:00-24:00` and `hours tue-sat 00:00-06:00`.

A humidity between two entries of the table gets the longer of their times, and one below the table
gets the driest entry's. One above the table is refused, since any guess might be too short.

Times are in the computer's time zone, or the one that `TZ` names, so a coat still gets its full
time on the night that the clocks go forward. On the night that they go back, a time that they show
twice is printed as `01:30 (1st)` or `01:30 (2nd)`.

## Not leaving a coat half done

With `pause skim 30m`, a skim coat may stop for a half-hour lunch, but not for the night. The line
may come anywhere in the file, once for each type that has a `dry` line.

- A stop is counted in real minutes, and may be exactly as long as the line says. `0m` allows none.
  Ranges of hours that touch have no stop between them, even at midnight, unless they meet in an hour
  that the clocks skip or repeat.
- The coat starts at the first working minute from which it can be finished that way. Until then the
  crew does other work or waits, and the coat isn't wet.
- Sanding, other types of coat and a coat with a `left` line stop and go on as usual.
- If the hours never let a coat be finished that way, the job is refused, with the room's name and
  the coat's, for the first such coat in the file. That's judged by ordinary weeks, with no days off
  and no change of the clocks. Done and begun coats aren't judged.

## Planning again from partway through

Keep the file, move its start, and record where the crew has got to. examples/partway.job is

```
start 2027-01-12 10:00
hours mon-fri 07:00-12:00 12:30-15:30

dry tape    40% 12h, 60% 18h, 80% 36h
dry finish  40% 4h,  60% 6h,  80% 20h

room Bedroom
  humidity 40%
  adjoins Bath
  coat tape 3h
    done 2027-01-11 10:00
  coat finish 2h
    left 30m
  sand 1h30m

room Bath
  humidity 70%
  coat tape 1h
    done 2027-01-11 11:00
  coat finish 45m
  sand 30m
```

and its plan is

```
Still wet: Bath tape, until Tue 2027-01-12 23:00

Tue 2027-01-12
  10:00-10:30    30m  Bedroom  finish  dries 4h, until Tue 2027-01-12 14:30
  10:30-12:00  1h30m  (wait)
  12:30-15:30     3h  (wait)

Wed 2027-01-13
  07:00-08:30  1h30m  Bedroom  sand
  08:30-09:15    45m  Bath     finish  dries 20h, until Thu 2027-01-14 05:15
  09:15-12:00  2h45m  (wait)
  12:30-15:30     3h  (wait)

Thu 2027-01-14
  07:00-07:30    30m  Bath     sand

Work ends Thu 2027-01-14 07:30, after 3h15m of labor and 10h15m of waiting.
```

- A done step isn't planned. A done coat dries from its time, and until then holds up its room and
  the sanding next door, even if a later step was done on top of it. Those that dry after the start
  are listed first. If every step is done, `No work is left.` takes the place of the days.
- A begun coat is wet until it's been finished and has dried. The crew goes back to it before it
  starts any other step, unless its room's earlier coats are still drying. Of several that are ready,
  it takes the first in the file. A begun sanding is planned like any other.
- `left` may be more than the labor that was first written. The summary counts from the start on.
- A step may have one `done` or `left` line, and only if its room's earlier steps are all done. A
  `done` time can't be after the start, or before that of the room's previous step.
- Times are written as in `hours`, so `24:00` is fine and `2:30` is refused. One that the clocks skip
  or show twice means the later moment.

**What's done is taken on your word,** even if it was outside the hours, overlapped other work or came
too soon. So if you write `done 2027-01-11 07:00` for a coat that was finished at 19:00, there's no
warning, and the plan takes it to be dry twelve hours before it is.

## How short the plan is, and how long it takes

The program makes a first plan, and then tries other orders. With `pause` lines it also tries habits
that the crew could keep all through the job, such as to skim each morning and tape each afternoon.
The result is short, but may not be the shortest.

The search stops as soon as the crew never waits, so many jobs take less than a second at any size.
Otherwise it does a set amount of work. These are the longest times among made-up jobs of four steps
to a room, on one machine in January 2027. A slower machine takes longer, and prints the same plan.

| Rooms | Without `pause` lines | With `pause` lines |
|-|-|-|
| 3 | 0.1 s | 0.1 s |
| 10 | 1.5 s | 2 s |
| 120 | 1.5 s | 5 s |
| 2,000 | 3 s | 6 s |
| 10,000 | 6 s | 11 s |

## What's proved, and what's only tested

The proofs follow a job from the file's words to the lines that are printed. They cover every run
that prints a plan. That a good file gets a plan, with no crash, is only tested.

**The job is the file's** (src/job_file_rules.stet).
- Each room has just the steps that are written under it, in that order, with their labor.
- A step is done or begun just if a `done` or `left` line under it says so. A done coat dries from
  that line's time, and a begun step has that line's labor in place of its own.
- Each coat's drying time is the table's for its own type and its own room's humidity, by the rule
  above. The table has one entry for each of a `dry` line's pieces between commas, and no others.
- Each coat has the limit of the `pause` line for its type, and no limit if there's no such line.
- Every name in an `adjoins` line makes the two rooms adjoin, both ways.
- No room's name contains `adjoins`, and no `coat`, `dry` or `pause` line's type is `sand` or `sanding`.
- The plan's start is the `start` line's date and time. The calendar has every day off, and no hours
  that the file doesn't give.
- No range of an `hours` line starts or ends with a one-digit hour from 1 to 5, and each one ends by
  the time that those to its right start.

These are only tested:
- Splitting the file into lines and words, and which spellings count as the same name.
- Reading a single value: `1h30m`, `55%`, a date, a time, a range of days or times, or the name and
  numbers on a `dry` line.
- Which moment a `start` or `done` time means in the time zone.
- The other refusals, such as of two rooms with one name or a `done` time after the start, and which
  mistake is reported, in what words.

**The plan keeps the rules** (src/rules.stet and src/calendar.stet).
- Nobody sands while that room or an adjoining one has wet compound.
- No step starts until the room's earlier coats have had their full drying time.
- Both of those hold for coats that are done or begun, as well as for planned ones.
- Once a begun coat's room is dry, no step starts ahead of it but a begun coat earlier in the file.
- A coat that the plan starts never stops for longer than its `pause` line allows.
- The crew does one thing at a time.
- Every second of work is within the hours on the wall clock, and not on a day off, whatever the
  clocks do. The shifts come in order, don't overlap, and have no time before the start.
- No done step is planned. Every other is planned exactly once, in its room's order, with exactly the
  labor that it has left.

The proofs take the time zone's offsets on trust. These are only tested:
- The zone is the one that `TZ` names.
- The shifts have all of your hours. Where the clocks change, a shift may in fact lose time.
- The crew doesn't wait for a room that doesn't really adjoin, or while a begun coat is ready.
- When the crew turns to a coat with a `pause` line, it starts on the first minute from which it can
  keep to that line. Finding that minute in the shifts is proved (src/booking.stet), but not that the
  plan uses it.
- A coat that never fits is refused.

**The rows are the plan** (src/timetable.stet, src/report.stet and src/main.stet).
- Each stretch of planned work has one row, in order of time, and there's no other work. Waits fill
  the rest of the shifts, up to the end of the work.
- What's written is the plan for the file that was read, with a line for each row, and then the
  summary. `No work is left.` stands in for those only if every step is done.
- After planning, the exit code is 0 only if all of it was written. That lining up the columns gives
  one line for each row is checked on every run.

What each printed line says is only tested: a row's times, length, names and drying note, the day
headings and the summary's totals. So are the `Still wet` lines, and which coats get one.

**The tests** run with `stet test --scripts`, and the proofs with `stet prove`.
- test/check_plans.py runs the built program on 513 made-up jobs of up to 2,000 rooms, with tables
  that rise and fall, four kinds of week, and seven changes of the clocks. Half of them are under way,
  with steps that are done or begun, and a third have `pause` lines. It checks every printed column
  and total against the job, with none of the program's code.
- The tests in src/end_to_end/ run the whole command, and have a file for each subject. Other tests
  read back generated job files, and compare generated calendars with the wall clock.
- How short a plan is isn't proved. On 180 small jobs, some under way and some with pauses, tests
  compare it with the best of all possible orders. On 11 jobs of up to 150 rooms, each with a coat that
  fits only one part of the day, test/routines.py compares it with daily routines that a foreman might
  keep.
- Speed is only tested too. Those 11 jobs, and nine of 1,000 or 2,000 rooms with `pause` lines in
  test/speed.py, may each take at most 20 seconds of the processor's time.
