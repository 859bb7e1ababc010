# Notes

## Open questions
None.

## Rules that must always hold
1. Nobody sands while that room, or one that adjoins it, has wet compound. A coat is wet until it's
   finished and has had its full drying time, whether it's planned, begun or done.
2. No step starts until the room's earlier coats, whether planned, begun or done, are finished and
   have had their full drying time, nights included.
3. A coat's drying time comes from my table and that room's humidity, and is never a hopeful guess.
4. The crew is never in two rooms at once.
5. The crew never works outside its hours.
6. Every step that isn't done is planned once, in order, from the start on, with all of the labor that
   it has left. No done work is planned again.
7. A coat that the plan starts isn't left partway for longer than its `pause` line allows.
8. A job never gets a plan if any of these is true.
   - An `hours` line has a one-digit hour from 1 to 5, or has ranges out of order.
   - A room's name contains `adjoins`, or a `coat`, `dry` or `pause` line's type is `sand` or `sanding`.
   - It has a coat still to start that ordinary weeks never allow.

## Other rules

### The plan
- The same job file and time zone always give the same plan.
- The search shortens the time until the crew's last minute of work. If a room ends with a coat, that
  coat may still be drying then.
- In a large job with `pause` lines, the search stops before it has tried to fill every wait. So the
  crew may wait while a room is ready, even where the job would have ended no later.
- A step may stop for a break or for the night, unless a `pause` line forbids it, and the crew comes
  back to it before it does anything else, even if a begun coat has become ready meanwhile.
- A room counts as wet from a coat's first minute, and drying is counted from its last. Work may start
  on the very minute that the coat is dry.
- A `pause` line limits each stop, and not their total. The crew never stops during a shift to keep
  within it.
- Moving between rooms takes no time, and a room's humidity is the same for the whole job.
- Wherever a plan prints a name, a control character in it is shown as U+FFFD, and an invisible mark
  of direction is left out.

### The calendar
- A shift may lose time on the night that the clocks change, so long as no work falls outside its
  hours. One that starts or ends in an hour that they skip or repeat gets the later start and the
  earlier end. If they jump out of its hours and back, it ends at the jump.
- A time that the clocks skip is read by the clock from before the jump. If they go from 02:00 to
  03:00, 02:30 means 03:30. But if they skip midnight, a start with no time is the day's first minute.
- A coat that ordinary weeks allow is still refused, in the same words, if it can't keep to its `pause`
  line in the 400 years after the start and the last day off, since the calendar then repeats. That
  takes a coat so long that a change of the clocks always stops it.
- A job is refused if its start, its work or its drying would be past 24 December 9999.

### The job file
- A line ends at any of Unicode's line breaks: LF, CR LF, CR, VT, FF, NEL, U+2028 or U+2029.
- Keywords and names ignore case and extra spaces, and a no-break space is a space. A room's or a
  coat's name can't have a comma.
- Lengths of time are whole minutes, written with h and m. Labor is at least a minute.
- A room needn't end with sanding, and may be sanded between coats.
- A `dry` line that no coat uses is accepted.
- A `done` or `left` line is about its room's latest step, even if other lines come between them.
- A job whose steps are all done still needs its `start` and `hours` lines.
- Overlapping hours, a repeated room or table entry, and a room with no steps or that adjoins itself
  are mistakes.

### Which mistake is reported
- Only a file's first mistake is reported, and then no plan is printed.
- Names are looked up at the end of the file, and a `done` time is compared with the start then too, if
  `start` is further down. If a `pause` line's type is unknown, and a room has a mistake that's also
  found then, the one on the earlier line is reported.
- A line whose type of coat is `sand` or `sanding` is reported for any other mistake in it first.
- An `hours` line is judged from left to right. Within a range, a doubtful start is reported first,
  then a doubtful end, a time that can't be read, an end that isn't after the start, an overlap, and
  last its order. `1:60` isn't a time at all.
