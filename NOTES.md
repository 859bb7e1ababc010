# Notes

## Open questions
- May a step stop for a break or for the night? The spec doesn't say. Here it may, or a step that's
  longer than a shift could never be planned. The crew comes back to it before it does anything
  else. The room counts as wet from the coat's first minute, and drying is counted from its last. So
  a coat may get one minute on Friday and the rest on Monday. The alternative is to hold back a coat
  that would fit in one day, which makes plans longer.
- Must every room end with sanding? Here it needn't (a garage may only be taped), and a room may
  also be sanded between coats. So a forgotten `sand` line isn't reported.
- Should a `dry` line that no coat uses be refused? Here it isn't, so that one table can serve every
  job. But if tape's table is on two lines and one says `dry tpae`, its entries are silently left
  out. A room then gets the other line's time, which is too short if the table's times ever fall.
- Should `hours mon-fri 7:00-12:00 1:00-3:30` be refused? Here it means work at one in the morning.
  The alternative is to insist on two digits, as in `01:00`.
- Should a shift keep all of its time on the night that the clocks change? Here one that ends at
  02:00 stops at 01:00 if the clocks skip from 02:00 to 03:00, and the plan doesn't say why. The
  alternative is to use every minute at which the clock shows working hours.

## Rules that must always hold
1. Nobody sands while that room, or one that adjoins it, has wet compound.
2. No step starts until the room's previous coat has had its full drying time, nights included.
3. A coat's drying time comes from my table and that room's humidity, and is never a hopeful guess.
4. The crew is never in two rooms at once.
5. The crew never works outside its hours.
6. Every step of every room is planned once, in order, with all of its labor.

## Other rules
- The search shortens the time until the crew's last minute of work. If a room ends with a coat, that
  coat may still be drying then.
- Moving between rooms takes no time, and a room's humidity is the same for the whole job.
- Work may start on the very minute that a coat is dry.
- The same job file and time zone always give the same plan.
- A line ends at any of Unicode's line breaks: LF, CR LF, CR, VT, FF, NEL, U+2028 or U+2029.
- Keywords and names ignore case and extra spaces, and a no-break space is a space. A room's or a
  coat's name can't have a comma.
- Lengths of time are whole minutes, written with h and m. Labor is at least a minute.
- Only a file's first mistake is reported, and then no plan is printed. Overlapping hours, a repeated
  room or table entry, and a room with no steps or that adjoins itself are mistakes.
- A shift that starts or ends in an hour that the clocks skip or repeat gets the later start and the
  earlier end. If the clocks jump out of its hours and back, it ends at the jump.
- A job is refused if its work or drying would run past 24 December 9999.
