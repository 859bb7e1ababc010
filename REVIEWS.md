# Reviews

## 2027-01-06, at dd9dd7f

One bug, of speed. No plan that I checked broke a rule of safety.

### Bug: a large job with `pause` lines can take minutes to plan

**Input.** Save this as rooms.sh, and run `sh rooms.sh 2000 | tmp/main -`. It writes a row of like
rooms, as in a hotel. Each coat fits in any working morning.

```sh
printf '%s\n' 'start 2027-01-11' 'hours mon-fri 07:00-12:00 12:30-15:30' \
  'dry tape 60% 18h' 'dry fill 60% 24h' 'dry skim 60% 6h' 'pause fill 0m' 'pause skim 0m'
for i in $(seq $1); do
  printf '%s\n' "room R$i" 'humidity 60%' 'coat tape 4h' 'coat fill 5h' 'coat skim 5h' 'sand 4h'
  [ $i = 1 ] || echo "adjoins R$((i - 1))"
done
```

**The right answer** is a plan within about 20 seconds. README.md gives ten seconds for 2,000 rooms
that each adjoin a few others, and twice that with `pause` lines.

**What it did.** It printed nothing for seven and a half minutes, and then a plan.

| Rooms | As above | Without the `pause` lines |
|-|-|-|
| 250 | 7 s | |
| 500 | 42 s | |
| 1,000 | 130 s | 0.5 s |
| 2,000 | 450 s | 1.3 s |
| 10,000 | not tried | 27 s |

Up to three of these ran at once, on four cores. Alone, 1,000 rooms took 106 s. One line is enough:
with only `pause skim 30m`, 2h of tape and 7h of skim, 2,000 rooms took 74 s. Of 70 jobs of 1,000 like
rooms, with random labor and pauses, 7 took 20 s or more.

### For the owner to decide

README.md or NOTES.md names each of these, so I don't count them as bugs. I tried each, and each
could hurt. All exit 0 with no warning.

1. **A coat may wait most of a year.** In America/New_York, take `start 2027-01-11`,
   `hours mon-sun 00:00-06:00 22:00-24:00`, `pause skim 0m` and `coat skim 8h30m`. The plan waits for
   2,397 working hours, until the clocks go back on 7 November. Should that be refused, like a coat
   that never fits?
2. **Ranges that touch can have a stop between them,** though the ticket says that they don't (an
   open question in NOTES.md). In America/Santiago, take `start 2027-09-04 20:00`,
   `hours mon-sun 00:00-06:00 20:00-24:00`, `pause skim 0m` and `coat skim 6h`. The crew has nine
   unbroken hours that night. But the plan drops 23:00-24:00, waits for the other eight, and starts the
   coat a day late.
3. **A begun coat may be left overnight again.** With hours until 15:30, a start at 15:00,
   `pause skim 0m` and `left 1h`, the crew does half an hour, and the rest next morning. The ticket
   asks for this, but the coat gets a second join.
4. **An evening's `done 2027-01-11 6:30` is read as the morning.** With 18h of drying and a start on
   the 12th, the room is sanded at 07:00, five and a half hours before it's really dry.
5. **A day off takes only half of a night shift.** With README.md's five nights and `off 2027-01-11`,
   a Monday, the crew is still sent in at 00:00 on Tuesday.

### What else I tried

- 3,000 jobs of one to three rooms, with random hours, days off and pauses, in five named zones and
  mostly across a change of the clocks. Against a separate minute-by-minute model, each step began on
  the first minute allowed, and each plan ended as early as the best of all orders.
- 200 jobs with no `pause` line, half of them under way: the same output as the build at ed826ee.
- The given cases' exit codes and plans.
- A stop exactly at the limit and a minute over, coats that never fit, done and begun coats with a
  `pause` line, and `pause` lines that are repeated, badly written or inside a room.
- Odd lengths, a byte order mark, wide and control characters in names, twelve forms of `TZ`, and work
  that runs past the year 9999.
- An empty file, one cut short, one given twice, a link, a folder, a full disk, and a plan piped back in.

One small thing: a control character in a name is replaced in the rows, but printed as it is in a
`Still wet` line.
