# Reviews

## 2027-01-06, at dd9dd7f

One bug, of speed. No plan that I checked broke a rule of safety.

### Bug: a large job with `pause` lines can take minutes to plan

**Input.** Save this as rooms.sh, and run `sh rooms.sh 2000 | tmp/main -`. It writes a row of like
rooms, as in a hotel. Each coat fits in any working morning.

```sh
printf '%s\n' 'start 2027-01-11' 'hours mon-fri 07:00-12:00 12:30-15:30' \
  'dry tape 60% 18h' 'dry fill 60% 24h' 'dry skim 60% 6h' 'pause fill 0m' 'pause skim 0m'
for i in $(seq $1); do
  printf '%s\n' "room R$i" 'humidity 60%' 'coat tape 4h' 'coat fill 5h' 'coat skim 5h' 'sand 4h'
  [ $i = 1 ] || echo "adjoins R$((i - 1))"
done
```

**The right answer** is a plan within about 20 seconds. README.md gives ten seconds for 2,000 rooms
that each adjoin a few others, and twice that with `pause` lines.

**What it did.** It printed nothing for seven and a half minutes, and then a plan.

| Rooms | As above | Without the `pause` lines |
|-|-|-|
| 250 | 7 s | |
| 500 | 42 s | |
| 1,000 | 130 s | 0.5 s |
| 2,000 | 450 s | 1.3 s |
| 10,000 | not tried | 27 s |

Up to three of these ran at once, on four cores. Alone, 1,000 rooms took 106 s. One line is enough:
with only `pause skim 30m`, 2h of tape and 7h of skim, 2,000 rooms took 74 s. Of 70 jobs of 1,000 like
rooms, with random labor and pauses, 7 took 20 s or more.

### For the owner to decide

README.md or NOTES.md names each of these, so I don't count them as bugs. I tried each, and each
could hurt. All exit 0 with no warning.

1. **A coat may wait most of a year.** In America/New_York, take `start 2027-01-11`,
   `hours mon-sun 00:00-06:00 22:00-24:00`, `pause skim 0m` and `coat skim 8h30m`. The plan waits for
   2,397 working hours, until the clocks go back on 7 November. Should that be refused, like a coat
   that never fits?
2. **Ranges that touch can have a stop between them,** though the ticket says that they don't (an
   open question in NOTES.md). In America/Santiago, take `start 2027-09-04 20:00`,
   `hours mon-sun 00:00-06:00 20:00-24:00`, `pause skim 0m` and `coat skim 6h`. The crew has nine
   unbroken hours that night. But the plan drops 23:00-24:00, waits for the other eight, and starts the
   coat a day late.
3. **A begun coat may be left overnight again.** With hours until 15:30, a start at 15:00,
   `pause skim 0m` and `left 1h`, the crew does half an hour, and the rest next morning. The ticket
   asks for this, but the coat gets a second join.
4. **An evening's `done 2027-01-11 6:30` is read as the morning.** With 18h of drying and a start on
   the 12th, the room is sanded at 07:00, five and a half hours before it's really dry.
5. **A day off takes only half of a night shift.** With README.md's five nights and `off 2027-01-11`,
   a Monday, the crew is still sent in at 00:00 on Tuesday.

### What else I tried

- 3,000 jobs of one to three rooms, with random hours, days off and pauses, in five named zones and
  mostly across a change of the clocks. Against a separate minute-by-minute model, each step began on
  the first minute allowed, and each plan ended as early as the best of all orders.
- 200 jobs with no `pause` line, half of them under way: the same output as the build at ed826ee.
- The given cases' exit codes and plans.
- A stop exactly at the limit and a minute over, coats that never fit, done and begun coats with a
  `pause` line, and `pause` lines that are repeated, badly written or inside a room.
- Odd lengths, a byte order mark, wide and control characters in names, twelve forms of `TZ`, and work
  that runs past the year 9999.
- An empty file, one cut short, one given twice, a link, a folder, a full disk, and a plan piped back in.

One small thing: a control character in a name is replaced in the rows, but printed as it is in a
`Still wet` line.

## 2027-01-06, a second look, at 852dc43

No new bug. The code hasn't changed since the review above, so its bug is still open.

### For the owner to decide

None of these breaks a written rule, but each could hurt, and all exit 0 with no warning. They use
`hours mon-fri 07:00-12:00 12:30-15:30`, `dry tape 60% 18h`, `dry skim 60% 6h` and rooms at 60%. The
start is 2027-01-11 unless another is given.

1. **Two slips get sanding beside a wet coat.** The Den has `coat tape 1h`. In both, the Hall is
   sanded at 08:00, just as the Den's tape is finished.
   - `room Hall adjoins Den`, on one line, is a room of that name that adjoins nothing. Should a name
     with the word `adjoins` be refused?
   - `coat sand 1h` in the Hall gets `there's no dry line for "sand"`. If the foreman follows that and
     adds `dry sand 100% 0m`, the row says `sand`, but it's planned as a coat. Should that name be
     refused?
2. **A begun coat may be left for two more days, to save five minutes.** Start at `2027-01-12 07:00`,
   with `pause skim 0m`. The Den's tape is `done 2027-01-11 13:05`, and its skim has `left 30m`. The
   Hall has `coat tape 16h`. The Den is dry at 07:05, but the crew starts the Hall at 07:00, and
   gets back to the skim on Thursday. NOTES.md allows this.
3. **Last year's date is accepted,** which is an easy slip in January. With a start on 2027-01-12, a
   tape coat that's `done 2026-01-11 15:00` is sanded at 07:00, two hours before it's really dry.
   And `off 2026-01-11` leaves the crew working on the day that was meant.
4. **With `pause` lines, a plan may be a tenth longer than one made by hand.** Give each room
   `coat tape 3h` and `coat skim 5h`, with a pause of `0m` for both. Taping two rooms on the first
   day, and then skimming each morning and taping each afternoon, ends 10 rooms on 25 January and
   100 on 31 May. The program ends them on 26 January and 14 June. README.md says that a plan may not
   be the shortest.

### What I tried

- 5,404 one-room jobs, in 599 named zones, with odd hours and a done coat, around each change of the
  clocks in 2011, 2027, 2028, 2038 and 2100. By Python's zoneinfo, every row was within the hours, and
  every drying time was right. Only `TZ=localtime` got no plan, and it was refused with a message.
- 1,000 houses of 2 to 12 rooms, with and without pauses. No wait could have held a later step with
  the other rows left alone. I then wrote each plan back as `done` and `left` lines, up to a random
  row, and planned again. None ended later.
- 1,000 more jobs under way, of 3 to 30 rooms and two thirds with pauses, through test/inspect.py's
  checks.
- 120 jobs with no start time and no `done`, `left` or `pause` line: the same output as the build at
  0e0d32b, as rule 10 asks.
- 30,000 damaged files, with lines lost, moved or repeated, and odd or extreme values. Each got a plan
  or a one-line refusal, and none panicked. Also each deletion of one character from a file.
- Names that look like notes, lengths or `(wait)`, both ways of writing an accent, UTF-16, and the
  year 0000.
- Speed without `pause` lines. Of 200 jobs of 2,000 rooms, in six layouts and half under way, the
  slowest took 4 s. 10,000 rooms took up to 25 s, around one hall, in flats or all begun. 500 rooms
  that all adjoin took 1 s, and one room of 4,000 steps took 2 s.
- Speed with them. 100 rooms whose skim fits only on Saturdays took 2 s. A coat that never fits was
  refused within 2 s, after 2,000 good rooms or with a day off in 9999.
