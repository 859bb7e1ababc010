#!/usr/bin/env python3
"""Runs the built program on made-up jobs, and checks what it prints against the spec's rules.

It knows only the job that it wrote and the text that came back, so it covers what the proofs
don't: reading each value, the time zone, and the words and numbers in each row.
"""
import os
import random
import re
import subprocess
import time
from datetime import date as Date, datetime, time as Time, timedelta

# Each zone has a date on which its clocks change.
ZONES = [
    ("EST5EDT,M3.2.0,M11.1.0", "2027-03-14"),
    ("EST5EDT,M3.2.0,M11.1.0", "2027-11-07"),
    ("CST5CDT,M3.2.0/0,M11.1.0/1", "2027-03-14"),
    ("CST5CDT,M3.2.0/0,M11.1.0/1", "2027-11-07"),
    ("CLT4CLST,M9.1.6/24,M4.1.6/24", "2027-04-03"),
    ("LHST-10:30LHDT-11,M10.1.0,M4.1.0", "2027-10-03"),
    ("LHST-10:30LHDT-11,M10.1.0,M4.1.0", "2027-04-04"),
]
WEEKDAYS = ["mon", "tue", "wed", "thu", "fri", "sat", "sun"]
WEEKS = [
    {day: ["07:00-12:00", "12:30-15:30"] for day in WEEKDAYS[:5]} | {"sat": ["20:00-24:00"]},
    {day: ["03:00-06:00", "22:00-24:00"] for day in WEEKDAYS},
    {"sun": ["08:00-10:00", "10:00-10:15"], "wed": ["00:00-24:00"]},
    {day: ["00:00-24:00"] for day in WEEKDAYS},
]


def make_job(rng, count, week, change):
    first_day = Date.fromisoformat(change) - timedelta(rng.randrange(4))
    return {
        "start": str(first_day),
        "start time": None,
        "hours": week,
        "off": [str(first_day + timedelta(rng.randrange(-1, 9))) for _ in range(2)],
        # The entries are in no order, and their times may fall as well as rise.
        "table": {
            coat: {at: rng.randrange(longest) for at in rng.sample([30, 40, 60, 75], 2) + [80]}
            for coat, longest in [("tape", 2400), ("fill", 4000), ("hot mud", 90)]
        },
        "pauses": {},
        "rooms": [
            {
                "humidity": rng.choice([10, 40, 41, 59, 60, 75, 80]),
                "adjoins": [other for other in rng.choices(range(count), k=2) if other != number],
                "steps": [
                    (work, rng.choice([1, 45, 120, 601]))
                    for work in ["tape", rng.choice(["sand", "hot mud"]), "fill", "sand"]
                ][: rng.choice([3, 4, 4])],
                "done": [],
                "left": None,
            }
            for number in range(count)
        ],
    }


def put_under_way(rng, job):
    """Gives the job a start time, and marks steps as done or begun, at any hour and however soon."""
    clocks = ["00:00", "00:30", "01:30", "01:45", "02:15", "09:45", "12:15", "23:30", "24:00"]
    first_day = Date.fromisoformat(job["start"])
    job["start time"] = rng.choice([None, *clocks])
    times = [(first_day - timedelta(days), clock) for days in range(3) for clock in clocks]
    times = [at for at in times if written(*at) <= start_of(job)]
    for room in job["rooms"]:
        count = rng.randint(0, len(room["steps"]))
        room["done"] = sorted(rng.choices(times, k=count), key=lambda at: written(*at))
        if count < len(room["steps"]):
            room["left"] = rng.choice([None, None, 1, 30, 700])


def limit_pauses(rng, job):
    """Gives two types of coat a pause that's at or just under one of the weeks' breaks."""
    for coat in rng.sample(list(job["table"]), 2):
        job["pauses"][coat] = rng.choice([0, 0, 29, 30, 179, 180, 929, 930, 960])
    # Every week has a shift of three hours, and ten hours of work with no break over sixteen.
    for room in job["rooms"]:
        room["steps"] = [
            (work, min(labor, 175) if job["pauses"].get(work, 960) < 960 else labor)
            for work, labor in room["steps"]
        ]


def job_file(job):
    lines = [f"start {job['start']} {job['start time'] or ''}", "off " + " ".join(job["off"])]
    lines += [f"hours {day} {' '.join(ranges)}" for day, ranges in job["hours"].items()]
    for coat, times in job["table"].items():
        lines += [f"dry {coat} {at}% {minutes}m" for at, minutes in times.items()]
    for number, room in enumerate(job["rooms"]):
        lines += [f"room R{number}", f"humidity {room['humidity']}%"]
        lines += [f"adjoins R{other}" for other in room["adjoins"]]
        for at, (work, labor) in enumerate(room["steps"]):
            lines.append(f"sand {labor}m" if work == "sand" else f"coat {work} {labor}m")
            if at < len(room["done"]):
                lines.append("done {} {}".format(*room["done"][at]))
            elif at == len(room["done"]) and room["left"]:
                lines.append(f"left {room['left']}m")
    lines += [f"pause {coat} {minutes}m" for coat, minutes in job["pauses"].items()]
    return "\n".join(lines)


def labor_left(room, at):
    return room["left"] if at == len(room["done"]) and room["left"] else room["steps"][at][1]


def drying_time(times, humidity):
    above = min(at for at in times if at >= humidity)
    below = max((at for at in times if at <= humidity), default=above)
    return max(times[above], times[below])


def length(text):
    hours, minutes = re.fullmatch(r"(?=.)(?:(\d+)h)?(?:(\d+)m)?", text).groups(0)
    return int(hours) * 60 + int(minutes)


def day(text):
    """Reads a day such as Mon 2027-01-11."""
    name, date = text.split()
    assert name.lower() == WEEKDAYS[Date.fromisoformat(date).weekday()], text
    return Date.fromisoformat(date)


def readings(date, clock):
    """Returns each real minute at which the clocks show this."""
    if clock == "24:00":
        date, clock = date + timedelta(1), "00:00"
    fields = (date.year, date.month, date.day, *map(int, clock.split(":")))
    guesses = {int(time.mktime((*fields, 0, 0, 0, is_summer))) for is_summer in (0, 1)}
    return sorted(guess // 60 for guess in guesses if time.localtime(guess)[:5] == fields)


def written(date, clock):
    """Reads a time in the job file. One that's skipped goes by the clock of two hours before."""
    if found := readings(date, clock):
        return found[-1]
    earlier = datetime.combine(date, Time()) + timedelta(hours=int(clock[:2]) - 2)
    return written(earlier.date(), f"{earlier.hour:02}{clock[2:]}") + 120


def start_of(job):
    return written(Date.fromisoformat(job["start"]), job["start time"] or "00:00")


def minute(date, clock):
    """Reads 01:30, or 01:30 (1st) or 01:30 (2nd) if the clocks show it twice."""
    found = readings(date, clock[:5])
    marks = [""] if len(found) == 1 else [" (1st)", " (2nd)"]
    assert found and clock[5:] in marks, f"{date} {clock} could be any of {found}"
    return found[marks.index(clock[5:])]


def moment(text):
    """Reads a time such as Mon 2027-01-11 22:00."""
    return minute(day(text[:14]), text[15:])


def is_working(job, at):
    wall = time.localtime(at * 60)
    date, clock = time.strftime("%Y-%m-%d %H:%M", wall).split()
    ranges = job["hours"].get(WEEKDAYS[wall.tm_wday], [])
    is_open = date >= job["start"] and date not in job["off"]
    return is_open and any(hours[:5] <= clock < hours[6:] for hours in ranges)


def is_near_a_change(at):
    return time.localtime((at - 60) * 60).tm_gmtoff != time.localtime((at + 60) * 60).tm_gmtoff


def samples(begins, ends):
    """Hours and clocks only change on a quarter of an hour, so these stand for every minute."""
    return [begins, *range(begins - begins % 15 + 15, ends, 15)] if begins < ends else []


def read_rows(job, days):
    """Returns each row's times and other columns, and checks that the rows fill the hours."""
    found = []
    free_at = start_of(job)
    dates = [day(text.split("\n")[0]) for text in days]
    assert dates == sorted(set(dates))
    for date, text in zip(dates, days):
        for row in text.split("\n")[1:]:
            clocks, printed_length, *activity = re.split(r"  +", row.strip())
            begins, ends = (minute(date, clock) for clock in clocks.split("-"))
            assert free_at <= begins < ends and length(printed_length) == ends - begins, row
            assert all(is_working(job, at) for at in samples(begins, ends)), row
            unused = [at for at in samples(free_at, begins) if is_working(job, at)]
            assert all(is_near_a_change(at) for at in unused), row
            found.append((begins, ends, activity))
            free_at = ends
    return found


def done_coats(job, room):
    """Returns each done coat's name, and when it's dry."""
    return [
        (work, written(*at) + drying_time(job["table"][work], room["humidity"]))
        for (work, _), at in zip(room["steps"], room["done"])
        if work != "sand"
    ]


def inspect_still_wet(job, blocks):
    """Checks the first block of lines if any coat is still wet, and returns the other blocks."""
    expected = [
        (f"Still wet: R{number} {work}", dry_at)
        for number, room in enumerate(job["rooms"])
        for work, dry_at in done_coats(job, room)
        if dry_at > start_of(job)
    ]
    if not expected:
        return blocks
    lines = [line.split(", until ") for line in blocks[0].split("\n")]
    assert [(coat, moment(until)) for coat, until in lines] == expected, blocks[0]
    return blocks[1:]


def can_finish(rows, start, labor, pause):
    """Whether labor from `start` on, in the hours of these rows, has no stop over `pause`."""
    stopped = start
    for begins, ends, _ in rows:
        if labor > 0 and ends > start:
            if begins - stopped > pause:
                return False
            labor -= ends - max(begins, start)
            stopped = ends
    return labor <= 0


def inspect_pause(waits, parts, dry_at, labor, pause):
    """Checks that a step keeps to its pause, and couldn't have if it had started in a wait."""
    assert all(b[0] - a[1] <= pause for a, b in zip(parts, parts[1:])), parts
    for begins, ends, _ in waits:
        if dry_at < ends:
            assert not can_finish(waits + parts, max(begins, dry_at), labor, pause), parts


def inspect_work(job, rows):
    rooms = job["rooms"]
    near = [{number, *room["adjoins"]} for number, room in enumerate(rooms)]
    for number, room in enumerate(rooms):
        for other in room["adjoins"]:
            near[other].add(number)

    done = [len(room["done"]) for room in rooms]
    wet_until = [max((at for _, at in done_coats(job, room)), default=0) for room in rooms]
    begun = [
        number for number, room in enumerate(rooms)
        if room["left"] and room["steps"][done[number]][0] != "sand"
    ]
    waits = []
    rows = iter(rows)
    for row in rows:
        begins, ends, activity = row
        if activity == ["(wait)"]:
            assert all(ends <= wet_until[other] for other in begun), row
            waits.append(row)
            continue

        number = int(activity[0][1:])
        if ready := [other for other in begun if wet_until[other] <= begins]:
            assert number == ready[0], row
            begun.remove(number)

        work, _ = rooms[number]["steps"][done[number]]
        labor = labor_left(rooms[number], done[number])
        is_begun = done[number] == len(rooms[number]["done"]) and rooms[number]["left"]
        done[number] += 1
        must_be_dry = near[number] if work == "sand" else [number]
        assert all(wet_until[other] <= begins and other not in begun for other in must_be_dry), row

        # A step's parts follow one another, with not even a wait between them.
        parts = [row]
        while sum(ends - begins for begins, ends, _ in parts) < labor:
            parts.append(next(rows))
        assert sum(ends - begins for begins, ends, _ in parts) == labor, parts
        for part, (_, ends, activity) in enumerate(parts, 1):
            label = work if len(parts) == 1 else f"{work} ({part} of {len(parts)})"
            has_note = work != "sand" and part == len(parts)
            assert activity[:2] == [f"R{number}", label] and len(activity) == 2 + has_note, parts

        pause = float("inf") if is_begun else job["pauses"].get(work, float("inf"))
        inspect_pause(waits, parts, max(wet_until[other] for other in must_be_dry), labor, pause)
        waits = []

        if work != "sand":
            drying = drying_time(job["table"][work], rooms[number]["humidity"])
            wet_until[number] = ends + drying
            dries, until = re.fullmatch(r"dries (\S+), until (.+)", activity[2]).groups()
            assert (length(dries), moment(until)) == (drying, wet_until[number]), parts

    assert done == [len(room["steps"]) for room in rooms]


def inspect_summary(job, rows, summary):
    pattern = r"Work ends (.+), after (\S+) of labor and (\S+) of waiting\.\n"
    end, labor, waiting = re.fullmatch(pattern, summary).groups()
    assert moment(end) == rows[-1][1] and rows[-1][2] != ["(wait)"], summary
    assert length(labor) == sum(
        labor_left(room, at)
        for room in job["rooms"]
        for at in range(len(room["done"]), len(room["steps"]))
    )
    assert length(waiting) == sum(b - a for a, b, activity in rows if activity == ["(wait)"])


def run(job, stdout=subprocess.PIPE):
    return subprocess.run(
        [os.environ["PROGRAM"], "-"], input=job_file(job),
        stdout=stdout, stderr=subprocess.PIPE, text=True, timeout=120,
    )


def inspect(seed, count, week, zone, change, is_under_way, has_pauses=False):
    print(f"seed {seed}: {count} rooms in {zone}", flush=True)
    os.environ["TZ"] = zone
    time.tzset()
    rng = random.Random(seed)
    job = make_job(rng, count, week, change)
    if is_under_way:
        put_under_way(rng, job)
    if has_pauses:
        limit_pauses(rng, job)
    result = run(job)
    assert (result.returncode, result.stderr) == (0, ""), result
    *days, summary = inspect_still_wet(job, result.stdout.split("\n\n"))
    if all(len(room["done"]) == len(room["steps"]) for room in job["rooms"]):
        assert (days, summary) == ([], "No work is left.\n"), result
        return

    rows = read_rows(job, days)
    inspect_work(job, rows)
    inspect_summary(job, rows, summary)


cases = [(count, week, *zone) for count in [1, 2, 3, 4, 5, 6] for week in WEEKS for zone in ZONES]
cases += [(count, WEEKS[0], *ZONES[0]) for count in [12, 40, 2000]]
for seed, case in enumerate(cases):
    inspect(seed, *case, is_under_way=False)
    inspect(len(cases) + seed, *case, is_under_way=True)
    inspect(2 * len(cases) + seed, *case, is_under_way=seed % 2 == 1, has_pauses=True)

# A plan that's cut short mustn't look like a success.
with open("/dev/full", "w") as full:
    assert run(make_job(random.Random(0), 1, WEEKS[0], "2027-01-11"), full).returncode == 3
