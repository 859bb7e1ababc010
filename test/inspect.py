#!/usr/bin/env python3
"""Runs the built program on made-up jobs, and checks what it prints against the spec's rules.

This covers what the proofs don't: reading the file, the calendar, and writing the plan out.
"""
import datetime
import os
import random
import re
import subprocess
import time

# The jobs start just before this zone's clocks go forward or back.
os.environ["TZ"] = "EST5EDT,M3.2.0,M11.1.0"
time.tzset()
STARTS = ["2027-03-10", "2027-03-13", "2027-11-04"]
WEEKDAYS = ["mon", "tue", "wed", "thu", "fri", "sat", "sun"]
HOURS = {day: ["07:00-12:00", "12:30-15:30"] for day in WEEKDAYS[:5]} | {"sat": ["20:00-24:00"]}
DAYS_OFF = ["2027-03-16", "2027-11-05"]
TABLE = {"tape": {40: 12, 60: 20, 80: 40}, "fill": {50: 18, 90: 64}, "hot mud": {100: 1}}


def make_rooms(rng, count):
    return [
        {
            "humidity": rng.choice([10, 40, 41, 60, 75, 80]),
            "adjoins": [rng.randrange(number) for _ in range(2) if number > 0],
            "steps": [
                (work, rng.choice([10, 45, 120, 600]))
                for work in ["tape", rng.choice(["sand", "hot mud"]), "fill", "sand"]
            ],
        }
        for number in range(count)
    ]


def job_file(start, rooms):
    lines = [f"start {start}", "off " + " ".join(DAYS_OFF)]
    lines += [f"hours {day} {' '.join(ranges)}" for day, ranges in HOURS.items()]
    lines += [f"dry {coat} {at}% {hours}h" for coat in TABLE for at, hours in TABLE[coat].items()]
    for number, room in enumerate(rooms):
        lines += [f"room R{number}", f"humidity {room['humidity']}%"]
        lines += [f"adjoins R{other}" for other in room["adjoins"]]
        for work, labor in room["steps"]:
            lines.append(f"sand {labor}m" if work == "sand" else f"coat {work} {labor}m")
    return "\n".join(lines)


def minute(date, clock):
    fields = [int(field) for field in date.split("-") + clock.split(":")]
    return int(time.mktime((*fields, 0, 0, 0, -1))) // 60


def inspect(start, rooms):
    printed = subprocess.run(
        [os.environ["PROGRAM"], "-"], input=job_file(start, rooms),
        capture_output=True, text=True, check=True, timeout=120,
    ).stdout
    near = [{number, *room["adjoins"]} for number, room in enumerate(rooms)]
    for number, room in enumerate(rooms):
        for other in room["adjoins"]:
            near[other].add(number)

    done, worked, wet_until = ([0] * len(rooms) for _ in range(3))
    free_at = minute(start, "00:00")
    *days, summary = printed.split("\n\n")
    for day in days:
        heading, *rows = day.split("\n")
        name, date = heading.split()
        weekday = WEEKDAYS[datetime.date.fromisoformat(date).weekday()]
        assert name.lower() == weekday and date not in DAYS_OFF, heading
        for row in rows:
            clocks, _, *activity = re.split(r"  +", row.strip())
            first, last = clocks.split("-")
            assert any(hours[:5] <= first < last <= hours[6:] for hours in HOURS[weekday]), row
            begins, ends = minute(date, first), minute(date, last)
            assert begins >= free_at, row
            free_at = ends
            if activity == ["(wait)"]:
                continue

            number = int(activity[0][1:])
            work, labor = rooms[number]["steps"][done[number]]
            assert activity[1].split(" (")[0] == work, row
            if worked[number] == 0:
                assert wet_until[number] <= begins, row
            if work == "sand":
                assert all(wet_until[other] <= begins for other in near[number]), row
            else:
                entry = min(at for at in TABLE[work] if at >= rooms[number]["humidity"])
                wet_until[number] = ends + TABLE[work][entry] * 60

            worked[number] += ends - begins
            if worked[number] == labor:
                done[number] += 1
                worked[number] = 0
                if work != "sand":
                    assert minute(*activity[2].split()[-2:]) == wet_until[number], row

    assert done == [len(room["steps"]) for room in rooms]
    assert minute(*summary.split(",")[0].split()[-2:]) == free_at, summary


for seed, count in enumerate([1, 2, 3, 4, 5, 6] * 3 + [12, 40, 2000]):
    print(f"seed {seed}: {count} rooms", flush=True)
    inspect(STARTS[seed // 2 % 3], make_rooms(random.Random(seed), count))
