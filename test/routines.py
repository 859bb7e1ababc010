#!/usr/bin/env python3
"""Where a coat fits only one part of the day, checks that no daily routine beats the program."""
import random
from datetime import datetime, timedelta
from itertools import count, permutations

from corridor import DRYING, START, corridor_job
from program import end_of, plan_in_time


def finish(shifts, ready, labor, may_stop):
    """Returns the minute when the labor ends, if the crew works these shifts on weekdays."""
    for day in count(ready // 1440):
        for opens, closes in shifts if day % 7 < 5 else []:
            begins, ends = max(ready, day * 1440 + opens), day * 1440 + closes
            if begins + labor <= ends:
                return begins + labor
            if may_stop and begins < ends:
                labor -= ends - begins


def end_of_routine(shifts, steps, pauses, rooms, routine, lead):
    """Each round does the routine's steps, and each is `lead` rooms behind the step before it."""
    now, dry_at = 0, [0] * rooms
    for turn in range(rooms + lead * len(steps)):
        for work in routine:
            room = turn - lead * list(steps).index(work)
            if 0 <= room < rooms:
                near = dry_at[max(room - 1, 0):room + 2] if work == "sand" else [dry_at[room]]
                now = finish(shifts, max(now, *near), steps[work], work not in pauses)
                dry_at[room] = now + DRYING.get(work, 0)
    return START + timedelta(minutes=now)


def clock(minute):
    return f"{minute // 60:02}:{minute % 60:02}"


# By hand, a foreman skims each morning and tapes each afternoon.
job = corridor_job([{"tape": 180, "skim": 300}] * 100, {"tape": 0, "skim": 0})
end = end_of(plan_in_time(job))
assert end <= datetime(2027, 5, 31, 12), end

for seed in range(10):
    rng = random.Random(seed)
    long, short = 30 * rng.randint(9, 12), 30 * rng.randint(5, 7)
    morning, afternoon = rng.sample([long, short], 2)
    shifts = [(420, 420 + morning), (450 + morning, 450 + morning + afternoon)]
    hours = "mon-fri " + " ".join(f"{clock(opens)}-{clock(closes)}" for opens, closes in shifts)

    tight, other = rng.sample(list(DRYING), 2)
    steps = {other: short - rng.choice([0, 30, 60]), tight: long - rng.choice([0, 30])}
    if rng.random() < 0.5:
        steps["sand"] = 60
    pauses = rng.choice([{tight: 0}, {tight: 0, other: 0}])
    rooms = rng.randint(30, 150)

    print(f"seed {seed}: {rooms} rooms of {steps}, {hours}", flush=True)
    end = end_of(plan_in_time(corridor_job([steps] * rooms, pauses, [hours])))
    for routine in permutations(steps):
        for lead in [1, 2, 3]:
            by_hand = end_of_routine(shifts, steps, pauses, rooms, routine, lead)
            assert end <= by_hand, (end, by_hand, routine, lead)
