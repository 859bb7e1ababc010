#!/usr/bin/env python3
"""Holds large jobs with pause lines to README.md's times, and to the length of their plans."""
import os
import random
import re
import resource
import subprocess
from datetime import date as Date

START = Date(2027, 1, 11)
USUAL_HOURS = ["mon-fri 07:00-12:00 12:30-15:30"]

# This is README.md's time for 2,000 rooms. It's time on the processor, as other tests run too.
SECONDS = 20


def row_of_rooms(rooms, pauses, hours=USUAL_HOURS):
    lines = [f"start {START}", "dry tape 60% 18h", "dry fill 60% 24h", "dry skim 60% 6h"]
    lines += [f"hours {days}" for days in hours]
    lines += [f"pause {coat} {minutes}m" for coat, minutes in pauses.items()]
    for number, steps in enumerate(rooms):
        lines += [f"room R{number}", "humidity 60%"]
        for work, labor in steps.items():
            lines.append(f"sand {labor}m" if work == "sand" else f"coat {work} {labor}m")
        if number > 0:
            lines.append(f"adjoins R{number - 1}")
    return "\n".join(lines)


def days_to_finish(job):
    """The program is killed, and the test fails, if it goes over its time."""
    result = subprocess.run(
        [os.environ["PROGRAM"], "-"], input=job, env=os.environ | {"TZ": "UTC0"},
        capture_output=True, text=True,
        preexec_fn=lambda: resource.setrlimit(resource.RLIMIT_CPU, (SECONDS, SECONDS)),
    )
    assert (result.returncode, result.stderr) == (0, ""), (result.returncode, result.stderr)
    return (Date.fromisoformat(re.search(r"Work ends ... (\S+)", result.stdout)[1]) - START).days


# By hand, a foreman skims each morning and tapes each afternoon, and ends on 31 May.
days = days_to_finish(row_of_rooms([{"tape": 180, "skim": 300}] * 100, {"tape": 0, "skim": 0}))
assert days <= (Date(2027, 5, 31) - START).days, days

# A search with no limit on its time ends 1,000 of these rooms on 20 July 2038.
hotel_room = {"tape": 240, "fill": 300, "skim": 300, "sand": 240}
days_per_room = (Date(2038, 7, 20) - START).days / 1000
for count in [1000, 2000]:
    print(f"{count} hotel rooms", flush=True)
    days = days_to_finish(row_of_rooms([hotel_room] * count, {"fill": 0, "skim": 0}))
    assert days <= 1.01 * days_per_room * count, days

# Each week has the longest coat that it allows. The last allows that only on a Saturday.
WEEKS = [
    (USUAL_HOURS, 300),
    (["mon-sun 00:00-06:00 22:00-24:00"], 480),
    (USUAL_HOURS + ["sat 07:00-14:00"], 420),
]


def drawn_job(rng, hours, longest, spread):
    """The rooms have one coat that only just fits, and their labor differs by up to `spread`."""
    tight, other = rng.sample(["tape", "fill", "skim"], 2)
    steps = {work: rng.randint(150, longest) for work in ["tape", "fill", "skim", "sand"]}
    steps[tight] = longest
    rooms = [
        {work: labor - rng.randint(0, spread) for work, labor in steps.items()} for _ in range(2000)
    ]
    return row_of_rooms(rooms, {tight: 0, other: rng.choice([0, 30, 960])}, hours)


for seed, week in enumerate(WEEKS):
    for spread in [0, 100]:
        print(f"seed {seed}: 2,000 rooms, within {spread}m of each other", flush=True)
        days_to_finish(drawn_job(random.Random(seed), *week, spread))
