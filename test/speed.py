#!/usr/bin/env python3
"""Holds large jobs with pause lines to README.md's limit of time, and to the length of their plans."""
import random
from datetime import datetime, timedelta

from corridor import START, USUAL_HOURS, corridor_job
from program import end_of, plan_in_time

# A search with no limit on its time ends 1,000 of these rooms on 20 July 2038.
hotel_room = {"tape": 240, "fill": 300, "skim": 300, "sand": 240}
time_per_room = (datetime(2038, 7, 20) - START) / 1000
for count in [1000, 2000]:
    print(f"{count} hotel rooms", flush=True)
    end = end_of(plan_in_time(corridor_job([hotel_room] * count, {"fill": 0, "skim": 0})))
    assert end - START <= 1.01 * time_per_room * count, end

# Each week has the longest coat that it allows. The last allows that only on a Saturday.
WEEKS = [
    (USUAL_HOURS, 300),
    (["mon-sun 00:00-06:00 22:00-24:00"], 480),
    (USUAL_HOURS + ["sat 07:00-14:00"], 420),
]


def drawn_job(rng, hours, longest, spread):
    """The rooms have one coat that only just fits, and their labor differs by up to `spread`."""
    tight, other = rng.sample(["tape", "fill", "skim"], 2)
    steps = {work: rng.randint(150, longest) for work in ["tape", "fill", "skim", "sand"]}
    steps[tight] = longest
    rooms = [
        {work: labor - rng.randint(0, spread) for work, labor in steps.items()} for _ in range(2000)
    ]
    return corridor_job(rooms, {tight: 0, other: rng.choice([0, 30, 960])}, hours)


for seed, week in enumerate(WEEKS):
    for spread in [0, 100]:
        print(f"seed {seed}: 2,000 rooms, within {spread}m of each other", flush=True)
        assert end_of(plan_in_time(drawn_job(random.Random(seed), *week, spread))) > START

print("2,000 rooms whose skim needs a Saturday, with those off for 20 years", flush=True)
rooms = [{"tape": 100, "skim": 420, "sand": 60}] * 2000
days_off = [f"\noff {(START + timedelta(5 + 7 * week)).date()}" for week in range(1, 1040)]
job = corridor_job(rooms, {"tape": 0, "skim": 0}, WEEKS[2][0]) + "".join(days_off)
assert end_of(plan_in_time(job)) > START
