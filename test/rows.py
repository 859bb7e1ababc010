"""Writes jobs that are a row of rooms, and finds when the built program ends them."""
import os
import re
import resource
import subprocess
from datetime import datetime

START = datetime(2027, 1, 11)
DRYING = {"tape": 1080, "fill": 1440, "skim": 360}
USUAL_HOURS = ["mon-fri 07:00-12:00 12:30-15:30"]

# This is README.md's time for 2,000 rooms. It's time on the processor, as other tests run too.
SECONDS = 20


def row_of_rooms(rooms, pauses, hours=USUAL_HOURS):
    lines = [f"start {START.date()}", *(f"hours {days}" for days in hours)]
    lines += [f"dry {coat} 60% {minutes}m" for coat, minutes in DRYING.items()]
    lines += [f"pause {coat} {minutes}m" for coat, minutes in pauses.items()]
    for number, steps in enumerate(rooms):
        lines += [f"room R{number}", "humidity 60%"]
        for work, labor in steps.items():
            lines.append(f"sand {labor}m" if work == "sand" else f"coat {work} {labor}m")
        if number > 0:
            lines.append(f"adjoins R{number - 1}")
    return "\n".join(lines)


def end_of(job):
    """The program is killed, and the test fails, if it goes over its time."""
    result = subprocess.run(
        [os.environ["PROGRAM"], "-"], input=job, env=os.environ | {"TZ": "UTC0"},
        capture_output=True, text=True,
        preexec_fn=lambda: resource.setrlimit(resource.RLIMIT_CPU, (SECONDS, SECONDS)),
    )
    assert (result.returncode, result.stderr) == (0, ""), (result.returncode, result.stderr)
    return datetime.fromisoformat(re.search(r"Work ends ... (.{16})", result.stdout)[1])
