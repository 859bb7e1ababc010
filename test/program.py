"""Runs the built program, and reads its plan."""
import os
import re
import resource
import subprocess
from datetime import datetime

# README.md gives this limit. It's time on the processor, as other tests run too.
SECONDS = 20


def plan_in_time(job):
    """Returns the job's plan. The program is killed, and the test fails, if it goes over its time."""
    result = subprocess.run(
        [os.environ["PROGRAM"], "-"], input=job, env=os.environ | {"TZ": "UTC0"},
        capture_output=True, text=True,
        preexec_fn=lambda: resource.setrlimit(resource.RLIMIT_CPU, (SECONDS, SECONDS)),
    )
    assert (result.returncode, result.stderr) == (0, ""), (result.returncode, result.stderr)
    return result.stdout


def end_of(plan):
    return datetime.fromisoformat(re.search(r"Work ends ... (.{16})", plan)[1])
