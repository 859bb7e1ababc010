"""Writes jobs whose rooms lie along a corridor, so that each adjoins the one before it."""
from datetime import datetime

START = datetime(2027, 1, 11)
DRYING = {"tape": 1080, "fill": 1440, "skim": 360}
USUAL_HOURS = ["mon-fri 07:00-12:00 12:30-15:30"]


def corridor_job(rooms, pauses, hours=USUAL_HOURS):
    lines = [f"start {START.date()}", *(f"hours {days}" for days in hours)]
    lines += [f"dry {coat} 60% {minutes}m" for coat, minutes in DRYING.items()]
    lines += [f"pause {coat} {minutes}m" for coat, minutes in pauses.items()]
    for number, steps in enumerate(rooms):
        lines += [f"room R{number}", "humidity 60%"]
        for work, labor in steps.items():
            lines.append(f"sand {labor}m" if work == "sand" else f"coat {work} {labor}m")
        if number > 0:
            lines.append(f"adjoins R{number - 1}")
    return "\n".join(lines)
