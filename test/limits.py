#!/usr/bin/env python3
# Checks the two limits in README.md that only the built program shows.
import json

from fake_chain import ask

MAX_REPLY_BYTES = 16 << 20
ROOM = {
    "id": "all",
    "ages": {"from_months": 0, "under_months": 24},
    "capacity": 2,
    "children_per_adult": 2,
    "staffing": [{"from": "2027-01-01", "adults": [1] * 5}],
}
CENTER = {
    "id": "pine",
    "name": "Pine",
    "location": {"latitude": 45, "longitude": -93},
    "leeway": {"early_weeks": 0, "late_weeks": 0},
    "rooms": [ROOM],
}


def list_of_size(size):
    """Pads a child's record with a field that the program skips, until the reply has that many bytes."""
    booking = {"center": "pine", "days": ["mon"], "first_day": "2027-01-04"}
    child = {"id": "k", "born": "2026-10-01", "bookings": [booking], "padding": ""}
    child["padding"] = "x" * (size - len(json.dumps({"children": [child]})))
    return [child]


run = ask([CENTER], {"pine": list_of_size(MAX_REPLY_BYTES)})
assert run.returncode == 0, run

run = ask([CENTER], {"pine": list_of_size(MAX_REPLY_BYTES + 1)})
assert run.returncode == 3 and run.stdout.startswith("Pine (0.0 km)\n  Unknown: can't read its enrollments: "), run

with open("/dev/full", "w") as full_disk:
    run = ask([CENTER], {"pine": []}, stdout=full_disk)
assert run.returncode == 101, run
