#!/usr/bin/env python3
# Runs the built program over real sockets, on a chain of large centers that are close to full.
# Then it replays the moves that were printed, and counts the children in every room on every day.
import collections
import datetime
import functools
import http.server
import json
import os
import random
import re
import subprocess
import threading
import time

TODAY = datetime.date(2027, 3, 1)
BORN = datetime.date(2026, 12, 1)
WEEKDAYS = ["mon", "tue", "wed", "thu", "fri"]
WEEKS = 320
AGES = [(0, 12), (12, 24), (24, 36), (36, 60)]
CAPACITIES = [12, 12, 14, 26]
RATIOS = [4, 4, 7, 10]


def day(number):
    return TODAY + datetime.timedelta(days=number)


@functools.cache
def turns(born, months):
    """Returns the number of the day on which a child is that many months old."""
    year, month = divmod(born.year * 12 + born.month - 1 + months, 12)
    return (datetime.date(year, month + 1, born.day) - TODAY).days


def places(room, weekday):
    return min(room["capacity"], room["staffing"][0]["adults"][weekday] * room["children_per_adult"])


def make_center(number, rooms_per_stage, leeway):
    rooms = [
        {
            "id": f"room{stage}{'abc'[twin]}",
            "ages": {"from_months": low, "under_months": high},
            "capacity": CAPACITIES[stage],
            "children_per_adult": RATIOS[stage],
            "staffing": [{"from": "2027-01-01", "adults": [3, 3, 3, 3, 2]}],
        }
        for stage, (low, high) in enumerate(AGES)
        for twin in range(rooms_per_stage)
    ]
    return {
        "id": f"center{number}",
        "name": f"center{number}",
        "location": {"latitude": 45 + number / 1000, "longitude": -93},
        "leeway": {"early_weeks": leeway, "late_weeks": leeway},
        "rooms": rooms,
    }


def fill(center, rng):
    """Books random children on random permitted paths while they fit, so that some plan exists."""
    leeway = center["leeway"]["early_weeks"]
    taken, children = collections.Counter(), []
    for attempt in range(250 * len(center["rooms"])):
        born = day(rng.randrange(-1780, 200))
        born = born.replace(day=min(born.day, 28))
        first = max(turns(born, 3), rng.choice([-30, -30, rng.randrange(300)]))
        days = sorted(rng.sample(range(5), rng.choice([2, 3, 3, 4, 5, 5, 5])))
        path = [
            (
                -(-turns(born, low) // 7) + rng.randint(-leeway, leeway) if low else -WEEKS * 2,
                rng.choice([room for room in center["rooms"] if room["ages"]["from_months"] == low]),
            )
            for low, _ in AGES
        ]

        def room_in(week):
            return next(room for since, room in reversed(path) if since <= week)

        def visits():
            return ((room_in(n // 7), n) for n in range(max(first, 0), turns(born, 60)) if n % 7 in days)

        if first < turns(born, 60) and all(taken[room["id"], n] < places(room, n % 7) for room, n in visits()):
            taken.update((room["id"], n) for room, n in visits())
            booking = {"center": center["id"], "days": [WEEKDAYS[n] for n in days], "first_day": str(day(first))}
            if first < 0:
                booking["room"] = room_in(-1)["id"]
            children.append({"id": f"child{attempt}", "born": str(born), "bookings": [booking]})
    return children


def replay(center, children, section):
    """Checks the offer in one center's part of the output."""
    first_day, last_day = re.search(r"Mon Wed Fri  from \w+ (\S+) to (\S+),", section).groups()
    stay = {"days": ["mon", "wed", "fri"], "first_day": first_day, "last_day": last_day}
    moves = collections.defaultdict(dict)
    for monday, child, room in re.findall(r"week of (\S+): (.+) (?:starts in|moves from \S+ to) (\S+)", section):
        moves[child][monday] = room

    rooms = {room["id"]: room for room in center["rooms"]}
    leeway, taken = 7 * center["leeway"]["early_weeks"], collections.Counter()
    for child in children + [{"id": "the new child", "born": str(BORN), "bookings": [stay]}]:
        born, [booking] = datetime.date.fromisoformat(child["born"]), child["bookings"]
        room = booking.get("room")
        for n in range(turns(born, 60)):
            date = str(day(n))
            room = moves[child["id"]].get(date, room)
            is_booked = booking["first_day"] <= date <= booking.get("last_day", date)
            if is_booked and n % 7 < 5 and WEEKDAYS[n % 7] in booking["days"]:
                ages, monday = rooms[room]["ages"], n - n % 7
                assert ages["from_months"] == 0 or turns(born, ages["from_months"]) - leeway <= monday, child
                assert monday < turns(born, ages["under_months"]) + leeway, child
                taken[room, n] += 1
                assert taken[room, n] <= places(rooms[room], n % 7), (room, date)


class Servers(http.server.BaseHTTPRequestHandler):
    def do_GET(self):
        reply = {"centers": centers} if self.path == "/centers" else {"children": rolls[self.path.split("/")[2]]}
        body = json.dumps(reply).encode()
        self.send_response(200)
        self.send_header("Content-Length", str(len(body)))
        self.end_headers()
        self.wfile.write(body)

    def log_message(self, *_):
        pass


shapes = [(rooms_per_stage, leeway) for rooms_per_stage in (1, 2, 3) for leeway in (0, 2, 4, 8, 13)]
centers = [make_center(number, *shape) for number, shape in enumerate(shapes)]
rolls = {center["id"]: fill(center, random.Random(number)) for number, center in enumerate(centers)}

server = http.server.ThreadingHTTPServer(("127.0.0.1", int(os.environ["PORT"])), Servers)
threading.Thread(target=server.serve_forever, daemon=True).start()
url = f"http://127.0.0.1:{server.server_port}"

began = time.monotonic()
run = subprocess.run(
    [os.environ["PROGRAM"], *f"--born {BORN} --days mon,wed,fri --near 45,-93 --today {TODAY} --moves".split()],
    env={**os.environ, "ROOMS_URL": url, "ENROLLMENTS_URL": url},
    capture_output=True,
    text=True,
)
print(f"{sum(map(len, rolls.values()))} children at {len(centers)} centers took {time.monotonic() - began:.1f} s")
assert run.returncode == 0, run.stderr + re.sub(r" +week of.*\n", "", run.stdout)
for center, section in zip(centers, run.stdout.split("\n\n"), strict=True):
    replay(center, rolls[center["id"]], section)
