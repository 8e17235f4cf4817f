#!/usr/bin/env python3
# Runs the built program with --extra-adults, at centers of 130 children in six rooms that are short
# of staff. Then it does as the director would: it staffs the adults that were printed, and asks again.
import collections
import random
import re
import time

import fake_chain
from fake_chain import WEEKDAYS, WEEKS, day, day_number, random_birth, random_path, random_weekdays, turns

Room = collections.namedtuple("Room", "from_months under_months capacity children_per_adult")
SIX_AGES = [Room(0, 12, 16, 4), Room(12, 18, 12, 4), Room(18, 24, 15, 5), Room(24, 36, 24, 6), Room(36, 48, 28, 7), Room(48, 60, 30, 10)]
TWO_FOR_EACH_AGE = [Room(0, 18, 16, 4)] * 2 + [Room(18, 36, 20, 5)] * 2 + [Room(36, 60, 24, 8)] * 2


class Center:
    """Its children would all fit if every room had the adults for its capacity."""

    def __init__(self, rooms, leeway, seed):
        self.rooms, self.leeway, self.rng = rooms, leeway, random.Random(seed)
        self.stages = {
            low: [at for at, room in enumerate(rooms) if room.from_months == low]
            for low in sorted({room.from_months for room in rooms}, reverse=True)
        }
        self.closed = set(self.rng.sample(range(7 * WEEKS), 40))
        self.children, self.taken = [], collections.Counter()
        while len(self.children) < 130:
            self.book_random_child()

    def book_random_child(self):
        born = random_birth(self.rng)
        room_in = random_path(self.rng, born, self.leeway, self.stages)
        weekdays = random_weekdays(self.rng)
        first = max(turns(born, 3), self.rng.choice([-30, -30, -30, self.rng.randrange(300)]))
        seats = [(room_in(n // 7), n) for n in range(max(first, 0), turns(born, 60)) if n % 7 in weekdays]
        if all(self.taken[seat] < self.rooms[seat[0]].capacity for seat in seats):
            self.taken.update(seats)
            booking = {"center": "pine", "days": [WEEKDAYS[n] for n in weekdays], "first_day": str(day(first))}
            if first < 0:
                booking["room"] = f"room{room_in(-1)}"
            self.children.append({"id": f"child{len(self.children)}", "born": str(born), "bookings": [booking]})

    def staffing(self, at, missing, extra):
        room, entries = self.rooms[at], []
        for monday in range(0, 7 * WEEKS, 7):
            usual = max(room.capacity // room.children_per_adult - missing(at, monday), 0)
            adults = [usual + extra[at, n] for n in range(monday, monday + 5)]
            if not entries or entries[-1]["adults"] != adults:
                entries.append({"from": str(day(monday)), "adults": adults})
        return entries

    def ask(self, missing, extra, arguments=""):
        """The rooms lack `missing(room, monday)` adults, and then get `extra[room, day]`."""
        rooms = [
            {
                "id": f"room{at}",
                "ages": {"from_months": room.from_months, "under_months": room.under_months},
                "capacity": room.capacity,
                "children_per_adult": room.children_per_adult,
                "staffing": self.staffing(at, missing, extra),
            }
            for at, room in enumerate(self.rooms)
        ]
        center = {
            "id": "pine",
            "name": "Pine",
            "location": {"latitude": 45, "longitude": -93},
            "leeway": {"early_weeks": self.leeway, "late_weeks": self.leeway},
            "closed": [str(day(n)) for n in self.closed],
            "rooms": rooms,
        }
        return fake_chain.ask([center], {"pine": self.children}, arguments)

    def adults_in(self, lines):
        adults = collections.Counter()
        for room, counts, first, last in re.findall(r"room(\d): (.+) from (\S+) to (\S+)", lines):
            for weekday, count in re.findall(r"(\w+) \+(\d+)", counts):
                for n in range(day_number(first), day_number(last) + 1):
                    if n % 7 == WEEKDAYS.index(weekday.lower()) and n not in self.closed:
                        adults[int(room), n] += int(count)
        return adults


def first_start(text):
    return re.search(r"Mon Wed Fri  (from \w+ \S+ to \S+),|$", text)[1]


def check(center, missing, max_adults, spot_checks):
    began = time.monotonic()
    run = center.ask(missing, collections.Counter(), f"--extra-adults {max_adults}")
    print(f"--extra-adults {max_adults} took {time.monotonic() - began:.1f} s")
    assert run.returncode == 1, run.stdout + run.stderr

    rescue, offer = run.stdout.split("To keep the children already booked:\n")[1].split("With extra adults:\n")
    for lines, works in [
        (rescue, lambda answer: "overbooked" not in answer),
        (offer, lambda answer: first_start(answer) == first_start(offer)),
    ]:
        adults = center.adults_in(lines)
        assert all(sum(adults[room, n] for room in range(6)) <= max_adults for _, n in adults)
        again = center.ask(missing, adults)
        assert again.returncode in (0, 1) and works(again.stdout), again.stdout + again.stderr
        for place in center.rng.sample(sorted(adults), spot_checks):
            fewer = center.ask(missing, adults - collections.Counter([place]))
            assert fewer.returncode in (0, 1) and not works(fewer.stdout), (place, fewer.stdout)


if __name__ == "__main__":
    # Every room is an adult short for good, and then has no staff at all.
    check(Center(SIX_AGES, leeway=4, seed=1), lambda room, monday: 1, max_adults=4, spot_checks=5)
    check(Center(SIX_AGES, leeway=8, seed=2), lambda room, monday: 10, max_adults=10_000, spot_checks=2)

    # Each room is an adult short for half a year. Here the ordinary search takes too long to show
    # that one adult fewer won't do.
    center = Center(TWO_FOR_EACH_AGE, leeway=4, seed=3)
    check(center, lambda room, monday: 0 <= monday - 60 * room < 180, max_adults=2, spot_checks=0)
