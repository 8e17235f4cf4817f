#!/usr/bin/env python3
# Runs the built program over real sockets, on a chain of large centers that are close to full.
# They have closed days and changes in staffing, and children change rooms and transfer.
# Then it replays the moves that were printed, and counts the children in every room on every day.
# The visits have to be on just the days that this leaves a place.
import collections
import functools
import random
import re
import time

from fake_chain import BORN, WEEKDAYS, WEEKS, ask, day, day_number, random_birth, random_path, random_weekdays, turns

WANTED = [0, 2, 4]
AGES = [(0, 12), (12, 24), (24, 36), (36, 60)]
CAPACITIES = [12, 12, 14, 26]
RATIOS = [4, 4, 7, 10]


# A child comes to the center on these weekdays, from the day numbered `first` until before `end`.
Spell = collections.namedtuple("Spell", "center weekdays first end")

# A booking at the center from the day numbered `first` names this room.
Renewal = collections.namedtuple("Renewal", "center first room")


def attended_days(spell):
    return (n for n in range(max(spell.first, 0), spell.end) if n % 7 in spell.weekdays and n not in closed[spell.center])


@functools.cache
def find_room(center, room_id):
    [room] = (room for room in centers[center]["rooms"] if room["id"] == room_id)
    return room


def lowest_age(center, room_id):
    return find_room(center, room_id)["ages"]["from_months"]


@functools.cache
def stages(center):
    """Returns the ids of the center's rooms, by their lowest age."""
    return {low: [room["id"] for room in centers[center]["rooms"] if room["ages"]["from_months"] == low] for low, _ in AGES}


@functools.cache
def places(center, room_id, n):
    room = find_room(center, room_id)
    entry = max((entry for entry in room["staffing"] if day_number(entry["from"]) <= n), key=lambda entry: entry["from"])
    return min(room["capacity"], entry["adults"][n % 7] * room["children_per_adult"])


def make_staffing():
    """An adult is missing on some weekday for a while, and later Fridays get one more."""
    short = [3, 3, 3, 3, 2]
    short[rng.randrange(4)] = 2
    cut = rng.randrange(20, 500)
    entries = [(-59, [3, 3, 3, 3, 2]), (cut, short), (cut + rng.randrange(10, 120), [3, 3, 3, 3, 3])]
    return [{"from": str(day(n)), "adults": adults} for n, adults in rng.sample(entries, 3)]


def make_center(number, rooms_per_stage, leeway):
    rooms = [
        {
            "id": f"room{stage}{'abc'[twin]}",
            "ages": {"from_months": low, "under_months": high},
            "capacity": CAPACITIES[stage],
            "children_per_adult": RATIOS[stage],
            "staffing": make_staffing(),
        }
        for stage, (low, high) in enumerate(AGES)
        for twin in range(rooms_per_stage)
    ]
    return {
        "id": f"center{number}",
        "name": f"center{number}",
        "location": {"latitude": 45 + number / 1000, "longitude": -93},
        "leeway": {"early_weeks": leeway, "late_weeks": leeway},
        "closed": [str(day(n)) for n in closed[number]],
        "rooms": rooms,
    }


def room_after(renewal, center, room, monday):
    """Returns the room that a renewal leaves a child in, if they'd otherwise be in this one."""
    if renewal is None or renewal.center != center or monday < renewal.first:
        return room
    is_older = room is not None and lowest_age(center, room) > lowest_age(center, renewal.room)
    return room if is_older else renewal.room


def renewed_path(center, born, renewal):
    """Returns a random path that also makes the renewal's change of room."""
    room_in = random_path(rng, born, centers[center]["leeway"]["early_weeks"], stages(center))
    return lambda week: room_after(renewal, center, room_in(week), 7 * week)


def reserve(born, spells, renewal=None):
    """Takes places along random permitted paths and returns the paths, unless they don't fit."""
    paths = {spell.center: renewed_path(spell.center, born, renewal) for spell in spells}

    def seats():
        return ((spell.center, paths[spell.center](n // 7), n) for spell in spells for n in attended_days(spell))

    if all(reserved[seat] < places(*seat) for seat in seats()):
        reserved.update(seats())
        return paths


def random_spells(home, born):
    """Some children transfer to another center, and some of those come back."""
    first, leaves = max(turns(born, 3), rng.choice([-30, -30, rng.randrange(300)])), turns(born, 60)
    away = (home + rng.randrange(1, len(centers))) % len(centers)
    spells = []
    for center in rng.choice([[home]] * 4 + [[home, away], [home, away, home]]):
        if first >= leaves:
            break
        if spells:
            spells[-1] = spells[-1]._replace(end=first)
        spells.append(Spell(center, random_weekdays(rng), first, leaves))
        first += rng.randrange(10, 400)
    return spells


def random_renewal(born, spell):
    """It may name a room that the child is too young or too old for, or the twin of their own."""
    first = max(spell.first, 0) + rng.randrange(1, 200)
    if rng.random() < 0.7 or first >= spell.end:
        return None
    due = first + rng.randrange(-120, 120)
    stage = sum(turns(born, low) <= due for low, _ in AGES[1:])
    return Renewal(spell.center, first, rng.choice(stages(spell.center)[AGES[stage][0]]))


def fill():
    """Books random children while they fit, so that some plan exists."""
    homes = [number for number, center in enumerate(centers) for _ in range(250 * len(center["rooms"]))]
    rng.shuffle(homes)
    for attempt, home in enumerate(homes):
        born = random_birth(rng)
        spells = random_spells(home, born)
        renewal = random_renewal(born, spells[0]) if spells else None
        if not (paths := reserve(born, spells, renewal)):
            continue

        bookings = []
        for center, weekdays, first, end in spells:
            booking = {"center": f"center{center}", "days": [WEEKDAYS[n] for n in weekdays], "first_day": str(day(first))}
            if first < 0 < end:
                booking["room"] = paths[center](-1)
            if bookings:
                booking["transfer_from"] = bookings[-1]["center"]
            bookings.append(booking)
        if renewal:
            bookings.append({**bookings[0], "first_day": str(day(renewal.first)), "room": renewal.room})

        for center in paths:
            record = {"id": f"child{attempt}", "born": str(born), "bookings": rng.sample(bookings, len(bookings))}
            rolls[f"center{center}"].append(record)
            room = paths[center](-1) if any(s.center == center and s.first < 0 < s.end for s in spells) else None
            expected[center].append((record["id"], born, room, renewal, [s for s in spells if s.center == center]))


def replay(center, section, wanted_from):
    """Checks the offer in one center's part of the output."""
    offer = re.search(r"^  Mon Wed Fri  from \w+ (\S+) to (\S+), starting in (\S+)", section, re.MULTILINE)
    stay = Spell(center, WANTED, day_number(offer[1]), day_number(offer[2]) + 1)
    free_from = next(n for n in attended_days(kept_free[center]) if n >= wanted_from)
    assert wanted_from <= stay.first == next(attended_days(stay)) <= free_from, "a sooner start would have fit"
    assert stay.end - 1 == max(attended_days(kept_free[center])), "the place doesn't last"

    moves = collections.defaultdict(list)
    for monday, child, old, new in re.findall(r"week of (\S+): (.+) (?:starts in|moves from (\S+) to) (\S+)", section):
        moves[child].append((day_number(monday), old or None, new))
    assert moves["the new child"][0] == (stay.first - stay.first % 7, None, offer[3])

    ages = {room["id"]: room["ages"] for room in centers[center]["rooms"]}
    leeway, taken = 7 * centers[center]["leeway"]["early_weeks"], collections.Counter()
    for child, born, room, renewal, spells in expected[center] + [("the new child", BORN, None, None, [stay])]:
        pending = moves.pop(child, [])
        for n in (n for spell in spells for n in attended_days(spell)):
            monday = n - n % 7
            named = room_after(renewal, center, None, monday)
            if pending and pending[0][0] == monday:
                _, old, new = pending.pop(0)
                assert old == room, (child, "isn't in", old)
                is_up = old is None or ages[old]["from_months"] < ages[new]["from_months"]
                assert is_up or (new == named and ages[old] == ages[new]), (child, "isn't moved up")
                room = new

            assert room == room_after(renewal, center, room, monday), (child, "isn't in", named)
            low, high = ages[room]["from_months"], ages[room]["under_months"]
            assert low == 0 or room == named or turns(born, low) - leeway <= monday, (child, "is moved too early")
            assert monday < turns(born, high) + leeway, (child, "is moved too late")
            taken[room, n] += 1
            assert taken[room, n] <= places(center, room, n), (room, day(n))
        assert not pending, (child, "is moved in a week when they don't come")
    assert not moves, "some moves are for children who aren't here"

    room = offer[3]
    visit_days = [
        f"{day(n):%a %F}"
        for n in attended_days(Spell(center, range(5), stay.first - 14, stay.first))
        if turns(BORN, ages[room]["from_months"]) - leeway <= n - n % 7 and taken[room, n] < places(center, room, n)
    ]
    assert section.splitlines()[2] == (f"    Visits: {', '.join(visit_days)}" if visit_days else "    No days for visits.")


shapes = [(rooms_per_stage, leeway) for rooms_per_stage in (1, 2, 3) for leeway in (0, 2, 4, 8, 13)]
rng = random.Random(1)

# Each center has some holidays, and closes for one whole week.
closed = [{*rng.sample(range(7 * WEEKS), 40), *range(70 + 7 * number, 75 + 7 * number)} for number in range(len(shapes))]
centers = [make_center(number, *shape) for number, shape in enumerate(shapes)]
reserved = collections.Counter()

# A place is kept free at each center from some day on, so its earliest start is no later than that.
kept_free = [Spell(number, WANTED, rng.randrange(30, 600), turns(BORN, 60)) for number in range(len(centers))]
assert all(reserve(BORN, [spell]) for spell in kept_free)

# What the server sends for each center, and when each of those children really comes.
rolls, expected = collections.defaultdict(list), collections.defaultdict(list)
fill()
transfers = sum(any("transfer_from" in booking for booking in child["bookings"]) for roll in rolls.values() for child in roll)
renewals = sum(renewal is not None for children in expected.values() for _, _, _, renewal, _ in children)
assert transfers >= 300 and renewals >= 300 and sum(map(len, rolls.values())) >= 2_900

# Most centers can take the child on the first Monday, so it takes a later start to try the visits.
for wanted_from in (0, 290):
    began = time.monotonic()
    run = ask(centers, rolls, f"--from {day(wanted_from)} --moves --visits 10")
    print(f"{sum(map(len, rolls.values()))} records, {transfers} with transfers, {renewals} with renewals, took {time.monotonic() - began:.1f} s")
    assert run.returncode == 0, run.stderr + re.sub(r" +week of.*\n", "", run.stdout)
    for center, section in zip(range(len(centers)), run.stdout.split("\n\n"), strict=True):
        replay(center, section, wanted_from)
