# When a Place Opens

A command that finds the earliest lasting start for a new child at each nearby center of a daycare chain, and the other weekdays that open sooner. It reads rooms and staffing from one server, and enrollments and promised starts from another. It then projects each center week by week, moving children up a little early or late where the center permits that. It books nothing, and tells the servers nothing about the family.

## Running it
Build it with `stet build`. The folder demo/ has a small chain, which can stand in for both servers:

    python3 -m http.server 8000 --bind 127.0.0.1 -d demo &
    export ROOMS_URL=http://127.0.0.1:8000/rooms ENROLLMENTS_URL=http://127.0.0.1:8000/enrollments
    tmp/main --born 2025-10-01 --days mon,wed,fri --near 44.98,-93.27 --today 2027-01-11

It prints:

    Elm Street (1.1 km)
      Mon Wed Fri  from Wed 2027-11-03 to 2030-09-30, starting in toddlers
      Sooner on other days:
        Wed Thu Fri  from Wed 2027-01-13 to 2030-09-27, starting in babies
        Tue Wed Fri  from Wed 2027-03-03 to 2030-09-27, starting in babies
        Tue Wed Thu  from Wed 2027-03-03 to 2030-09-26, starting in babies
        Tue Thu Fri  from Thu 2027-03-04 to 2030-09-27, starting in babies

    Oak Park (4.1 km)
      Mon Wed Fri  from Mon 2027-08-30 to 2030-09-30, starting in little
      Sooner on other days:
        Mon Tue Wed  from Mon 2027-01-11 to 2030-09-30, starting in little
        Mon Wed Thu  from Mon 2027-01-11 to 2030-09-30, starting in little
        Mon Tue Thu  from Mon 2027-01-11 to 2030-09-30, starting in little
        Tue Wed Thu  from Tue 2027-01-12 to 2030-09-26, starting in little

Elm Street has a place on those days in January, but a baby who moves up in spring will need it on Mondays.

Each line is an offer on its own, so ask again once one has been promised. `--moves` lists the room moves that the offer counts on, `--within` sets the distance (10 km by default), and `--from` and `--until` say when care is needed. `--help` has the rest.

The exit code is 0 if there's an offer, 1 if there's none, and 2 for a bad option or setting. It's 3 if any part of the answer is missing, because a server failed, a center's records don't fit together, two centers' lists disagree about a child or the search gave up. The offers that are printed still hold.

The search can give up at a packed center that has several rooms for the same ages. It then says so, and a higher `--effort` may settle it.

## The servers
Both send JSON, as in demo/, with each list in one reply. `ROOMS_TOKEN` and `ENROLLMENTS_TOKEN` are sent as bearer tokens if they're set.

**`GET $ROOMS_URL/centers`** gives `{"centers": [...]}`.

| A center's | Is |
|-|-|
| `id`, `name`, `location` | The location has a `latitude` and a `longitude`. |
| `leeway` | `early_weeks` and `late_weeks`: how long before or after an age limit a child may change rooms, up to 104. |
| `closed` | Optional. Dates on which nobody comes. |
| `rooms` | Each has an `id`, a `capacity`, `children_per_adult`, `ages` and `staffing`. Counts go up to 10,000. |
| a room's `ages` | `from_months` and `under_months`, up to 216. Rooms may share or overlap ages. |
| a room's `staffing` | Entries with a date `from` and five numbers of `adults`, Monday to Friday. Each holds until the next. |

**`GET $ENROLLMENTS_URL/centers/ID/children`** gives `{"children": [...]}`, with every child who's enrolled or promised a start there. A child has an anonymous `id`, the date they're `born` or due, and all their `bookings`, including those at other centers. Each of those centers has to list the child under the same `id`, with the same bookings, until they've left it.

| A booking's | Is |
|-|-|
| `center`, `days`, `first_day` | Where, on which of `mon` to `fri`, and from when. |
| `last_day` | Optional. Without it, the child stays until they outgrow the center. |
| `room` | The room that an enrolled child is in now. A promised start can leave it out. |
| `transfer_from` | Optional. The child's earlier bookings at that center end as this one begins. |

NOTES.md has the finer rules.

## What's proved, checked and tested
**Proved**
- No two centers count the same child on the same day, given the same record of the child. A child with a booking in force that day is counted at exactly one center, unless they've outgrown it. From the day of a transfer, the booking that it replaces isn't counted. Reading a booking's dates and weekdays is only tested.

**Checked on every offer, before it's printed.** The program stops if the check fails. It's proved that no offer skips the check, that the check covers all of the forecast's children and weeks, and that it passes exactly the plans in which:
- Every booked child, and the new one, has a room in every week.
- No room has more children than its capacity, or than its adults may look after, on any open day.
- Children are only moved up, and only to rooms that admit them.

**Only tested**
- What that check is fed: the forecast's days, the adults on duty each day, the order of the rooms, the room that a child is in now, and which rooms admit a child, given their age and the leeway.
- That a start is the earliest, that it runs to the child's last day, and that no sooner weekdays are missed. On 1,500 small centers, the answers match a model that tries every arrangement of the children.
- Distances, the calls to the servers and their failures, and the printed text. A script replays the printed moves for a chain of about 3,000 children.
