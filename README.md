# When a Place Opens

A parent asks a daycare chain for three days a week, but a place that's free today may be needed by a baby who moves up in spring. This command finds the earliest start that lasts, at each center near the family, and any other weekdays that open sooner.

It reads rooms and staffing from one server, and enrollments and promised starts from another. It then forecasts each center week by week, moving children up a little early or late where the center permits that. It books nothing, and sends the servers none of the family's details, though the order of its calls shows which centers are nearest.

## Running it
The folder demo/ has a small chain, which can stand in for both servers. Run this from the project's top:

    stet build
    python3 -m http.server 8000 --bind 127.0.0.1 -d demo > /dev/null 2>&1 &
    sleep 1
    export ROOMS_URL=http://127.0.0.1:8000/rooms ENROLLMENTS_URL=http://127.0.0.1:8000/enrollments
    tmp/main --born 2025-10-01 --days mon,wed,fri --near 44.98,-93.27 --today 2027-01-11

It prints:

    Elm Street (1.1 km)
      Mon Wed Fri  from Wed 2027-11-03 to 2030-09-30, starting in toddlers
      Sooner on other days:
        Wed Thu Fri  from Wed 2027-01-13 to 2030-09-27, starting in babies
        Tue Wed Fri  from Wed 2027-03-03 to 2030-09-27, starting in babies
        Tue Wed Thu  from Wed 2027-03-03 to 2030-09-26, starting in babies
        Tue Thu Fri  from Thu 2027-03-04 to 2030-09-27, starting in babies

    Oak Park (4.1 km)
      Mon Wed Fri  from Mon 2027-08-30 to 2030-09-30, starting in little
      Sooner on other days:
        Mon Tue Wed  from Mon 2027-01-11 to 2030-09-30, starting in little
        Mon Wed Thu  from Mon 2027-01-11 to 2030-09-30, starting in little
        Mon Tue Thu  from Mon 2027-01-11 to 2030-09-30, starting in little
        Tue Wed Thu  from Tue 2027-01-12 to 2030-09-26, starting in little

Elm Street has a place on those days in January, but a baby who moves up in spring will need it on Mondays. When you've finished with the demo, `kill $!` stops its server.

The centers are listed nearest first. Each line is an offer on its own, so ask again once one has been promised. `--moves` lists the room moves that the offer counts on, `--within` sets the distance (10 km by default), and `--from` and `--until` say when care is needed. No start is before the Monday on or after today. `--help` has the rest.

| Exit code | What it means |
|-|-|
| 0 | There's an offer. |
| 1 | There's no offer. |
| 2 | An option or a setting is wrong. |
| 3 | Part of the answer is missing, because a server failed, a center's records don't fit together, two centers' lists disagree about a child or the search gave up. The offers that are printed still fit their own center's list. |
| 101 | The output couldn't be written, or the program stopped on a bug of its own. |

## Settling-in visits
`--visits N`, from 1 to 10, lists days on which the child can visit before they start. Adding `--visits 1` to the command above puts this under Elm Street's first offer:

        Visits: Tue 2027-11-02

Those are the latest N open days in the 14 before the start, on any weekday, on which the child is old enough for the room that they'll start in. A visitor needs a place like any other child, so a day is passed over if that room is full or has too few adults, given the offer's moves. There may be fewer than N, or `No days for visits.`, and the offer stands either way. Alternatives and starts with extra adults get no visits.

## What extra adults would open
With `--extra-adults N`, from 1 to 10,000, each center can find up to N more adults on each open day, shared among its rooms. Adding `--extra-adults 1` to the command above adds `Extra adults open no sooner start.` to Elm Street, whose toddlers' room has no more space, and this to Oak Park:

      With extra adults:
        Mon Wed Fri  from Mon 2027-01-11 to 2030-09-30, starting in little
          little: Fri +1 from 2027-06-11 to 2027-08-27

That's the earliest lasting start on the weekdays asked for, and the adults that it needs: one more in that room on each open Friday between those dates, both included. Staff them and ask again, and it's an ordinary offer. Until then it doesn't count as one for the exit code. `--moves` lists its moves after its adults. The list covers the whole forecast and has nobody to spare, though a different list might have a smaller total.

An overbooked center first gets `To keep the children already booked:`, with a list for that alone. The list for a start covers those children too. If N adults aren't enough, it gets only `Still overbooked with extra adults by the week of DATE, in ROOMS.` Those rooms can't all be kept within their limits through that week, whatever the others could take.

If one of these searches gives up, the center's last line says so, and the exit code is 3. What's printed is still enough, but it may start late or have adults or rooms to spare.

## The servers
Both send JSON, as in demo/, with each list in one reply. `ROOMS_TOKEN` and `ENROLLMENTS_TOKEN` are sent as bearer tokens if they're set.

**`GET $ROOMS_URL/centers`** gives `{"centers": [...]}`.

| A center's field | What it holds |
|-|-|
| `id`, `name`, `location` | The location has a `latitude` and a `longitude`. |
| `leeway` | `early_weeks` and `late_weeks`: how long before or after an age limit a child may change rooms, up to 104. |
| `closed` | Optional. Dates on which nobody comes. |
| `rooms` | Each has an `id`, a `capacity`, `children_per_adult`, `ages` and `staffing`. Counts go up to 10,000. |
| a room's `ages` | `from_months` and `under_months`, up to 216. Rooms may share or overlap ages. |
| a room's `staffing` | Entries with a date `from` and five numbers of `adults`, Monday to Friday. Each holds until the next. |

**`GET $ENROLLMENTS_URL/centers/ID/children`** gives `{"children": [...]}`, with every child who's enrolled or promised a start there. It's called for every center of the chain, since a distant one's list may have a transfer that a nearby one's lacks. A child has an anonymous `id`, the date they're `born` or due, and all their `bookings`, including those at other centers. Each of those centers has to list the child under the same `id`, with the same bookings, until they've left it.

| A booking's field | What it holds |
|-|-|
| `center`, `days`, `first_day` | Where, on which of `mon` to `fri`, and from when. `days` can only be empty if the booking is over, which means that it has ended or the child has outgrown it. |
| `last_day` | Optional. Without it, the child stays until they outgrow the center. |
| `room` | The room that an enrolled child is in now. A promised start can leave it out, and otherwise has it from its first day. A later booking that names one changes the child's room on the Monday on or after its first day, whatever the leeway, but never takes them down. |
| `transfer_from` | Optional. The child's earlier bookings at that center end as this one begins. |

**To record a real return** after a transfer, give the booking at the old center a `transfer_from` that names the new one, or give the booking at the new center a `last_day` before the return. Otherwise, if the two share a weekday, the return looks like a booking that's left over from before the transfer, and both centers are unknown. If it is a leftover, remove it from both lists.

NOTES.md has the finer rules.

## What a director can rely on
**An offer takes no booked child's place, and overfills no room,** within the limits at the end of this page. That's checked on every offer and every list of extra adults before it's printed, and the program stops if the check fails. It's proved that none skips the check, and that it only passes a plan in which all of this holds:
- Every booked child, and the new one, has a room in every week.
- No room has more children than its capacity, or than its adults may look after, on any open day. An ordinary offer counts on no extra adults, and a list of them keeps within `--extra-adults`.
- No child is moved down. A move that no booking names is up and within the leeway, with the exceptions in NOTES.md.
- From the Monday on or after a later booking begins, the child is in the room that it names, one for older children, or one for the same ages that's been named since.

These are proved too, and src/guarantees.stet has their exact terms:
- **The place lasts.** An offer is for the family's child, dates and weekdays, or as many weekdays if it's an alternative. The child is counted on each of those open days until `--until` or until they outgrow the center. The same holds for a start with extra adults, which is also sooner than the ordinary one.
- **Nobody is overlooked.** Each child on a center's list is counted on just the days that their bookings call for, until all of the children are too old for the center.
- **A child who transfers has one place.** The new center counts them on their days there, unless they've outgrown it, and the two centers never both count them on the same day.
- **Doubtful records stop a center's offers.** It makes none while another list disagrees with its own about a child, or a leftover booking could take a day from a transfer to or from it. Nor does it while one of its children is still booked with no weekdays or at a center that the chain doesn't have, or is in or due to change to a room that the center doesn't have.
- **The moves match the plan.** Following a child's listed moves puts them in the plan's room in every week that they come.
- **A visit has a place.** Visits are on the latest open days before the start on which the child is old enough, and the room has the space and its own staff for one more. They change no other line of the center's answer.

### What's only tested
The proofs say that an offer is sound, and not that one is made. They begin with the records and the options as they were read, and don't cover how anything is put into words. So these are only tested:
- **A start is the earliest, and a refusal is true.** On 1,500 small centers, the starts, the other weekdays and the refusals match a model that tries every arrangement of the children. At 15 large ones, the start is no later than one that was kept free.
- **Extra adults open the earliest start, with nobody to spare,** and staffing them makes it an ordinary offer. That matches the model on 300 small centers, as does what's said of a center that's still overbooked. Scripts staff the printed lists and ask again at five centers of 130 children.
- **The printed text is right,** including the rooms, the moves, the visits and the lists of adults. A script replays the printed moves and visits for a chain of about 3,000 children.
- **Sound records are accepted,** including a real return, and a faulty set of rooms is refused.
- **The input reaches the search unchanged.** That covers the options, the JSON, the distances, the calls to the servers and their failures.

`stet prove --thorough` runs the proofs, and `stet test --thorough --scripts` runs the tests, apart from the one in slow/.

## Limits
- An answer only knows of the lists that were read. It misses a transfer that's only in a list that failed, any booking that's made afterward, and visits that were suggested to another family.
- A reply over 16 MiB counts as a failed call.
- The exit code is 101 if the output can't be written, whatever the answer was. A pipe that's closed early ends the program by SIGPIPE instead.
- The forecast ends when the youngest child, old or new, has outgrown the center. No day after that is checked, even for a child whose `last_day` is later.
- A booked child is sure of a place, but may be moved up out of a named room as soon as the leeway allows, even before they've spent a day in it. A child with no room named may be put in any that their age allows, even one below the room that they're really in.
- A return has its named room from the Monday on or after its first day while the child's present booking runs, and from the first day itself once that has ended. So until then, the rest of a midweek return's first week in that room can be offered.
- An outgrown booking with no weekdays is accepted, and holds no place.
- A transfer doesn't end a booking at the old center that begins after it. If that one shares no weekday with the transfer's booking, or begins once it's over, it's taken to be real.
- The search can give up at a packed center, most often one that has several rooms for the same ages. It then says so, with "unknown" for the weekdays asked for if it found them no start, and a higher `--effort` may settle it.
- With `--extra-adults`, a center of 130 children in six rooms usually takes a few seconds. It can take many minutes if the center is short of staff for years, and has three rooms for the same ages or half a year of leeway or more. A lower `--effort` gives up sooner. At a center with several rooms for the same ages and nobody to spare, asking again can take a minute or more, and can give up too.
