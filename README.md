# When a Place Opens

A command that finds the earliest lasting start for a new child at each nearby center of a daycare chain, and the other weekdays that open sooner. It reads rooms and staffing from one server, and enrollments and promised starts from another. It then projects each center week by week, moving children up a little early or late where the center permits that. It books nothing, and sends the servers none of the family's details, though the order of its calls shows which centers are nearest.

## Running it
Build it with `stet build`. The folder demo/ has a small chain, which can stand in for both servers:

    python3 -m http.server 8000 --bind 127.0.0.1 -d demo &
    export ROOMS_URL=http://127.0.0.1:8000/rooms ENROLLMENTS_URL=http://127.0.0.1:8000/enrollments
    tmp/main --born 2025-10-01 --days mon,wed,fri --near 44.98,-93.27 --today 2027-01-11

It prints:

    Elm Street (1.1 km)
      Mon Wed Fri  from Wed 2027-11-03 to 2030-09-30, starting in toddlers
      Sooner on other days:
        Wed Thu Fri  from Wed 2027-01-13 to 2030-09-27, starting in babies
        Tue Wed Fri  from Wed 2027-03-03 to 2030-09-27, starting in babies
        Tue Wed Thu  from Wed 2027-03-03 to 2030-09-26, starting in babies
        Tue Thu Fri  from Thu 2027-03-04 to 2030-09-27, starting in babies

    Oak Park (4.1 km)
      Mon Wed Fri  from Mon 2027-08-30 to 2030-09-30, starting in little
      Sooner on other days:
        Mon Tue Wed  from Mon 2027-01-11 to 2030-09-30, starting in little
        Mon Wed Thu  from Mon 2027-01-11 to 2030-09-30, starting in little
        Mon Tue Thu  from Mon 2027-01-11 to 2030-09-30, starting in little
        Tue Wed Thu  from Tue 2027-01-12 to 2030-09-26, starting in little

Elm Street has a place on those days in January, but a baby who moves up in spring will need it on Mondays.

Each line is an offer on its own, so ask again once one has been promised. `--moves` lists the room moves that the offer counts on, `--within` sets the distance (10 km by default), and `--from` and `--until` say when care is needed. No start is before the Monday on or after today. `--help` has the rest.

The exit code is 0 if there's an offer, 1 if there's none, and 2 for a bad option or setting. It's 3 if any part of the answer is missing, because a server failed, a center's records don't fit together, two centers' lists disagree about a child or the search gave up. The offers that are printed still fit their own center's list.

The search can give up at a packed center that has several rooms for the same ages. It then says so, with "unknown" for the weekdays asked for if it found them no start, and a higher `--effort` may settle it.

## Settling-in visits
`--visits N`, from 1 to 10, lists days on which the child can visit before they start. Adding `--visits 1` to the command above puts this under Elm Street's first offer:

        Visits: Tue 2027-11-02

Those are the latest N open days in the 14 before the start, on any weekday, on which the child is old enough for the room that they'll start in. A visitor needs a place like any other child, so a day is passed over if that room is full or has too few adults, given the offer's moves. There may be fewer than N, or `No days for visits.`, and the offer stands either way. Alternatives and starts with extra adults get no visits.

## What extra adults would open
With `--extra-adults N`, from 1 to 10,000, each center can find up to N more adults on each open day, shared among its rooms. Adding `--extra-adults 1` to the command above adds `Extra adults open no sooner start.` to Elm Street, whose toddlers' room has no more space, and this to Oak Park:

      With extra adults:
        Mon Wed Fri  from Mon 2027-01-11 to 2030-09-30, starting in little
          little: Fri +1 from 2027-06-11 to 2027-08-27

That's the earliest lasting start on the weekdays asked for, and the adults that it needs: one more in that room on each open Friday between those dates, both included. Staff them and ask again, and it's an ordinary offer. Until then it doesn't count as one for the exit code. `--moves` lists its moves after its adults. The list covers the whole forecast and has nobody to spare, though a different list might have a smaller total.

An overbooked center first gets `To keep the children already booked:`, with a list for that alone. The list for a start covers those children too. If N adults aren't enough, it gets only `Still overbooked with extra adults by the week of DATE, in ROOMS.` Those rooms can't all be kept within their limits through that week, whatever the others could take.

If one of these searches gives up, the center's last line says so, and the exit code is 3. What's printed is still enough, but it may start late or have adults or rooms to spare.

A center of 130 children in six rooms usually takes a few seconds. It can take many minutes if the center is short of staff for years, and has three rooms for the same ages or half a year of leeway or more. A lower `--effort` gives up sooner. At a center with several rooms for the same ages and nobody to spare, asking again can take a minute or more, and can give up too.

## The servers
Both send JSON, as in demo/, with each list in one reply. `ROOMS_TOKEN` and `ENROLLMENTS_TOKEN` are sent as bearer tokens if they're set.

**`GET $ROOMS_URL/centers`** gives `{"centers": [...]}`.

| A center's | Is |
|-|-|
| `id`, `name`, `location` | The location has a `latitude` and a `longitude`. |
| `leeway` | `early_weeks` and `late_weeks`: how long before or after an age limit a child may change rooms, up to 104. |
| `closed` | Optional. Dates on which nobody comes. |
| `rooms` | Each has an `id`, a `capacity`, `children_per_adult`, `ages` and `staffing`. Counts go up to 10,000. |
| a room's `ages` | `from_months` and `under_months`, up to 216. Rooms may share or overlap ages. |
| a room's `staffing` | Entries with a date `from` and five numbers of `adults`, Monday to Friday. Each holds until the next. |

**`GET $ENROLLMENTS_URL/centers/ID/children`** gives `{"children": [...]}`, with every child who's enrolled or promised a start there. It's called for every center of the chain, since a distant one's list may have a transfer that a nearby one's lacks. A child has an anonymous `id`, the date they're `born` or due, and all their `bookings`, including those at other centers. Each of those centers has to list the child under the same `id`, with the same bookings, until they've left it.

| A booking's | Is |
|-|-|
| `center`, `days`, `first_day` | Where, on which of `mon` to `fri`, and from when. `days` can only be empty if the booking is over. |
| `last_day` | Optional. Without it, the child stays until they outgrow the center. |
| `room` | The room that an enrolled child is in now. A promised start can leave it out, and otherwise has it from its first day. A later booking that names one changes the child's room on the Monday on or after its first day, whatever the leeway, but never takes them down. |
| `transfer_from` | Optional. The child's earlier bookings at that center end as this one begins. |

**To record a real return** after a transfer, give the booking at the old center a `transfer_from` that names the new one, or give the booking at the new center a `last_day` before the return. Otherwise, if the two share a weekday, the return looks like a booking that's left over from before the transfer, and both centers are unknown. If it is a leftover, remove it from both lists.

NOTES.md has the finer rules.

## What's proved, checked and tested
src/guarantees.stet states the rules for the prover, with its own account of ages, leeway, staffing and bookings.

**Proved**
- A center's forecast has every child on its list. It has every open day from the first Monday until they and the new child are all too old for the center. A child is counted on just the days that their bookings call for.
- An offer is for the family's date of birth and their weekdays, or as many weekdays if it's an alternative. It keeps within `--from` and `--until`, and has each weekday at least once. The new child is counted on each of those days that the center is open, from the start until `--until` or until they outgrow it.
- The same holds for a start with extra adults. It's on the weekdays asked for, and on an earlier date than the ordinary offer for them.
- If one center's list sends a child to another center, that center's offers count the child on those days, unless they've outgrown it.
- A center makes no offer while a list that was read disagrees with its own about a child, or either lacks a child whom the other books there and who hasn't left or outgrown it. That holds whatever else is in them.
- If a child's record names two centers, their offers never both count the child on the same day.
- From the day of a transfer, the bookings that began before it at the old center aren't counted.
- Neither center of a transfer makes an offer while a booking at the old one could take a day from the transfer's booking.
- Once a child outgrows a booking that has no last day, their booking at another center gets those days back.
- A center makes no offer while one of its children is booked at a center that the chain doesn't have, or has a later booking there in a room that it doesn't have.
- A center makes no offer while one of its children has a booking with no weekdays, at any center, that isn't over.
- If a child renews or returns and the new booking names no room, they're planned from the last room that an earlier booking named, if the center still has it.
- Following a child's listed moves puts them in the room that the plan has for them, in every week that they come.
- Every visit is on an open day in the 14 before the start, and not before the first Monday. The child is old enough for their starting room. Given the offer's moves, that room has the space and its own staff for one more. The visits are the latest N such days, in order, or all of them if there are fewer.
- Visits add one line to a center's answer if it has an offer on the weekdays asked for, and none otherwise. They change no other line, nor what the exit code is worked out from.

**Checked on every offer and every list of extra adults, before it's printed.** The program stops if the check fails. It's proved that none skips the check, that the check covers all of the forecast's children and weeks, and that it passes exactly the plans in which:
- Every booked child, and the new one, has a room in every week.
- No room has more children than its capacity, or than the adults on duty may look after, on any open day. Extra adults only count in the room and on the days that their line names.
- The extra adults add up to no more than `--extra-adults` on any open day. An ordinary offer counts on none.
- From the Monday on or after a later booking begins, the child is in the room that it names, one for older children, or one for the same ages that's been named since.
- No child is moved down. Any move that no booking names is up, and within the leeway, with the exceptions in NOTES.md for booked children.

**Where the proofs and the check stop**
- A booked child is sure of a place, but may be moved up out of a named room as soon as the leeway allows, even before they've spent a day in it. A child with no room named may be put in any that their age allows, even one below the room that they're really in.
- A return has its named room from the Monday on or after its first day while the child's present booking runs, and from the first day itself once that has ended. So until then, the rest of a midweek return's first week in that room can be offered.
- An outgrown booking with no weekdays is accepted, and holds no place.
- A transfer doesn't end a booking at the old center that begins after it. If that one shares no weekday with the transfer's booking, or begins once it's over, it's taken to be real.
- No day after the forecast ends is checked, even for a child whose `last_day` is later.
- They only know of the lists that were read. They miss a transfer that's only in a list that failed, any booking that's made afterward, and visits that were suggested to another family.
- They begin with the records and the options as they were read, and don't cover how anything is put into words.
- They say that an offer is sound, and not that one is made.

**Only tested**
- That a start is the earliest, that no sooner weekdays are missed, and that a center is only called full or overbooked when it is. On 1,500 small centers, whose children change rooms and transfer in, out and back, the answers match a model that tries every arrangement of the children. At 15 large ones, the start is no later than one that was kept free.
- That a start with extra adults is the earliest and is only denied when there's none, that a list has nobody to spare, that staffing it makes the start an ordinary offer, and the week and the rooms of a center that's still overbooked. These match the model on 300 small centers, and on 300 more, what's said with `--effort 0` is true. At three centers of 130 children, a script staffs the printed lists and asks again, and at two of them it also takes off a few adults, one at a time. slow/ask_again.py asks again at two harder centers.
- That the printed visits fit the printed starting room and moves, and that the whole command's output and exit code are otherwise the same. Visits match the model on 1,000 small centers, and a script works them out again at the 15 large ones.
- Where a list's lines begin and end, and their order.
- The printed text, including the starting room, the room that a move is from and the order of the moves. The model follows the moves at the small centers. A script replays the printed ones for a chain of about 3,000 children, with transfers, renewals that name a room, closed days and changes in staffing.
- That the reason for refusing a short stay is true, whether it's age or too few open weekdays. It matches the model on 1,000 stays.
- That a real return isn't taken for a leftover, which matches the model on 3,000 children.
- That records which fit together are accepted, that a faulty set of rooms is refused, and that an alternative's days are distinct and begin in an earlier week.
- Reading the options and the JSON, handing them, the chain's centers and every list that was read to each center's search, handing the ordinary answer to the search with extra adults, distances, and the calls to the servers and their failures.
