# Notes

## Rules that must always hold
1. An offer never costs an enrolled or promised child a day, at any point in the forecast.
2. No room has more children than its capacity, or than its adults may look after, on any day. A child who's there for a visit counts.
3. A child who transfers between centers takes exactly one place on each day that they attend.
4. A child is never moved down. Unless a booking names the room, they're only moved up, and only within the leeway that the center permits.
5. An offered place lasts: the new child has it on each of their days until they leave.
6. A start that's called the earliest is the earliest. A family isn't kept waiting when some permitted set of moves would let them in.
7. If the listed extra adults are staffed and the family asks again, that start is an ordinary offer.
8. No center is asked for more than `--extra-adults` on any day, or for an adult that it could do without. Only a search that says it gave up may leave some to spare.
9. A start is never denied without knowing that there's none.
10. Asking for visits never changes an offer, its moves or the exit code.
11. Every visit is before the start, on a day that the center is open.
12. A room that a later booking names counts, from its Monday, for every offer, visit and list of extra adults.
13. Adding an unrelated child to a list never hides a disagreement.
14. A reason for refusing a family is true.

## Other rules
- The forecast begins on the Monday on or after today, by the local date, so nobody is offered what's left of this week. Centers are open Monday to Friday.
- The forecast runs until the youngest child, old or new, has outgrown the center. A child whose `last_day` is later than that isn't followed to the end.
- A center that's overbooked on any day of the forecast makes no ordinary offer, even if the trouble is in another room, or is over before the family would start.
- Children change rooms on Mondays, and their age on Monday counts for the whole week. A new child may start on any of their weekdays.
- Age is in whole months, so a child born on January 31 is a month old on March 1.
- A move that no booking names is always to a room for older children, and never between two rooms for the same ages.
- The leeway also applies to the room that a child starts in. It doesn't apply to the ages at which a new child can join the center or has to leave it.
- A booked child is never too young for the youngest room or the one they're already in, and never too old for the oldest. One who's overdue to move up moves on the first Monday.
- A child with no last day who's already too old for the center, today or at their start, keeps their place for the whole forecast.
- A booking has *ended* once it's past its last day, or a transfer has replaced it. It's *over* once it has ended or been outgrown.
- If two of a child's bookings cover a day, the one that began later is used. Without `transfer_from`, the earlier one keeps its other days, and has them all back once the later one ends or the child outgrows its center.
- A child's room today is named by the latest of their running bookings at the center that names one. If none is running, it's named by the first to begin. Failing that, a child who's still to come is in the last room that an ended booking names, if the center still has it.
- A booking that hasn't begun, and names a room, changes the child's room on the Monday on or after its first day, even if it's over by then. From then they're planned as if they were in that room today, so they may move up from it by the usual rules, even on that Monday. The change may come before the leeway allows, or be between rooms for the same ages. A child who's in a room for older children by then stays there. `--moves` lists it like any move.
- Changes that fall on one Monday are made in the order of their first days. Of two bookings from one day that name rooms for the same ages, the first in the list counts.
- If no booking names a room, the plan puts the child in any room that their age allows, and `--moves` says "starts in" for them.
- A room has no adults before its first staffing entry, and its last entry holds for good.
- An offer includes each of its weekdays at least once.
- The dates asked for run from `--from` or the Monday on or after today, whichever is later, through `--until`. If the center is open on fewer different weekdays in them than the number asked for, it says `No place: the dates asked for have too few open weekdays from DATE on.`, with the first of those dates, whatever the child's age. Otherwise, if the child is of an age for too few of them, it gives the line about age.
- An alternative has as many days as were asked for, and begins in an earlier week than they do. Alternatives are listed by week, and then by how few days change.
- `--moves` shows one plan that works, which may use more leeway than it has to.
- If the search gives up on the booked children or on the weekdays asked for, at the default `--effort` or above, it tries once more by a stronger method. That can give up too, and then says so.
- The distant centers' lists are read after the nearby ones, and only if one of those could be read. One that fails is named on standard error, and the exit code is 3. A list that can't be read stops no other center's offers.
- Centers are listed nearest first, by distance in a straight line.
- A center is reported as unknown if its rooms leave a gap in ages or have ages strictly inside another's, or if a room, a child or a room's staffing date is listed twice.
- It's also unknown if one of its children has no booking there, is in a room that it doesn't have or has a later booking in one, has a booking that hasn't ended at a center that the chain doesn't have, is due over a year from now, has a booking that ends before it begins, or starts at two centers on the same date for the same weekday.
- It's also unknown if it still lists a child who has outgrown it with no last day, while another center lists them with an earlier booking for one of the same weekdays. That other center holds the day.
- Both centers of a transfer are unknown if a booking at the old one shares a weekday with the transfer's booking, and begins after it but before it's over, unless either is over today. The earliest such booking is named. A third center that lists the child still answers, and a `transfer_from` that names the booking's own center doesn't count.
- A center is unknown if a child on its list has a booking, at any center, that has no weekdays and isn't over.
- Two records with one id, of which neither names the other's center, are taken for two children.
- If two lists disagree about a child, both centers are unknown. They disagree if one has a child with a booking at the other's center or a transfer from it, and the other has different bookings or another date of birth for that id, or lacks the child though they haven't left or outgrown it. Rooms and order don't count. Every list that was read counts in full, for what it has and for what it lacks, whatever else is wrong with it. If it has a child twice, both records have to agree. A reply that's malformed anywhere isn't a list that was read.

### With `--extra-adults N`
- N is from 1 to 10,000. Each center has up to N more adults on each open day, shared among its rooms. Each spends the day in one room, even an unstaffed one, at its `children_per_adult`. Capacity and every other rule still hold.
- The option only adds lines, at the end of a center's answer. It adds none to a center whose answer is `Unknown:`, or that isn't open to that age or on enough weekdays.
- If the ordinary search only gave up on some dates, extra adults are still tried. A start that they find may turn out to need nobody. Its list is then empty, and the exit code is 3.
- The start is the earliest lasting one on the weekdays asked for, using the adults and the leeway together. It's printed if it's on an earlier date than the ordinary offer, even in the same week, or if there's no ordinary offer. It isn't an offer for the exit code.
- An overbooked center first gets a list for its booked children alone, and then a start, whose list covers them too.
- If the adults can't keep the booked children, the center gets only the first week that no plan gets through, and rooms that can't all be kept within their limits through that week, even if the others had no limits and needed no adults. No room is named that this stays true without. The other rooms' ages still hold.
- A list covers the whole forecast. With one adult fewer on any one day, no permitted moves make it work, but another list may have a smaller total. The same input gives the same list.
- A room's line begins at the first day not yet covered that needs someone. It carries on over open days while each weekday's number, zero included, stays the same, and ends at the last of them that needs someone. Lines are sorted by first date, and then by the server's order of rooms.
- If one of these searches gives up, the center's last line says so, and the exit code is 3. What's printed is still enough, but it may start late or have adults or rooms to spare.

### With `--visits N`
- N is from 1 to 10. The ordinary offer on the weekdays asked for gets one more line, straight under it and before any moves. Alternatives and starts with extra adults get none.
- A visit is a whole day in the room that the child starts in. It's on any open weekday in the 14 days before the start, even before `--from`, but never before the Monday on or after today.
- The child has to be old enough to start in that room on that day. So they've reached the center's youngest age on the day itself, with no leeway. For any room but the youngest, their age on that week's Monday counts too, with the leeway.
- The room has to have a place to spare that day, with its own staff and with the other children where the offer's moves put them. Extra adults don't cover visits, and nobody is moved to make room for one, even if the leeway would allow it.
- The latest N such days are listed, earliest first, or all of them if there are fewer. With none, the line is `No days for visits.`, and the offer stands.
