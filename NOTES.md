# Notes

## Rules that must always hold
1. An offer never costs an enrolled or promised child a day, at any point in the forecast.
2. No room has more children than its capacity, or than its adults may look after, on any day. A child who's there for a visit counts.
3. A child who transfers between centers takes exactly one place on each day that they attend.
4. A child is never moved down. Unless a booking names the room, they're only moved up, and only within the leeway that the center permits.
5. A room that a later booking names counts, from its Monday, for every offer, visit and list of extra adults.
6. An offered place lasts: the new child has it on each of their days until they leave.
7. A start that's called the earliest is the earliest. A family isn't kept waiting when some permitted set of moves would let them in.
8. A start is never denied without knowing that there's none, and the reason for refusing a family is true.
9. If the listed extra adults are staffed and the family asks again, that start is an ordinary offer.
10. No center is asked for more than `--extra-adults` on any day, or for an adult that it could do without. Only a search that says it gave up may leave some to spare.
11. Every visit is before the start, on a day that the center is open. Asking for visits never changes an offer, its moves or the exit code.
12. Adding an unrelated child to a list never hides a disagreement.

## Other rules

### Days and ages
- Today is the local date. Centers are open Monday to Friday, and distances are in a straight line.
- Age is in whole months, so a child born on January 31 is a month old on March 1.
- Children change rooms on Mondays, and their age on Monday counts for the whole week. A new child may start on any of their weekdays.
- A room has no adults before its first staffing entry, and its last entry holds for good.

### Bookings
- A booking has *ended* once it's past its last day, or a transfer has replaced it. It's *outgrown* once the child is too old for its center, if it has no last day and began before then. Either way it's *over*.
- A child with no last day who's already too old for the center, today or at their start, keeps their place for the whole forecast.
- If two of a child's bookings cover a day, the one that began later is used. Without `transfer_from`, the earlier one keeps its other days, and has them all back once the later one is over.
- Two records with one id, of which neither names the other's center, are taken for two children.

### Which room a child is in
- A child's *present room* is named by the latest of their running bookings at the center that names one. If none is running, it's named by the first to begin, which is a promised start. Failing that, a child who's still to come has the last room that an ended booking names, if the center still has it. If there's none, the plan chooses, and `--moves` says "starts in" for them.
- A *later room* is one that a booking names before it has begun. The child changes to it on its Monday, even if the booking is over by then or the room is for the same ages as their own, unless they're in a room for older children. From then it's like a present room, and `--moves` lists the change like any move. Changes on one Monday are made in the order of their first days. Of two bookings from one day that name rooms for the same ages, the first in the list counts.
- Any other move is to a room for older children, and never between two rooms for the same ages. The leeway applies to those moves and to the room that a child starts in, but not to the ages at which a new child can join the center or has to leave it.
- A booked child is never too young for the youngest room, their present room or their later room, and never too old for the oldest. One who's overdue to move up moves on the first Monday.

### Offers and refusals
- An offer includes each of its weekdays at least once. `--moves` shows one plan that works, which may use more leeway than it has to.
- An alternative begins in an earlier week than the weekdays asked for. Alternatives are listed by week, and then by how few days change.
- The dates asked for run from `--from` or the Monday on or after today, whichever is later, through `--until`. If the center is open on fewer different weekdays in them than the number asked for, it says `No place: the dates asked for have too few open weekdays from DATE on.`, with the first of those dates, whatever the child's age. Otherwise, if the child is of an age for too few of them, it gives the line about age.
- A center that's overbooked on any day of the forecast makes no ordinary offer, even if the trouble is in another room, or has passed before the family would start.
- If the search gives up on the booked children or on the weekdays asked for, at the default `--effort` or above, it tries once more by a stronger method.

### When a center is unknown
A center is unknown if its list can't be read, or for the first of these defects that it has. Its children are taken in the list's order.
1. It has no rooms, a room or a room's staffing date is listed twice, or its rooms leave a gap in ages or have ages strictly inside another's.
2. One of its children:
   - is due over a year from now;
   - has a booking that ends before it begins, or starts at two centers on the same date for the same weekday;
   - is listed twice;
   - has a present or a later room that the center doesn't have;
   - has no booking there;
   - has a booking that hasn't ended at a center that the chain doesn't have;
   - has a booking, at any center, that has no weekdays and isn't over;
   - or transfers to or from it, and has a leftover booking. That's one at the old center that shares a weekday with the transfer's booking, and begins after it but before it's over, unless either is over today. The earliest is named. A `transfer_from` that names the booking's own center doesn't count.
3. Another center's list, taken nearby ones first:
   - disagrees with its own, which makes both unknown. They disagree if one has a child with a booking at the other's center or a transfer from it, and the other has different bookings or another date of birth for that id, or lacks the child while a booking there isn't over. Rooms and order don't count, and if a list has the child twice, both records have to agree;
   - or has a child whom this center still lists on an outgrown booking, and who has an earlier booking at that other center for one of the same weekdays. That other center holds the day.

Every list that was read counts in full, for what it has and for what it lacks, whatever else is wrong with it. A list that can't be read, which includes one that's malformed anywhere, stops no other center's offers. The distant centers' lists are read after the nearby ones, and only if one of those could be read. One that fails is named on standard error.

### With `--extra-adults N`
- Each extra adult spends the day in one room, even an unstaffed one, at its `children_per_adult`.
- The option only adds lines, at the end of a center's answer. A center gets none if its answer is `Unknown:`, or it isn't open to that age or on enough weekdays.
- The start uses the adults and the leeway together. It's printed if it's on an earlier date than the ordinary offer, even in the same week, or if there's no ordinary offer.
- If the ordinary search only gave up on some dates, extra adults are still tried. A start that they find may turn out to need nobody. Its list is then empty, and the exit code is 3.
- A center that's still overbooked is told the first week that no plan gets through. No room is named that this stays true without, supposing that the unnamed rooms had no limits and needed no adults, but kept their ages.
- With one adult fewer on any one day of a list, no permitted moves make it work. The same input gives the same list.
- A room's line begins at the first day not yet covered that needs someone. It carries on over open days while each weekday's number, zero included, stays the same, and ends at the last of them that needs someone. Lines are sorted by first date, and then by the server's order of rooms.

### With `--visits N`
- The line comes straight under the offer, before any moves, and lists the days earliest first.
- A visit is a whole day. It may be before `--from`, but never before the Monday on or after today.
- The child has to have reached the center's youngest age on the day itself, with no leeway. For any room but the youngest, their age on that week's Monday counts too, with the leeway.
- Extra adults don't cover visits, and nobody is moved to make room for one, even if the leeway would allow it.
