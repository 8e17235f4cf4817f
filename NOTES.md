# Notes

## Open questions
- **What do the two servers send?** SPEC.md names no API, so this program defines one, which README.md gives.
- **May a center that's already overbooked make an offer?** SPEC.md says that no room is over its limit on any day. So such a center offers nothing, even if the trouble is in another room, or is over before the family would start.
- **How long is the forecast?** SPEC.md doesn't say. With a fixed length, any start in its last week would look lasting, so it runs until the youngest child, old or new, has outgrown the center. A child whose `last_day` is later than that isn't followed to the end, so an offer can put them in a room that loses its staff afterward.
- **What if two centers' lists disagree about a child?** Each list is read in its own call, and nothing says which is the newer. So both centers are reported as unknown, and asking again settles it if a booking had just changed.
- **Should a list that can't be read stop the other centers' offers?** It doesn't: they're printed with exit code 3, though that list might have had a transfer that theirs lack. Otherwise one failed call would hide the whole chain.
- **Should an enrolled child have to have a `room`?** If no booking names one, the plan puts the child in any room that their age allows, which may be below the one they're really in. `--moves` says "starts in" for them. The alternative is to report the center as unknown.
- **May a child start in what's left of this week?** No: the forecast begins on a Monday, so a family that asks on Tuesday isn't offered Wednesday. If they need care only this week, they're told that there's no place.
- **Is a child's id the same across the chain?** It has to be for a child with bookings at two centers. Two records with one id, of which neither names the other's center, are taken for two children.

## Rules that must always hold
1. An offer never costs an enrolled or promised child a day, at any point in the forecast.
2. No room has more children than its capacity, or than its adults may look after, on any day.
3. A child who transfers between centers takes exactly one place on each day that they attend.
4. A child is only moved up, and only within the leeway that the center permits.
5. An offered place lasts: the new child has it on each of their days until they leave.
6. A start that's called the earliest is the earliest. A family isn't kept waiting when some permitted set of moves would let them in.

## Other rules
- The forecast begins on the Monday on or after today, by the local date. Centers are open Monday to Friday.
- Children change rooms on Mondays, and their age on Monday counts for the whole week. A new child may start on any of their weekdays.
- Age is in whole months, so a child born on January 31 is a month old on March 1.
- A move is always to a room for older children, and never between two rooms for the same ages.
- The leeway also applies to the room that a child starts in. It doesn't apply to the ages at which a new child can join the center or has to leave it.
- A booked child is never too young for the youngest room or the one they're already in, and never too old for the oldest. One who's overdue to move up moves on the first Monday.
- A child with no last day who's already too old for the center, today or at their start, keeps their place for the whole forecast.
- If two of a child's bookings cover a day, the one that began later is used. Without `transfer_from`, the earlier one keeps its other days, and has them all back once the later one ends or the child outgrows its center.
- A child's room today is named by the latest of their running bookings at the center that names one. If none is running, it's named by the first to begin. Failing that, a child who's still to come is in the last room that an ended booking names, if the center still has it. A room that's named for a later booking isn't kept to, and `--moves` says where the child goes.
- A room has no adults before its first staffing entry, and its last entry holds for good.
- An offer includes each of its weekdays at least once.
- An alternative has as many days as were asked for, and begins in an earlier week than they do. Alternatives are listed by week, and then by how few days change.
- `--moves` shows one plan that works, which may use more leeway than it has to.
- The distant centers' lists are read after the nearby ones, and only if one of those could be read. One that fails is named on standard error, and the exit code is 3.
- Centers are listed nearest first, by distance in a straight line.
- A center is reported as unknown if its rooms leave a gap in ages or have ages strictly inside another's, or if a room, a child or a room's staffing date is listed twice.
- It's also unknown if one of its children has no booking there, is in a room that it doesn't have, has a booking that isn't over at a center that the chain doesn't have, is due over a year from now, has a booking that ends before it begins, or starts at two centers on the same date for the same weekday.
- It's also unknown if it still lists a child who has outgrown it with no last day, while another center lists them with an earlier booking for one of the same weekdays. That other center holds the day.
- Two lists disagree if one has a child with a booking at the other's center or a transfer from it, and the other has different bookings or another date of birth for that id, or lacks the child though they haven't left or outgrown it. Rooms and order don't count. A list with a child who has no booking there doesn't put another center in doubt by what it lacks.
