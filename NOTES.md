# Notes

## Open questions
- **What do the two servers send?** SPEC.md names no API, so this program defines one, which README.md gives.
- **May a center that's already overbooked make an offer?** SPEC.md says that no room is over its limit on any day. So such a center offers nothing, even if the trouble is in another room, or is over before the family would start.
- **How long is the forecast?** SPEC.md doesn't say. With a fixed length, any start in its last week would look lasting, so it runs until the youngest child, old or new, has outgrown the center.

## Rules that must always hold
1. An offer never costs an enrolled or promised child a day, at any point in the forecast.
2. No room has more children than its capacity, or than its adults may look after, on any day.
3. A child who transfers between centers takes exactly one place on each day that they attend.
4. A child is only moved up, and only within the leeway that the center permits.
5. An offered place lasts: the new child has it on each of their days until they leave.
6. A start that's called the earliest is the earliest. A family isn't kept waiting when some permitted set of moves would let them in.
