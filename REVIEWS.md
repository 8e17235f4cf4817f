# Reviews

## 2027-01-09, at ad91a76
One small bug, a wrong reason for a refusal. I found no offer that breaks the rules in NOTES.md, but some of those rules can cost a child their place. They're listed for the owner below.

**Tried,** all through the built program:
- About 26,000 random small centers, against a brute-force model written for this review, with overlapping and twin rooms, closed days and changes in staffing. Starts, alternatives, moves, visits, extra adults and exit codes all matched. Each child there had one booking, so transfers and renewals were only tried by hand.
- 160 centers of up to 204 children, 200 with staff cuts and `--extra-adults`, nine that were filled by promising offer after offer, and a chain of 1,500. These were watched for panics, time and false "overbooked", and not for the earliest start.
- Replies that fail, hang, redirect, are cut short or are malformed, lists that disagree, odd ids, far dates, tokens and time zones.

Unless a case says otherwise, it uses the ticket's Pine (`babies` from 3 to 18 months, `toddlers` from 18 to 36, two places in each, no leeway), with `--today 2027-01-11 --born 2026-07-01 --days mon,wed`. Bookings are Monday to Friday, from 2026-10-05.

### Bug
**1. A short stay at an empty center is refused as if the child were the wrong age.**
- Input: Pine is empty, and closed on Monday 2027-01-18. Ask with `--days mon,tue,wed,thu,fri --from 2027-01-18 --until 2027-01-22`.
- Right answer: one that's true. Pine is open to this six-month-old from Tuesday to Friday, and has places. NOTES.md rules out an offer that lacks a weekday, so there may be none, but then that's the reason. With `--days mon,wed`, the same dates get `no lasting start` and six alternatives.
- It printed `No place: it isn't open to a child of that age on the dates asked for.`, and exited 1. It does the same with no closed day and `--until 2027-01-20`. A family would give up on a center that could take them.

### For the owner to decide
Each of these was seen. The first six follow NOTES.md or README.md as they're written. The worst is first.

1. **A room that's promised in a later booking is given away.** Each room has one place, and the leeway is 8 weeks each way. Child k, born 2025-09-01, is booked in `babies` until 2027-01-10, and in `toddlers` from 2027-01-11. `--today 2027-01-08 --born 2025-03-01 --until 2027-02-26` offers `toddlers` from 2027-01-11, and exits 0. Only `--moves` shows that k is held back until March. Promise that place and ask on Monday, and Pine is `already overbooked by the week of 2027-01-11`. If k is changing between two rooms for the same ages, k's new room is offered and `--moves` doesn't mention k at all. SPEC.md says that a promised child is never displaced. Should a named room bind the plan?
2. **A transfer doesn't end a promised start that's later than it.** Pine and Oak have one place in each room. Child k, born 2026-06-01, is promised Pine from 2027-03-01, and then takes Oak from 2027-02-01 with `transfer_from` Pine. With `--until 2027-06-30`, k is taken to go back to Pine, and their place at Oak is offered from 2027-03-01, with exit code 0. Should such a record make both centers unknown?
3. **An enrolled child with no `room` may be put in a younger room than they're in.** With case 1's rooms, k is born 2025-07-01 and is in `toddlers`, but the booking doesn't say so. `--born 2025-03-01 --until 2027-02-19` offers k's place from 2027-01-11. With the room named, there's no start. A misspelled `room` key is ignored, so it does the same.
4. **A birthday can close a whole center.** Child a, born 2024-01-11, is in `toddlers` with no last day. Two more, born 2026-01-01, are in `babies` on Tuesdays. `--today 2027-01-10` offers 2027-01-11. A day later, a is taken to stay for good, and Pine is `already overbooked by the week of 2027-07-05`, with exit code 1. Nothing names the child.
5. **Nothing is checked after the forecast ends.** There's one place in `babies`, and one in each of two toddlers' rooms. Room b is only staffed from 2027-03-01 to 2028-09-30. Child k, born 2025-09-01, is in `babies` and booked until 2028-12-22. `--born 2025-03-01` gives the new child room a and sends k to b, where k has no adult for their last 12 weeks.
6. **Visits.** The open question in NOTES.md stands: the ticket's case 7 gets one visit of the ten asked for. Also, a visit holds no place. With one child in `babies`, `--from 2027-01-25 --visits 2` lists January 21 and 22. Once that start is promised, a second family is still offered `babies` from January 21, which makes three children to one adult.
7. **A packed center with one room for each age can be slow, and give up.** README.md only warns of that for several rooms of the same ages, or with extra adults. With about 100 children in four rooms and 26 weeks of leeway, 6 of 74 ordinary questions took 22 to 90 seconds, and two of those gave up and said so. With 4 or 13 weeks, none of 500 took a second.
8. **A reply over 16 MiB is refused, and README.md gives no limit.** A chain of 1,500 centers with a year of weekly staffing for four rooms each gets no answer at all, with exit code 3. One distant center with a number out of range does the same.

## 2027-01-09, at dfba6c4
A second review, of what the first left out. One bug, which can give away a booked child's place. The first review's bug is still there.

**Tried,** all through the built program:
- 8,000 random chains of two or three small centers, against a new brute-force model. Each child had up to four bookings, with transfers, renewals, returns and overlaps, and the lists agreed. Starts, alternatives, starts with extra adults, overbooked weeks and exit codes all matched. Moves, visits and the lists of adults weren't compared.
- 400 packed centers with 54 or fewer places and up to 13 weeks of leeway, too large for that model. Shuffling the rooms and children changed no start. More leeway or fewer children never delayed one. With no staff and 10,000 extra adults, the search found the same start, and promising an offer never left a center overbooked.
- For time: a center of 14 rooms, one of 3,400 children, one that runs to age 13 with a weekly rota, and a booking for each week. None took two seconds.
- Lists that disagree while one of them is also faulty. Replies with gzip, a byte order mark, nulls, repeated keys or two documents. A server that limits its rate, and distant lists that hang. Locations across the date line, and odd option values.

The cases use the first review's Pine, with one place in each room. Oak is the same, but 111 km away. They ask with `--today 2027-01-11 --born 2026-07-01 --days mon,wed --until 2027-06-30`. Bookings are Monday to Friday and from 2026-10-05, and children are born 2026-06-01, unless a case says otherwise.

### Bug
**1. An unrelated record in another center's list hides a disagreement about a transfer, and the child's place is offered.**
- Input: Pine lists k in `babies`, and at Oak from 2027-02-01 with `transfer_from` Pine. Oak lists k with one booking, at Oak from 2027-05-03. Oak also lists a child w, with `"bookings": []`. It's the same if w is only booked at a third center.
- Right answer: `Unknown: its list and Oak's disagree about child k`, and exit code 3, which is what it gives without w. NOTES.md says that both centers are unknown if the other has different bookings or another date of birth for that id. Its exception for a list like Oak's only covers "what it lacks", and Oak doesn't lack k.
- It printed `Mon Wed  from Mon 2027-02-01 to 2027-06-30, starting in babies`, and exited 0 with nothing on standard error. That's k's place, and Oak holds none for k until May. It does the same if Oak's k has another date of birth. If Oak is nearby, Oak is unknown because of w, but Pine's offer is still made.

### For the owner to decide
Each of these was seen, and none is ruled out by NOTES.md or README.md. The worst is first.

1. **The exception itself gives away a place, with no warning.** Take the bug's input, but have Oak list only w, as it would if k's transfer had been called off. Pine offers k's place from 2027-02-01, with exit code 0. Without w, Pine is unknown. A distant list that can't be read is named and gives exit code 3. Should one that's read but not trusted do the same?
2. **A booking with `"days": []` holds no place.** If k is in `babies` with no days filled in, their place is offered from 2027-01-11. If k transfers to a nearby Oak on such a booking, both centers offer the place. Both exit 0. Should that record make a center unknown?
3. **A returning child is tied to their old room, even if its twin is empty.** Pine has toddlers' rooms a and b. Children j and k are born 2025-01-01. k left a on 2026-10-30 and is promised a return from 2027-03-01, with no room named. j has been in a since 2026-11-02. Pine is `already overbooked by the week of 2027-03-01`, and makes no offer for its empty `babies`. Without k's ended booking, it offers 2027-01-11.
4. **An old record of a child who has left closes both centers.** k left Pine on 2026-10-30 for a nearby Oak, and Pine still lists them. Oak has since changed k's weekday, and Pine's copy wasn't updated. Both centers are unknown, though k needs nothing of Pine by either record. README.md only asks for the same bookings "until they've left it".
5. **Distant lists can hold up the answer for minutes.** Every eight that hang add 30 seconds before any offer is printed. With 40 of them, Pine's offer took 151 seconds. And a healthy server that allows 10 calls a second, and sends 429 with no `Retry-After`, left 32 of 60 lists unread. Both said so, with exit code 3.
