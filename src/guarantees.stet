// What every offer guarantees, stated for the prover and apart from the code that checks a plan.
import time { Date, date_of_epoch_day, epoch_day }
import ./adults { Assignment }
import ./calendar { Week, Weekday }
import ./centers { Center, Chain, Room }
import ./children { Booking, Child }
import ./forecast { Forecast, Plan }
import ./offers { Offer, Stay }
import ./openings { Request }

// ## Ages, leeway and staffing

// Whether the child is at least that many months old on that day.
pub spec fn has_turned(born: Date, months: Int, date: Date) -> Bool {
  due = born.year * 12 + born.month + months
  month = date.year * 12 + date.month
  due < month or (due == month and born.day <= date.day)
}

pub spec fn is_too_old_for(center: Center, born: Date, date: Date) -> Bool {
  every room in center.rooms { has_turned(born, room.ages.under_months, date) }
}

pub spec fn is_for_older(room: Room, than: Room) -> Bool {
  room.ages.from_months > than.ages.from_months
    or (room.ages.from_months == than.ages.from_months
      and room.ages.under_months > than.ages.under_months)
}

// Whether the center permits the child to be in that room in the week of `monday`.
pub spec fn is_within_leeway(forecast: Forecast, room: Room, child: Child, monday: Date) -> Bool {
  Center { leeway, rooms, .. } = forecast.center
  ahead = date_of_epoch_day(epoch_day(monday) + 7 * leeway.early_weeks)
  behind = date_of_epoch_day(epoch_day(monday) - 7 * leeway.late_weeks)
  is_early = not has_turned(child.born, room.ages.from_months, ahead)
  is_late = has_turned(child.born, room.ages.under_months, behind)
  is_booked_into = child.present_room(forecast.center, forecast.today) == room.id
    or (forecast.later_room(child, monday) is some(at) and rooms[at].id == room.id)
  (if is_early and not is_booked_into {
    every other in rooms { not is_for_older(room, other) }
  })
    and if is_late {
      every other in rooms { not is_for_older(other, room) }
    }
}

// Whether that entry is the room's latest to have begun. Of two from one day, the first counts.
pub spec fn is_in_force(room: Room, at: Int, date: Date) -> Bool {
  entry = room.staffing[at]
  entry.from <= date and every other_at, other in room.staffing {
    if other.from <= date {
      other.from < entry.from or (other.from == entry.from and at <= other_at)
    }
  }
}

// Whether the room has the space and the adults for that many children on that day.
pub spec fn may_have(room: Room, extra_adults: Int, children: Int, date: Date) -> Bool {
  day = time.weekday_of(date)
  children <= room.capacity
    and (children <= extra_adults * room.children_per_adult or any at, entry in room.staffing {
      is_in_force(room, at, date)
        and day <= 5
        and children <= (entry.adults[day - 1] + extra_adults) * room.children_per_adult
    })
}

// Returns how many adults one line of a list asks for on that day.
pub spec fn adults_sent(assignment: Assignment, date: Date) -> Int {
  day = time.weekday_of(date)
  if assignment.first_day <= date <= assignment.last_day and day <= 5 {
    assignment.adults[day - 1]
  } else {
    0
  }
}

// ## Bookings

pub spec fn is_one_of(days: [Weekday], date: Date) -> Bool {
  any weekday in days { Int(weekday) + 1 == time.weekday_of(date) }
}

// A booking has ended after its last day, and from the day that a later one transfers from its
// center. It's over once it has ended or been outgrown.
pub spec fn has_ended(child: Child, booking: Booking, date: Date) -> Bool {
  (booking.last_day is some(last_day) and date > last_day) or any later in child.bookings {
    later.transfer_from == booking.center and booking.first_day < later.first_day <= date
  }
}

pub spec fn covers(child: Child, booking: Booking, date: Date) -> Bool {
  date >= booking.first_day
    and is_one_of(booking.days, date)
    and not has_ended(child, booking, date)
}

// Whether the child has grown too old for that center since beginning a booking with no last day.
pub spec fn has_outgrown(child: Child, booking: Booking, center: Center, date: Date) -> Bool {
  booking.last_day is none
    and is_too_old_for(center, child.born, date)
    and not is_too_old_for(center, child.born, booking.first_day)
}

pub spec fn is_live(chain: Chain, child: Child, booking: Booking, date: Date) -> Bool {
  covers(child, booking, date)
    and if chain.centers.get(booking.center) is some(center) {
      not has_outgrown(child, booking, center, date)
    }
}

// Of the bookings that are live on a day, the child uses the latest to begin, or the first of
// several.
pub spec fn is_in_use(chain: Chain, child: Child, at: Int, date: Date) -> Bool {
  used = child.bookings[at]
  is_live(chain, child, used, date) and every other_at, other in child.bookings {
    if is_live(chain, child, other, date) {
      other.first_day < used.first_day or (other.first_day == used.first_day and at <= other_at)
    }
  }
}

// Whether this booking has the child at the center on that day, though they've already outgrown it.
pub spec fn is_kept_on(forecast: Forecast, child: Child, booking: Booking, date: Date) -> Bool {
  booking.center == forecast.center.id
    and covers(child, booking, date)
    and has_outgrown(child, booking, forecast.center, forecast.today)
}

// Whether the child has a right to a place at this center on that day.
pub spec fn is_owed_a_place(forecast: Forecast, child: Child, date: Date) -> Bool {
  is_used_here = any at, booking in child.bookings {
    booking.center == forecast.center.id and is_in_use(forecast.chain, child, at, date)
  }

  is_used_here or any kept in child.bookings {
    is_kept_on(forecast, child, kept, date) and every other in child.bookings {
      if is_live(forecast.chain, child, other, date) { other.first_day <= kept.first_day }
    }
  }
}

// Whether the booking names a room at that center, and is running today or is the first that will.
pub spec fn names_room_now(child: Child, booking: Booking, center: Str, today: Date) -> Bool {
  booking.center == center
    and booking.room is not none
    and not has_ended(child, booking, today)
    and (booking.first_day <= today or every other in child.bookings {
      if other.center == center and not has_ended(child, other, today) {
        booking.first_day <= other.first_day
      }
    })
}

// Whether the booking has ended and names a room that the center still has, and the child has
// another there that hasn't ended.
pub spec fn names_former_room(child: Child, booking: Booking, center: Center, today: Date) -> Bool {
  booking.center == center.id
    and has_ended(child, booking, today)
    and (any room in center.rooms { booking.room == room.id })
    and any other in child.bookings {
      other.center == center.id and not has_ended(child, other, today)
    }
}

// Whether the center has the child's present room, and every room that a later booking there names.
pub spec fn names_only_real_rooms(center: Center, child: Child, today: Date) -> Bool {
  (if child.present_room(center, today) is some(id) { center.find_room(id) is not none })
    and every booking in child.bookings {
      if booking.center == center.id and booking.first_day > today and booking.room is some(id) {
        center.find_room(id) is not none
      }
    }
}

// Whether the booking is at this center and hasn't begun today, but has by that Monday.
pub spec fn begins_by(forecast: Forecast, booking: Booking, monday: Date) -> Bool {
  booking.center == forecast.center.id and forecast.today < booking.first_day <= monday
}

// Whether a child who's in that room has had what each of their later bookings names. It's the
// named room, or one for older children, or one for the same ages that's been named since.
pub spec fn heeds_bookings(forecast: Forecast, child: Child, room: Room, monday: Date) -> Bool {
  every booking in child.bookings {
    if begins_by(forecast, booking, monday) and booking.room is some(id) {
      if forecast.center.find_room(id) is some(at) {
        named = forecast.center.rooms[at]
        is_for_older(room, named)
          or (room.ages == named.ages and any last in child.bookings {
            last.room == room.id
              and begins_by(forecast, last, monday)
              and booking.first_day <= last.first_day
          })
      }
    }
  }
}

// ## One child in several lists

// From today on, no two centers have an equal claim on the child.
pub spec fn has_no_tie(child: Child, today: Date) -> Bool {
  every date: Date {
    every one in child.bookings {
      every other in child.bookings {
        if today <= date and covers(child, one, date) and covers(child, other, date) {
          one.center == other.center or one.first_day != other.first_day
        }
      }
    }
  }
}

// If the child transfers to or from this center, the old center has no claim on any day that the
// transfer's booking holds, from today on.
pub spec fn keeps_transfers(chain: Chain, child: Child, center: Str, today: Date) -> Bool {
  every date: Date {
    every transfer in child.bookings {
      every other in child.bookings {
        is_left = transfer.transfer_from == other.center and transfer.center != other.center
        if today <= date and is_left and (center == transfer.center or center == other.center) {
          not (is_live(chain, child, transfer, date) and is_live(chain, child, other, date))
        }
      }
    }
  }
}

// From today on, every booking holds a place on some weekday until it's over.
pub spec fn has_no_idle_booking(chain: Chain, child: Child, today: Date) -> Bool {
  every booking in child.bookings {
    every date: Date {
      is_running = not has_ended(child, booking, date)
        and if chain.centers.get(booking.center) is some(center) {
          not has_outgrown(child, booking, center, date)
        }

      if today <= date and is_running {
        any weekday: Weekday { booking.days.has(weekday) }
      }
    }
  }
}

pub spec fn stays_in_chain(chain: Chain, child: Child, today: Date) -> Bool {
  every date: Date {
    every booking in child.bookings {
      if today <= date and covers(child, booking, date) { chain.centers.has(booking.center) }
    }
  }
}

pub spec fn has_each_child_once(children: [Child]) -> Bool {
  every later in 0..children.size {
    every at in 0..later { children[at].id != children[later].id }
  }
}

// Whether the forecast holds a place for the child on just the days that another center's record
// of them calls for. It may lack a child who's already too old for it.
pub spec fn honors(forecast: Forecast, record: Child, date: Date) -> Bool {
  is_owed = is_owed_a_place(forecast, record, date)
  is_booked_here = any booking in record.bookings { booking.center == forecast.center.id }
  is_listed = any own in forecast.children { own.id == record.id }
  (if is_owed {
    is_listed or is_too_old_for(forecast.center, record.born, forecast.today)
  })
    and every own in forecast.children {
      if is_booked_here and own.id == record.id { is_owed_a_place(forecast, own, date) == is_owed }
    }
}

// Whether the forecast keeps the child on past its age, on a day that's gone back to an earlier
// booking at that other center.
pub spec fn keeps_from(forecast: Forecast, child: Child, center: Str, date: Date) -> Bool {
  any kept in child.bookings {
    is_kept_on(forecast, child, kept, date) and any earlier in child.bookings {
      earlier.center == center
        and earlier.first_day < kept.first_day
        and covers(child, earlier, date)
    }
  }
}

// ## The forecast's days

// Returns the day number of the Monday that begins that week of a forecast.
pub spec fn monday_of_week(today: Date, week: Int) -> Int {
  epoch_day(today) + (8 - time.weekday_of(today)) % 7 + 7 * week
}

pub spec fn is_in_order(dates: [Date]) -> Bool {
  every later in 0..dates.size {
    every at in 0..later { epoch_day(dates[at]) < epoch_day(dates[later]) }
  }
}

// Whether the week begins on that day number, and has just its open weekdays, in order.
pub spec fn is_week_from(week: Week, monday: Int, closed: [Date]) -> Bool {
  days = week.open_days
  epoch_day(week.monday) == monday
    and (every date: Date {
      days.has(date) == (monday <= epoch_day(date) < monday + 5 and not closed.has(date))
    })
    and is_in_order(days)
}

pub spec fn skips_no_day(weeks: [Week], today: Date, closed: [Date]) -> Bool {
  every at, week in weeks { is_week_from(week, monday_of_week(today, at), closed) }
}

// Whether a child with that date of birth is too old for the center once the forecast has ended.
pub spec fn outlasts(forecast: Forecast, born: Date) -> Bool {
  end = monday_of_week(forecast.today, forecast.weeks.size)
  is_too_old_for(forecast.center, born, date_of_epoch_day(end))
}

// Whether the forecast has every open day until its children, and a new one, have all grown up.
pub spec fn sees_everyone_out(forecast: Forecast, newcomer_born: Date) -> Bool {
  skips_no_day(forecast.weeks, forecast.today, forecast.center.closed)
    and outlasts(forecast, newcomer_born)
    and every child in forecast.children { outlasts(forecast, child.born) }
}

// Whether the center is open on that day, and it isn't before the forecast's first Monday.
pub spec fn is_open_day(forecast: Forecast, date: Date) -> Bool {
  epoch_day(date) >= monday_of_week(forecast.today, 0)
    and time.weekday_of(date) <= 5
    and not forecast.center.closed.has(date)
}

// ## Plans

// Every child has one of the center's rooms in every week.
pub spec fn leaves_nobody_out(forecast: Forecast, plan: Plan) -> Bool {
  plan.rooms.size == forecast.children.size and every path in plan.rooms {
    path.size == forecast.weeks.size and every room in path { room < forecast.center.rooms.size }
  }
}

// Counts the forecast's first `children` who are in the room on a day of that week.
pub spec fn headcount(
  forecast: Forecast,
  plan: Plan,
  room: Int,
  week: Int,
  date: Date,
  children: Int,
) -> Int {
  range_list(0, children).count(child => {
    plan.rooms[child][week] == room and is_owed_a_place(forecast, forecast.children[child], date)
  })
}

pub spec fn extra_adults_in(assignments: [Assignment], room: Int, date: Date) -> Int {
  assignments.sum(assignment => if assignment.room == room {
    adults_sent(assignment, date)
  } else {
    0
  })
}

// On no open day does the plan ask for more extra adults than the center can find.
pub spec fn overdraws_no_day(forecast: Forecast, plan: Plan) -> Bool {
  every week in 0..forecast.weeks.size {
    every date in forecast.weeks[week].open_days {
      plan.assignments.sum(assignment => adults_sent(assignment, date)) <= forecast.max_extra_adults
    }
  }
}

// No room has more children than its capacity, or than its adults may look after.
pub spec fn crowds_no_room(forecast: Forecast, plan: Plan) -> Bool {
  every week in 0..forecast.weeks.size {
    every date in forecast.weeks[week].open_days {
      every at, room in forecast.center.rooms {
        children = headcount(forecast, plan, at, week, date, forecast.children.size)
        may_have(room, extra_adults_in(plan.assignments, at, date), children, date)
      }
    }
  }
}

// A child only changes to a room for older children, and only within the leeway, unless a later
// booking names the room. They then have that room or an older one, and still never go down.
pub spec fn is_fair_step(
  forecast: Forecast,
  child: Child,
  before: Int,
  room: Int,
  monday: Date,
) -> Bool {
  rooms = forecast.center.rooms
  later = forecast.later_room(child, monday)
  is_within_leeway(forecast, rooms[room], child, monday)
    and (if later is some(at) { at == room or is_for_older(rooms[room], rooms[at]) })
    and (before == room
      or is_for_older(rooms[room], rooms[before])
      or (later == room and rooms[room].ages == rooms[before].ages))
}

pub spec fn is_fair_path(forecast: Forecast, child: Child, path: [Size]) -> Bool {
  every week, room in path {
    before = if week == 0 { forecast.present_room(child) else room } else { path[week - 1] }
    is_fair_step(forecast, child, before, room, forecast.weeks[week].monday)
  }
}

pub spec fn keeps_every_rule(forecast: Forecast, plan: Plan) -> Bool {
  leaves_nobody_out(forecast, plan)
    and crowds_no_room(forecast, plan)
    and overdraws_no_day(forecast, plan)
    and every at, child in forecast.children { is_fair_path(forecast, child, plan.rooms[at]) }
}

// ## What the family asked for

// Whether the family wants care on that date, if they come on these weekdays, and the center is
// open to a child of that age.
pub spec fn is_wanted(forecast: Forecast, request: Request, days: [Weekday], date: Date) -> Bool {
  Request { born, from, until, .. } = request
  is_open_day(forecast, date)
    and is_one_of(days, date)
    and from <= date
    and (if until is some(last_day) { date <= last_day })
    and any room in forecast.center.rooms {
      has_turned(born, room.ages.from_months, date)
        and not has_turned(born, room.ages.under_months, date)
    }
}

// Whether the stay is for the family's child, begins on a day that's wanted, ends on the very last
// one, and has each of its weekdays at least once.
pub spec fn is_full_stay(forecast: Forecast, request: Request, stay: Stay) -> Bool {
  Stay { born, days, first_day, last_day } = stay
  born == request.born
    and is_wanted(forecast, request, days, first_day)
    and is_wanted(forecast, request, days, last_day)
    and (every date: Date {
      if is_wanted(forecast, request, days, date) { date <= last_day }
    })
    and every weekday in days {
      any date: Date {
        first_day <= date
          and is_one_of([weekday], date)
          and is_wanted(forecast, request, days, date)
      }
    }
}

// ## Visits

// Whether the plan has the new child in that room on their first day.
pub spec fn starts_in(offer: Offer, room: Int) -> Bool {
  any at, week in offer.forecast.weeks {
    week.open_days.has(offer.stay.first_day)
      and offer.plan.rooms[offer.forecast.children.size - 1][at] == room
  }
}

// Whether the new child could spend that day in the room: they're of an age to start in it, and it
// has a place for them beside everyone whom the plan puts there.
pub spec fn may_visit(offer: Offer, room: Int, date: Date) -> Bool {
  Offer { stay, forecast, plan } = offer
  rooms = forecast.center.rooms
  is_of_age = any other in rooms {
    has_turned(stay.born, other.ages.from_months, date)
      and not has_turned(stay.born, other.ages.under_months, date)
  }

  is_of_age and any at, week in forecast.weeks {
    others = headcount(forecast, plan, room, at, date, forecast.children.size)
    week.open_days.has(date)
      and is_within_leeway(forecast, rooms[room], stay.as_child(forecast.center.id), week.monday)
      and may_have(rooms[room], 0, others + 1, date)
  }
}

pub spec fn is_visit_day(offer: Offer, room: Int, date: Date) -> Bool {
  1 <= epoch_day(offer.stay.first_day) - epoch_day(date) <= 14 and may_visit(offer, room, date)
}
