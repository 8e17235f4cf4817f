// What every offer guarantees, stated for the prover and apart from the code that checks a plan.
import time { Date, date_of_epoch_day, epoch_day }
import ./centers { Center, Room }
import ./children { Child }
import ./forecast { Forecast, Plan }

// ## Ages, leeway and staffing

// Whether the child is at least that many months old on that day.
pub spec fn has_turned(born: Date, months: Int, date: Date) -> Bool {
  due = born.year * 12 + born.month + months
  month = date.year * 12 + date.month
  due < month or (due == month and born.day <= date.day)
}

pub spec fn is_for_older(room: Room, than: Room) -> Bool {
  room.ages.from_months > than.ages.from_months
    or (room.ages.from_months == than.ages.from_months
      and room.ages.under_months > than.ages.under_months)
}

// Whether the center permits the child to be in that room in the week of `monday`.
pub spec fn is_within_leeway(forecast: Forecast, room: Room, child: Child, monday: Date) -> Bool {
  Center { id, leeway, rooms, .. } = forecast.center
  ahead = date_of_epoch_day(epoch_day(monday) + 7 * leeway.early_weeks)
  behind = date_of_epoch_day(epoch_day(monday) - 7 * leeway.late_weeks)
  is_early = not has_turned(child.born, room.ages.from_months, ahead)
  is_late = has_turned(child.born, room.ages.under_months, behind)
  is_there_already = child.present_room(id, forecast.today) == room.id
  (if is_early and not is_there_already {
    every other in rooms { not is_for_older(room, other) }
  })
    and if is_late {
      every other in rooms { not is_for_older(other, room) }
    }
}

// Whether that entry is the room's latest to have begun. Of two from one day, the first counts.
pub spec fn is_in_force(room: Room, at: Int, date: Date) -> Bool {
  entry = room.staffing[at]
  entry.from <= date and every other_at, other in room.staffing {
    if other.from <= date {
      other.from < entry.from or (other.from == entry.from and at <= other_at)
    }
  }
}

// Whether the room has the space and the adults for that many children on that day.
pub spec fn may_have(room: Room, children: Int, date: Date) -> Bool {
  day = time.weekday_of(date)
  children <= room.capacity
    and (children <= 0 or any at, entry in room.staffing {
      is_in_force(room, at, date)
        and day <= 5
        and children <= entry.adults[day - 1] * room.children_per_adult
    })
}

// ## Plans

// Every child has one of the center's rooms in every week.
pub spec fn leaves_nobody_out(forecast: Forecast, plan: Plan) -> Bool {
  plan.rooms.size == forecast.children.size and every path in plan.rooms {
    path.size == forecast.weeks.size and every room in path { room < forecast.center.rooms.size }
  }
}

// Counts the forecast's first `children` who are in the room on a day of that week.
pub spec fn headcount(
  forecast: Forecast,
  plan: Plan,
  room: Int,
  week: Int,
  date: Date,
  children: Int,
) -> Int {
  range_list(0, children).count(child => {
    plan.rooms[child][week] == room and forecast.attends(forecast.children[child], date)
  })
}

// No room has more children than its capacity, or than its adults may look after.
pub spec fn crowds_no_room(forecast: Forecast, plan: Plan) -> Bool {
  every week in 0..forecast.weeks.size {
    every date in forecast.weeks[week].open_days {
      every at, room in forecast.center.rooms {
        may_have(room, headcount(forecast, plan, at, week, date, forecast.children.size), date)
      }
    }
  }
}

// A child only changes to a room for older children, and only within the leeway.
pub spec fn is_fair_path(forecast: Forecast, child: Child, path: [Size]) -> Bool {
  rooms = forecast.center.rooms
  every week, room in path {
    before = if week == 0 { forecast.present_room(child) else room } else { path[week - 1] }
    is_within_leeway(forecast, rooms[room], child, forecast.weeks[week].monday)
      and (before == room or is_for_older(rooms[room], rooms[before]))
  }
}

pub spec fn keeps_every_rule(forecast: Forecast, plan: Plan) -> Bool {
  leaves_nobody_out(forecast, plan)
    and crowds_no_room(forecast, plan)
    and every at, child in forecast.children { is_fair_path(forecast, child, plan.rooms[at]) }
}
