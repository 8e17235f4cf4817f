// Finds days on which a new child can settle in before they start. This only reads an offer, so it
// can't change the start or the moves.
import time { Date }
import ./calendar { days_after }
import ./offers { Offer }

pub type VisitCount = Int where 1 <= it <= 10

const max_days_before_start = 14

// Returns the latest `count` days for a visit, earliest first, or all of them if there are fewer.
pub fn visit_days(offer: Offer, count: VisitCount) -> List<Date> {
  Offer { stay, forecast, plan } = offer
  first_week = forecast.week_open_on(stay.first_day) else panic("a stay begins on an open day")
  room = plan.rooms[forecast.children.size - 1][first_week]
  dates = List.filled_by(
    max_days_before_start,
    at => days_after(stay.first_day, at - max_days_before_start),
  )
  dates.filter(date => can_visit(offer, room, date)).last_items(count)
}

// A visitor has no parent with them, so they need a place in the room like any other child.
fn can_visit(offer: Offer, room_at: Size, date: Date) -> Bool {
  Offer { stay, forecast, plan } = offer
  week = forecast.week_open_on(date) else return false
  room = forecast.center.rooms[room_at]
  forecast.center.takes(stay.born, date)
    and forecast.admits(room, stay.as_child(forecast.center.id), forecast.weeks[week].monday)
    and forecast.headcounts(plan, week, date)[room_at] < room.places_on(date)
}
