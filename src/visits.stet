// Finds days on which a new child can settle in before they start. This only reads an offer, so it
// can't change the start or the moves.
import time { Date, epoch_day }
import ./calendar { days_after }
import ./guarantees { is_in_order, is_open_day, is_visit_day, may_visit, starts_in }
import ./offers { Offer }

pub type VisitCount = Int where 1 <= it <= 10

const max_days_before_start = 14

// Returns the latest `count` days for a visit, earliest first, or all of them if there are fewer.
pub fn visit_days(offer: Offer, count: VisitCount) -> List<Date> {
  claim result.size <= count and is_in_order(result)

  // No family turns up at a closed center, or for a visit once their child has started.
  claim every date in result {
    is_open_day(offer.forecast, date) and date < offer.stay.first_day
  }

  // A day that would do is only left out for as many later ones as were asked for.
  claim any room in 0..offer.forecast.center.rooms.size {
    starts_in(offer, room)
      and (every date in result { is_visit_day(offer, room, date) })
      and every date: Date {
        if is_visit_day(offer, room, date) and not result.has(date) {
          result.size == count and date < result[0]
        }
      }
  }

  Offer { stay, forecast, plan } = offer
  first_week = forecast.week_open_on(stay.first_day) else panic("a stay begins on an open day")
  room = plan.rooms[forecast.children.size - 1][first_week]
  prove starts_in(offer, room)
  possible_days(offer, room).last_items(count)
}

fn possible_days(offer: Offer, room: Size) -> List<Date> {
  proved require room < offer.forecast.center.rooms.size
  claim is_in_order(result)
  claim every date: Date { result.has(date) == is_visit_day(offer, room, date) }
  claim every date in result { is_open_day(offer.forecast, date) }

  var dates = List<Date>()
  for offset in -max_days_before_start..0 {
    invariant is_in_order(dates)
    invariant every date: Date {
      dates.has(date)
        == (is_visit_day(offer, room, date)
          and epoch_day(date) < epoch_day(offer.stay.first_day) + offset)
    }

    date = days_after(offer.stay.first_day, offset)
    if can_visit(offer, room, date) { dates.push(date) }
  }

  dates
}

// A visitor has no parent with them, so they need a place in the room like any other child.
fn can_visit(offer: Offer, room_at: Size, date: Date) -> Bool {
  proved require room_at < offer.forecast.center.rooms.size
  claim result == may_visit(offer, room_at, date)
  claim if result { is_open_day(offer.forecast, date) }

  Offer { stay, forecast, plan } = offer
  week = forecast.week_open_on(date) else return false
  room = forecast.center.rooms[room_at]
  forecast.center.takes(stay.born, date)
    and forecast.admits(room, stay.as_child(forecast.center.id), forecast.weeks[week].monday)
    and forecast.headcounts(plan, week, date)[room_at] < room.places_on(date)
}
