// The centers' lists of children. Each is read in a call of its own, so a transfer that's booked or
// called off between two calls can be in one list and not the other.
part proofs/rolls

import time { Date }
import ./centers { Center, Chain }
import ./children { Booking, Child }
import ./defects
import ./forecast { Forecast, never_at_two_centers }
import ./guarantees {
  covers, has_outgrown, has_each_child_once, has_no_tie, honors, has_ended, is_owed_a_place,
  is_too_old_for, keeps_from, sees_everyone_out,
}

// The children that the enrollment server lists for a center.
pub data Roll { center: Center, children: List<Child> }

// Whether the forecast honors every record in the other centers' lists, from today on.
pub spec fn honors_all(forecast: Forecast, rolls: [Roll]) -> Bool {
  every roll in rolls {
    if roll.center.id != forecast.center.id {
      every record in roll.children {
        every date: Date {
          if forecast.today <= date {
            honors(forecast, record, date)
              and shares_cleanly(forecast, roll.center.id, record, date)
          }
        }
      }
    }
  }
}

// If the forecast has that center's child too, it has the same record and keeps no day from there.
spec fn shares_cleanly(forecast: Forecast, center: Str, record: Child, date: Date) -> Bool {
  every own in forecast.children {
    if own.id == record.id {
      (if record.names_center(forecast.center.id) { own.agrees_with(record) })
        and not keeps_from(forecast, record, center, date)
    }
  }
}

// Whether the list has the child if another center's record books them there, and never
// differently. Its other children have no bearing on that.
spec fn bears_out(roll: Roll, record: Child, today: Date) -> Bool {
  is_due = any booking in record.bookings {
    booking.center == roll.center.id
      and not has_ended(record, booking, today)
      and not has_outgrown(record, booking, roll.center, today)
  }

  (if is_due {
    any own in roll.children { own.id == record.id }
  })
    and every own in roll.children {
      if own.id == record.id and record.names_center(roll.center.id) { own.agrees_with(record) }
    }
}

// Whether the forecast has the children on its center's list, and honors the other lists.
pub spec fn is_projected(forecast: Forecast, rolls: [Roll]) -> Bool {
  honors_all(forecast, rolls)
    and (every child in forecast.children { has_no_tie(child, forecast.today) })
    and any roll in rolls {
      roll.center.id == forecast.center.id and roll.children == forecast.children
    }
}

// Projects this center, unless its list disagrees with one of the others that were read. Nothing
// says which of the two is out of date, and a guess could give away the child's place.
pub fn Roll.forecast(
  self,
  chain: Chain,
  rolls: [Roll],
  today: Date,
  newcomer_born: Date,
) -> Forecast {
  claim if succeeds {
    identical(result.chain, chain)
      and identical(result.center, @center)
      and result.today == today
      and result.children == @children
      and result.max_extra_adults == 0
      and sees_everyone_out(result, newcomer_born)
  }

  claim if succeeds {
    has_each_child_once(result.children)
      and honors_all(result, rolls)
      and every child in result.children { has_no_tie(child, today) }
  }

  // No place is freed by a transfer that another list lacks or disputes, whatever else it has.
  claim every other in rolls {
    if succeeds and other.center.id != @center.id {
      (every child in @children { bears_out(other, child, today) })
        and every child in other.children { bears_out(self, child, today) }
    }
  }

  forecast = Forecast(chain, @center, @children, today, newcomer_born)
  for other in rolls {
    if other.center.id == @center.id { continue }
    if defects.between_lists(self, other, today) is some(defect) { fail defect }

    prove every record in other.children {
      every date: Date {
        if today <= date {
          honors(forecast, record, date) and shares_cleanly(forecast, other.center.id, record, date)
        }
      }
    } by {
      honors_unless_contradicted(self, forecast, record, date)
      shares_unless_kept(self, forecast, other.center, record, date)
    }
  }

  forecast
}

// On a day that a child on one center's list goes to another, that one counts them, unless they're
// too old for it.
pub proof fn has_a_place(there: Forecast, rolls: [Roll], child: Child, date: Date) {
  require honors_all(there, rolls) and there.today <= date
  require any roll in rolls {
    roll.center.id != there.center.id and roll.children.has(child)
  }

  claim if child.booking_on(there.chain, date)?.center == there.center.id
      and not is_too_old_for(there.center, child.born, date) {
    any own in there.children { own.id == child.id and is_owed_a_place(there, own, date) }
  }
}

// A child with a booking at another center, or a transfer from it, is never counted at both,
// whatever that center's own record says.
pub proof fn has_no_second_place(
  here: Forecast,
  there: Forecast,
  rolls: [Roll],
  child: Child,
  own: Child,
  date: Date,
) {
  require here.center.id != there.center.id and identical(here.chain, there.chain)
  require here.today == there.today and there.today <= date
  require is_projected(here, rolls) and is_projected(there, rolls)
  require here.children.has(child) and there.children.has(own) and own.id == child.id
  require any booking in child.bookings {
    booking.center == there.center.id or booking.transfer_from == there.center.id
  }

  claim not (is_owed_a_place(here, child, date) and is_owed_a_place(there, own, date))

  prove honors(there, child, date) and shares_cleanly(there, here.center.id, child, date)
  prove shares_cleanly(here, there.center.id, own, date)

  covered_alike(child, own, date)
  prove not keeps_from(here, child, there.center.id, date)
  never_at_two_centers(here, there, child, date)
}

// Whether this list is at odds with another center's record of a child.
pub fn Roll.contradicts(self, child: Child, today: Date) -> Bool {
  claim result == not bears_out(self, child, today)

  if not child.names_center(@center.id) { return false }
  if @children.any(own => own.id == child.id) {
    return @children.any(own => own.id == child.id and not own.agrees_with(child))
  }

  child.bookings.any(booking => @should_list(child, booking, today))
}

// A center needn't list a child who has left it, or who has outgrown it since they started.
fn Roll.should_list(self, child: Child, booking: Booking, today: Date) -> Bool {
  booking.center == @center.id
    and not child.has_ended(booking, today)
    and not child.has_outgrown(booking, @center, today)
}

// Whether this list still has a child who has outgrown the center, on a weekday that has gone back
// to the other one. Nothing says at which of the two they'll turn up.
pub fn Roll.keeps_from(self, other: Center, child: Child, today: Date) -> Bool {
  child.bookings.any(kept => {
    kept.center == @center.id
      and not child.has_ended(kept, today)
      and child.has_outgrown(kept, @center, today)
      and child.bookings.any(earlier => {
        earlier.center == other.id
          and earlier.first_day < kept.first_day
          and earlier.shares_a_day_with(kept)
          and not child.has_ended(earlier, today)
      })
  }) and @children.any(own => own.id == child.id)
}
