// The centers' lists of children. Each is read in a call of its own, so a transfer that's booked or
// called off between two calls can be in one list and not the other.
part proofs/rolls

import time { Date }
import ./centers { Center }
import ./children { Booking, Child }
import ./forecast { Defect, Forecast }
import ./guarantees {
  covers, has_each_child_once, has_no_tie, honors, is_owed_a_place, is_too_old_for,
  sees_everyone_out,
}

// The children that the enrollment server lists for a center.
pub data Roll { center: Center, children: List<Child> }

// Whether the forecast honors every record in the other centers' lists, from today on.
pub spec fn honors_all(forecast: Forecast, rolls: [Roll]) -> Bool {
  every roll in rolls {
    if roll.center.id != forecast.center.id {
      every record in roll.children {
        every date: Date {
          if forecast.today <= date { honors(forecast, record, date) }
        }
      }
    }
  }
}

// Projects this center, unless its list disagrees with one of the others that were read. Nothing
// says which of the two is out of date, and a guess could give away the child's place.
pub fn Roll.forecast(self, rolls: [Roll], today: Date, newcomer_born: Date) -> Forecast {
  claim if succeeds {
    identical(result.center, @center)
      and result.today == today
      and result.children == @children
      and sees_everyone_out(result, newcomer_born)
  }

  claim if succeeds {
    has_each_child_once(result.children) and honors_all(result, rolls)
  }

  forecast = Forecast(@center, @children, today, newcomer_born)
  for other in rolls {
    if other.center.id == @center.id { continue }
    if @disputed_child(other, today) is some(child) {
      fail Defect { reason: "its list and {other.center.name}'s disagree about child {child.id}" }
    }

    prove every record in other.children {
      every date: Date {
        if today <= date { honors(forecast, record, date) }
      }
    } by {
      honors_unless_contradicted(self, forecast, record, date)
    }
  }

  forecast
}

// On each day, a child on one center's list who also has a booking at another has a single place.
pub proof fn takes_one_place(
  here: Forecast,
  there: Forecast,
  rolls: [Roll],
  child: Child,
  date: Date,
) {
  require here.center.id != there.center.id and there.today <= date
  require any roll in rolls {
    roll.center.id == here.center.id and roll.children.has(child)
  }

  require honors_all(there, rolls)
  require any booking in child.bookings { booking.center == there.center.id }

  // They're never counted at both, whatever the other center's own record says.
  claim every own in there.children {
    not (own.id == child.id
      and is_owed_a_place(here, child, date)
      and is_owed_a_place(there, own, date))
  }

  // On a day that they go to the other center, it counts them, unless they're too old for it.
  claim if child.booking_on(date)?.center == there.center.id
      and not is_too_old_for(there.center, child.born, date) {
    any own in there.children { own.id == child.id and is_owed_a_place(there, own, date) }
  }
}

fn Roll.disputed_child(self, other: Roll, today: Date) -> read Child? {
  claim if result is none {
    every child in other.children { not @contradicts(child, today) }
  }

  if other.children.first_where(child => @contradicts(child, today)) is some(child) { return child }

  // A list of children who aren't even booked there is no reason to doubt this one.
  if not other.children.all(child => child.has_booking_at(other.center.id)) { return none }
  @children.first_where(child => other.contradicts(child, today))
}

// Whether this list is at odds with another center's record of a child.
fn Roll.contradicts(self, child: Child, today: Date) -> Bool {
  if not child.has_booking_at(@center.id) { return false }
  if @children.first_where(own => own.id == child.id) is some(own) {
    return not own.agrees_with(child)
  }

  child.bookings.any(booking => @should_list(child, booking, today))
}

// A center needn't list a child who has left it, or who has outgrown it since they started.
fn Roll.should_list(self, child: Child, booking: Booking, today: Date) -> Bool {
  has_aged_out = booking.last_day is none
    and @center.is_outgrown(child.born, today)
    and not @center.is_outgrown(child.born, booking.first_day)
  booking.center == @center.id and not child.has_ended(booking, today) and not has_aged_out
}
