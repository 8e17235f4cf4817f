// The centers' lists of children. Each is read in a call of its own, so a transfer that's booked or
// called off between two calls can be in one list and not the other.
import time { Date }
import ./centers { Center }
import ./children { Booking, Child }
import ./forecast { Defect, Forecast }
import ./guarantees { sees_everyone_out }

// The children that the enrollment server lists for a center.
pub data Roll { center: Center, children: List<Child> }

// Projects this center, unless its list disagrees with one of the others that were read. Nothing
// says which of the two is out of date, and a guess could give away the child's place.
pub fn Roll.forecast(self, rolls: [Roll], today: Date, newcomer_born: Date) -> Forecast {
  claim if succeeds {
    identical(result.center, @center)
      and result.today == today
      and result.children == @children
      and sees_everyone_out(result, newcomer_born)
  }

  forecast = Forecast(@center, @children, today, newcomer_born)
  for other in rolls {
    if other.center.id == @center.id { continue }
    if @disputed_child(other, today) is some(child) {
      fail Defect { reason: "its list and {other.center.name}'s disagree about child {child.id}" }
    }
  }

  forecast
}

fn Roll.disputed_child(self, other: Roll, today: Date) -> read Child? {
  if other.children.first_where(child => @contradicts(child, today)) is some(child) { return child }

  // A list of children who aren't even booked there is no reason to doubt this one.
  if not other.children.all(child => child.has_booking_at(other.center.id)) { return none }
  @children.first_where(child => other.contradicts(child, today))
}

// Whether this list is at odds with another center's record of a child.
fn Roll.contradicts(self, child: Child, today: Date) -> Bool {
  if not child.has_booking_at(@center.id) { return false }
  if @children.first_where(own => own.id == child.id) is some(own) {
    return not own.agrees_with(child)
  }

  child.bookings.any(booking => @should_list(child, booking, today))
}

// A center needn't list a child who has left it, or who has outgrown it since they started.
fn Roll.should_list(self, child: Child, booking: Booking, today: Date) -> Bool {
  has_aged_out = booking.last_day is none
    and @center.is_outgrown(child.born, today)
    and not @center.is_outgrown(child.born, booking.first_day)
  booking.center == @center.id and not child.has_ended(booking, today) and not has_aged_out
}
