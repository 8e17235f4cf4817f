// The children who are enrolled or have been promised a start, and where each one is on a day.
import json { Json }
import time { Date }
import ./calendar { Weekday, age_in_months, falls_on }
import ./centers { Center, Chain }
import ./guarantees {
  covers, has_outgrown, is_in_use, is_live, has_ended, names_former_room, names_room_now,
}

// The bookings are the child's at every center of the chain.
pub data Child { id: Text, born: Date, bookings: List<Booking> }

// An enrollment or a promised start. The two bind a center equally, so they aren't told apart.
pub data Booking {
  center: Text,
  days: List<Weekday>,
  first_day: Date,
  last_day: Date? = none,
  room: Text? = none,
  transfer_from: Text? = none,  // This ends the child's earlier bookings at that center.
}

pub Child is Json

// A child can be promised a start before the birth, but not long before.
pub fn is_plausible_birth(born: Date, today: Date) -> Bool { age_in_months(born, today) >= -12 }

pub fn Child.has_booking_at(self, center: Str) -> Bool {
  @bookings.any(booking => booking.center == center)
}

pub fn Child.names_center(self, center: Str) -> Bool {
  @bookings.any(booking => booking.center == center or booking.transfer_from == center)
}

// Whether two records put a child at the same center on every day. The order of the bookings and
// of their weekdays doesn't matter, and nor do the rooms.
pub fn Child.agrees_with(self, other: Child) -> Bool {
  @born == other.born and @has_bookings_of(other) and other.has_bookings_of(self)
}

fn Child.has_bookings_of(self, other: Child) -> Bool {
  other.bookings.all(theirs => @bookings.any(own => own.has_terms_of(theirs)))
}

fn Booking.has_terms_of(self, other: Booking) -> Bool {
  @center == other.center
    and @first_day == other.first_day
    and @last_day == other.last_day
    and @transfer_from == other.transfer_from
    and @days.all(weekday => other.days.has(weekday))
    and other.days.all(weekday => @days.has(weekday))
}

pub fn Booking.shares_a_day_with(self, other: Booking) -> Bool {
  @days.any(weekday => other.days.has(weekday))
}

fn Booking.replaces(self, earlier: Booking) -> Bool {
  @transfer_from == earlier.center and earlier.first_day < @first_day
}

// Whether the booking is past its last day, or a transfer has replaced it.
pub fn Child.has_ended(self, booking: Booking, date: Date) -> Bool {
  claim result == has_ended(self, booking, date)

  if booking.last_day is some(last_day) and last_day < date { return true }
  @bookings.any(other => other.first_day <= date and other.replaces(booking))
}

pub fn Child.is_booked(self, booking: Booking, date: Date) -> Bool {
  claim result == covers(self, booking, date)

  booking.first_day <= date and falls_on(date, booking.days) and not @has_ended(booking, date)
}

// A booking with no last day runs out when the child outgrows its center, unless it began past that
// age.
pub fn Child.has_outgrown(self, booking: Booking, center: Center, date: Date) -> Bool {
  claim result == has_outgrown(self, booking, center, date)

  booking.last_day is none
    and center.is_outgrown(@born, date)
    and not center.is_outgrown(@born, booking.first_day)
}

// Whether the booking has ended or been outgrown.
pub fn Child.is_over(self, chain: Chain, booking: Booking, date: Date) -> Bool {
  @has_ended(booking, date)
    or (chain.centers.get(booking.center) is some(center) and @has_outgrown(booking, center, date))
}

fn Child.holds(self, chain: Chain, booking: Booking, date: Date) -> Bool {
  claim result == is_live(chain, self, booking, date)

  @is_booked(booking, date) and not @is_over(chain, booking, date)
}

// Returns the one booking that the child uses on that day. Where bookings overlap, as they do while
// a family gives notice, it's the one that began last.
pub fn Child.booking_on(self, chain: Chain, date: Date) -> read Booking? {
  // A day that the child holds anywhere is never dropped.
  claim (result is not none) == @bookings.any(booking => @holds(chain, booking, date))
  claim if result is some(used) {
    @bookings.has(used) and @holds(chain, used, date) and every other in @bookings {
      if @holds(chain, other, date) { other.first_day <= used.first_day }
    }
  }

  claim if result is some(used) {
    any at, booking in @bookings { booking == used and is_in_use(chain, self, at, date) }
  }

  // From the day of a transfer, the place that the child gave up isn't held for them.
  claim if result is some(used) {
    every other in @bookings {
      not (other.transfer_from == used.center and used.first_day < other.first_day <= date)
    }
  }

  var latest: Size? = none
  for at, booking in @bookings {
    invariant if latest is some(best) {
      best < at and every earlier in 0..best {
        if is_live(chain, self, @bookings[earlier], date) {
          @bookings[earlier].first_day < @bookings[best].first_day
        }
      }
    }

    if not @holds(chain, booking, date) { continue }
    if latest is some(best) and booking.first_day <= @bookings[best].first_day { continue }
    latest = at
  }

  @bookings[try latest]
}

// Returns the room that the child is in today at that center, or is going to start in, or else was
// last in.
pub fn Child.present_room(self, center: Center, today: Date) -> Text? {
  spec named = @room_named_now(center.id, today)
  claim if named is none { result == @former_room(center, today) } else { result == named }

  @room_named_now(center.id, today) else @former_room(center, today)
}

// Returns the room that a running booking names, or else a promised start. One that only a later
// booking names says nothing about where the child is until then.
fn Child.room_named_now(self, center: Str, today: Date) -> Text? {
  claim (result is not none)
    == any booking in @bookings { names_room_now(self, booking, center, today) }
  claim if result is some(room) {
    any booking in @bookings {
      booking.room == room
        and names_room_now(self, booking, center, today)
        and every other in @bookings {
          if names_room_now(self, other, center, today) { other.first_day <= booking.first_day }
        }
    }
  }

  held = @bookings.filter(booking => booking.center == center and not @has_ended(booking, today))
  first = try held.min_by(booking => booking.first_day)
  date = if first.first_day > today { first.first_day } else { today }
  named = held.filter(booking => booking.first_day <= date and booking.room is not none)
  named.max_by(booking => booking.first_day)?.room
}

// A renewal or a return needn't name a room, and mustn't send the child back to a younger one.
fn Child.former_room(self, center: Center, today: Date) -> Text? {
  claim (result is not none)
    == any booking in @bookings { names_former_room(self, booking, center, today) }
  claim if result is some(room) {
    any booking in @bookings {
      booking.room == room
        and names_former_room(self, booking, center, today)
        and every other in @bookings {
          if names_former_room(self, other, center, today) { other.first_day <= booking.first_day }
        }
    }
  }

  here = @bookings.filter(booking => booking.center == center.id)
  if here.all(booking => @has_ended(booking, today)) { return none }
  ended = here.filter(booking => {
    @has_ended(booking, today) and center.rooms.any(room => booking.room == room.id)
  })

  ended.max_by(booking => booking.first_day)?.room
}
