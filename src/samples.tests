// Values that the tests of several modules share.
import time { Date }
import ./calendar { Weekday }
import ./children { Booking, Child }
import ./places { Location }
import ./centers { Ages, Center, Chain, Headcount, Leeway, LeewayWeeks, Months, Room, Staffing }

pub fn date(text: Str) -> Date { Date.parse(text) else panic("a test's date is valid") }

// Only its capacity limits this room.
pub fn room(id: Str, from_months: Months, under_months: Months, capacity: Headcount) -> Room {
  Room {
    id,
    ages: Ages { from_months, under_months },
    capacity,
    children_per_adult: 100,
    staffing: [Staffing { from: date("2020-01-01"), adults: [1; 5] }],
  }
}

pub fn elm(rooms: [Room], early_weeks: LeewayWeeks = 0, late_weeks: LeewayWeeks = 0) -> Center {
  Center {
    id: "elm",
    name: "Elm Street",
    location: Location { latitude: 45.0, longitude: -93.0 },
    leeway: Leeway { early_weeks, late_weeks },
    rooms,
  }
}

// Makes every room of the center one for these ages, with space for one child. It then takes a
// search to see whether some children fit, since counting them isn't enough.
pub fn with_twin_rooms(take center: Center, from_months: Months, under_months: Months) -> Center {
  for edit twin in center.rooms {
    (twin.ages, twin.capacity) = (Ages { from_months, under_months }, 1)
  }

  center
}

// The chain's other center takes children of any age.
pub fn chain_with(center: Center) -> Chain {
  Chain([center, Center { ..elm([room("all", 0, 216, 1)]), id: "oak" }])
}

pub fn booking(center: Str, days: [Weekday], first_day: Str) -> Booking {
  Booking { center, days, first_day: date(first_day) }
}

// The child has been at elm since before any test begins.
pub fn enrolled(id: Str, born: Str, room_id: Str, days: [Weekday] = Weekday.all) -> Child {
  Child {
    id,
    born: date(born),
    bookings: [Booking { ..booking("elm", days, "2027-01-04"), room: room_id }],
  }
}

pub fn promised(id: Str, born: Str, first_day: Str, days: [Weekday] = Weekday.all) -> Child {
  Child { id, born: date(born), bookings: [booking("elm", days, first_day)] }
}

// Each pair of these three shares a day, so they need three rooms. They have that booking, but on
// their own weekdays.
pub fn triplets(born: Str, terms: Booking) -> List<Child> {
  weekdays: List<(Text, List<Weekday>)> = [
    ("x", [:mon, :tue]),
    ("y", [:tue, :wed]),
    ("z", [:wed, :mon]),
  ]
  weekdays.map(((id, days)) => {
    Child { id, born: date(born), bookings: [Booking { ..terms, days }] }
  })
}
