import random
import ./cases { Case }
import ./centers { Room }
import ./forecast { Forecast }
import ./samples { booking, chain_with, date, elm, room }

test "rooms that don't form a ladder are a defect" {
  babies = room("a", 0, 12, 1)
  expect in_rooms(elm([]))?.reason == "it has no rooms"
  expect in_rooms(elm([babies, babies]))?.reason == "room a is listed twice"
  expect in_rooms(elm([babies, room("b", 13, 24, 1)]))?.reason
    == "no room takes children of 12 months"
  expect in_rooms(elm([babies, room("b", 3, 9, 1)]))?.reason
    == "one room's ages lie inside another's, so it's unclear which way is up"
  expect in_rooms(elm([Room { ..babies, staffing: babies.staffing + babies.staffing }]))?.reason
    == "room a has two staffing entries from the same day"
}

// Returns why elm can't list just this child on 2027-03-01, or none if it can.
fn reason_for(bookings: [Booking], born: Str = "2026-01-01") -> Text? {
  center = elm([room("all", 0, 24, 1)])
  child = Child { id: "c1", born: date(born), bookings }
  in_list(chain_with(center), center, [child], date("2027-03-01"))?.reason
}

test "records that leave it unclear where a child will be are defects" {
  at_elm = booking("elm", [:mon, :tue], "2027-04-05")
  expect reason_for([at_elm, booking("oak", [:wed], "2027-04-05")]) is none
  expect reason_for([at_elm, at_elm]) is none
  expect reason_for([at_elm, booking("oak", [:tue], "2027-04-05")])
    == "child c1 starts at two centers on 2027-04-05, for the same weekday"
  expect reason_for([Booking { ..at_elm, last_day: date("2027-04-04") }])
    == "child c1 has a booking that ends before it begins"
  expect reason_for([], born: "2028-03-02") == "child c1 is born over a year from now"
}

test "a child's defects are reported in the order of the rules" {
  transfer = Booking { ..booking("oak", [:mon], "2027-04-05"), transfer_from: "elm" }
  faults: List<(Booking, Text)> = [
    (
      Booking { ..transfer, last_day: date("2027-04-04") },
      "has a booking that ends before it begins",
    ),
    (
      Booking { ..booking("elm", [:tue], "2027-03-02"), room: "attic" },
      "is in room attic, which it doesn't have",
    ),
    (
      booking("gone", [:wed], "2027-03-03"),
      "is booked at center gone, which the chain doesn't have",
    ),
    (booking("elm", [], "2027-03-04"), "has a booking with no weekdays"),
    (
      booking("elm", [:mon], "2027-05-03"),
      "is booked again from 2027-05-03 at the center that they transfer from",
    ),
  ]
  first = each(0..faults.size)
  bookings = [transfer] + faults[first..].reversed().map(fault => fault.0)
  expect reason_for(bookings) == "child c1 {faults[first].1}"
  expect reason_for(bookings, born: "2028-03-02") == "child c1 is born over a year from now"
}

// ## Against the model

// Returns why the case's center can't be projected with just this child, or none if it can.
fn refusal(drawn: Case, child: Child) -> Text? {
  Forecast { chain, center, today, .. } = drawn.forecast
  _ = Forecast(chain, center, [child], today, drawn.request.born) catch defect {
    return defect.reason
  }

  none
}

test "a child is refused just when a booking of theirs could be a leftover" {
  var rng = random.new(1), refused = 0
  for seed in 0..300 {
    drawn = cases.draw(seed)
    for _ in 0..10 {
      child = cases.some_child(edit rng, 0, drawn.world.center)
      first_day = drawn.world.booked_again_from(child)
      expect refusal(drawn, child) == first_day.map(day => {
        "child c0 is booked again from {day} at the center that they transfer from"
      })

      if first_day is not none { refused += 1 }
    }
  }

  expect refused >= 50
}

test "a child is refused if any of their bookings loses its weekdays, unless it's over" {
  var accepted = 0
  for seed in 0..300 {
    drawn = cases.draw(seed)
    for child in drawn.world.children {
      for at, made in child.bookings {
        var blank = copy child
        blank.bookings[at].days = []
        if drawn.world.is_over(child, made, drawn.world.today) {
          expect refusal(drawn, blank) is none
          accepted += 1
        } else {
          expect refusal(drawn, blank) == "child {child.id} has a booking with no weekdays"
        }
      }
    }
  }

  expect accepted >= 50
}
