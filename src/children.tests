import ./calendar { days_after }
import ./samples { booking, chain_with, date, elm, room }

fn child_with(bookings: [Booking]) -> Child {
  Child { id: "c1", born: date("2026-01-01"), bookings }
}

// Shows where the child is from Monday to Friday.
fn week_of(child: Child, monday: Str) -> Text {
  chain = chain_with(elm([room("all", 0, 24, 1)]))
  List
    .filled_by(5, offset => {
      Text(child.booking_on(chain, days_after(date(monday), offset))?.center else "-")
    })
    .join(" ")
}

test "a booking covers its weekdays from its first day to its last" {
  child = child_with([
    Booking { ..booking("elm", [:mon, :wed, :fri], "2027-03-03"), last_day: date("2027-03-10") },
  ])
  expect week_of(child, "2027-03-01") == "- - elm - elm"
  expect week_of(child, "2027-03-08") == "elm - elm - -"
}

test "a transfer ends the old booking on every weekday, in either order of the list" {
  enrolled = booking("elm", [:mon, :wed, :thu], "2026-09-01")
  promised = Booking { ..booking("oak", [:wed, :fri], "2027-03-03"), transfer_from: "elm" }
  child = child_with(if each(true, false) { [enrolled, promised] } else { [promised, enrolled] })
  expect week_of(child, "2027-02-22") == "elm - elm elm -"
  expect week_of(child, "2027-03-01") == "elm - oak - oak"
  expect week_of(child, "2027-03-08") == "- - oak - oak"
}

test "without a transfer, the later booking takes only the days that the two share" {
  child = child_with([
    booking("elm", [:mon, :wed], "2026-09-01"),
    booking("oak", [:wed, :fri], "2027-03-01"),
  ])
  expect week_of(child, "2027-03-01") == "elm - oak - oak"
}

test "a child can transfer away and back" {
  child = child_with([
    booking("elm", [:mon], "2026-09-01"),
    Booking { ..booking("oak", [:tue], "2027-03-01"), transfer_from: "elm" },
    Booking { ..booking("elm", [:wed], "2027-03-08"), transfer_from: "oak" },
  ])
  expect week_of(child, "2027-03-01") == "- oak - - -"
  expect week_of(child, "2027-03-08") == "- - elm - -"
}

test "the present room is the latest that has begun, or else the next to begin" {
  center = elm([])
  child = child_with([
    Booking { ..booking("elm", [:mon], "2027-06-01"), room: "c" },
    Booking { ..booking("elm", [:mon], "2026-09-01"), room: "a" },
    Booking { ..booking("elm", [:mon], "2027-01-01"), room: "b", last_day: date("2027-03-31") },
  ])
  expect child.present_room(center, date("2026-08-01")) == "a"
  expect child.present_room(center, date("2027-03-01")) == "b"
  expect child.present_room(center, date("2027-06-01")) == "c"
  expect child.present_room(Center { ..center, id: "oak" }, date("2027-03-01")) is none
}

test "a child who's coming back keeps their last room, if the center still has it" {
  (today, ended) = (date("2027-03-01"), date("2027-02-26"))
  past = [
    Booking { ..booking("elm", [:mon], "2027-01-01"), room: "b", last_day: ended },
    Booking { ..booking("elm", [:mon], "2026-09-01"), room: "a", last_day: ended },
  ]
  center = elm([room("a", 0, 12, 1), room("b", 12, 24, 1)])
  renewal = booking("elm", [:mon], each("2027-03-01", "2027-06-01"))
  expect child_with(past + [renewal]).present_room(center, today) == "b"
  expect child_with(past + [Booking { ..renewal, room: "a" }]).present_room(center, today) == "a"
  expect child_with(past + [renewal]).present_room(elm([]), today) is none
  expect child_with(past).present_room(center, today) is none
}
