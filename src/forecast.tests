import ./centers { Staffing }
import ./children { Booking }
import ./defects { Defect }
import ./samples { booking, chain_with, date, elm, enrolled, promised, room }

fn from_march(center: Center, children: [Child]) -> Forecast {
  Forecast(chain_with(center), center, children, date("2027-03-01"), date("2026-01-01"))
}

// Whether these paths, which have a digit for each week's room, work for the weeks that they cover.
fn works(center: Center, children: [Child], paths: [Str]) -> Bool {
  var forecast = from_march(center, children)
  forecast.weeks.truncate(paths[0].size)
  forecast.is_workable(Plan {
    rooms: paths.map(path => path.bytes.map(digit => Size(digit - '0'))),
  })
}

fn two_rooms() -> List<Room> { [room("babies", 0, 12, 1), room("toddlers", 12, 24, 1)] }

test "the forecast runs until the youngest child has outgrown the center" {
  expect from_march(elm(two_rooms()), []).weeks.last()?.monday == date("2027-12-27")
  expect from_march(elm(two_rooms()), [promised("a", "2027-06-01", "2027-09-01")]).weeks
      .last()?.monday
    == date("2029-05-28")
}

test "a child leaves on outgrowing the center, unless they're booked past that" {
  forecast = from_march(elm(two_rooms()), [])
  var child = enrolled("a", "2025-03-10", "toddlers")
  expect forecast.attends(child, date("2027-03-09"))
  expect not forecast.attends(child, date("2027-03-10"))

  child.bookings[0].last_day = date("2027-08-31")
  expect forecast.attends(child, date("2027-08-31"))
  expect forecast.attends(enrolled("b", "2025-01-01", "toddlers"), date("2027-12-01"))
  expect forecast.attends(promised("c", "2025-03-10", "2027-04-05"), date("2027-12-01"))
}

test "a booking that's outgrown doesn't take the days of one that runs past that age" {
  var child = promised("a", "2025-03-10", "2027-01-04")
  child.bookings[0].last_day = date("2027-08-31")
  child.bookings.push(booking("elm", [:mon], each("2027-01-04", "2027-02-01")))
  if each(true, false) { child.bookings.reverse() }

  forecast = from_march(elm(two_rooms()), [])
  expect forecast.attends(child, date("2027-08-30"))
  expect not forecast.attends(child, date("2027-09-06"))
}

test "a move has to be within the leeway" {
  center = elm(two_rooms(), early_weeks: 1, late_weeks: 1)
  children = [enrolled("a", "2026-03-15", "babies")]
  expect works(center, children, [each("01111", "00111", "00011")])
  expect not works(center, children, [each("11111", "00001")])
}

test "a child is never moved down or sideways, but may stay where they were moved early" {
  center = elm(two_rooms() + [room("also toddlers", 12, 24, 1)], early_weeks: 4, late_weeks: 4)
  expect not works(center, [enrolled("a", "2026-03-15", "babies")], [each("010", "012")])
  expect not works(center, [enrolled("a", "2026-03-15", "toddlers")], [each("001", "222")])
  expect works(center, [enrolled("a", "2026-09-01", "toddlers")], ["111"])
}

// The child has renewals that begin on these days, in these rooms.
fn renewed(take child: Child, renewals: [(Str, Str)]) -> Child {
  for (first_day, room_id) in renewals {
    child.bookings.push(Booking { ..booking("elm", [:mon], first_day), room: room_id })
  }

  child
}

test "a later booking's room is the child's from the Monday on or after its first day" {
  center = elm(two_rooms() + [room("also toddlers", 12, 24, 1)])
  change = [(each("2027-03-09", "2027-03-15"), "also toddlers")]
  baby = renewed(enrolled("a", "2026-09-01", "babies"), change)
  expect works(center, [baby], ["0022"])
  expect not works(center, [baby], [each("0000", "0002", "0222", "0011", "0021", "0020")])

  toddler = renewed(enrolled("a", "2026-01-01", "toddlers"), change)
  expect works(center, [toddler], ["1122"])
  expect not works(center, [toddler], [each("1111", "1222", "1121")])
}

test "a child may move up before or after a later booking's Monday, and is never taken down" {
  center = elm(two_rooms() + [room("also babies", 0, 12, 1)], early_weeks: 4, late_weeks: 4)
  child = renewed(enrolled("a", "2026-03-15", "babies"), [("2027-03-15", "also babies")])
  expect works(center, [child], [each("0022", "0021", "0011", "0111")])
  expect not works(center, [child], [each("0001", "0122")])

  renewals = [("2027-03-02", "toddlers"), (each("2027-03-04", "2027-03-15"), "babies")]
  early = renewed(enrolled("a", "2026-09-01", "babies"), renewals)
  expect works(center, [early], ["0111"])
  expect not works(center, [early], [each("0000", "0100")])
}

test "a promised start has its room from its first day, even in the middle of a week" {
  var child = promised("a", "2026-09-01", "2027-03-10")
  child.bookings[0].room = "toddlers"
  expect works(elm(two_rooms()), [child], ["111"])
  expect not works(elm(two_rooms()), [child], ["001"])
}

test "a room can be shared by children who come on different days" {
  center = elm(two_rooms())
  first = enrolled("a", "2026-09-01", "babies", [:mon, :tue])
  expect works(center, [first, enrolled("b", "2026-09-01", "babies", [:wed])], ["00", "00"])
  expect not works(center, [first, promised("b", "2026-09-01", "2027-03-09")], ["00", "00"])
}

test "a day without enough adults breaks a plan, unless the center is closed then" {
  var center = elm(two_rooms())
  center.rooms[0].staffing.push(Staffing { from: date("2027-03-08"), adults: [1, 1, 0, 1, 1] })
  children = [enrolled("a", "2026-09-01", "babies")]
  expect not works(center, children, ["00"])

  center.closed.push(date("2027-03-10"))
  expect works(center, children, ["00"])
}

test "a plan's extra adults have to be in the right room, on the right days, and few enough" {
  var center = elm(two_rooms())
  center.rooms[0].staffing.push(Staffing { from: date("2027-03-08"), adults: [1, 0, 0, 1, 1] })
  var forecast = from_march(center, [enrolled("a", "2026-09-01", "babies")])
  forecast.weeks.truncate(2)
  needed = Assignment {
    room: 0,
    adults: [0, 1, 1, 0, 0],
    first_day: date("2027-03-09"),
    last_day: date("2027-03-10"),
  }

  plan = Plan { rooms: [[0, 0]], assignments: [needed] }
  expect not forecast.is_workable(plan)

  forecast.max_extra_adults = 1
  expect forecast.is_workable(plan)
  assignments: List<List<Assignment>> = [
    [Assignment { ..needed, room: 1 }],
    [Assignment { ..needed, first_day: date("2027-03-10") }],
    [Assignment { ..needed, last_day: date("2027-03-09") }],
    [Assignment { ..needed, adults: [1, 1, 0, 1, 1] }],
    [Assignment { ..needed, adults: [0, 2, 1, 0, 0] }],
    [needed, Assignment { ..needed, room: 1 }],
  ]
  expect not assignments.any(wrong => forecast.is_workable(Plan { ..plan, assignments: wrong }))
}

test "a plan has to give every child a real room in every week" {
  children = [enrolled("a", "2026-09-01", "babies"), enrolled("b", "2026-01-01", "toddlers")]
  expect works(elm(two_rooms()), children, ["00", "11"])
  expect not works(elm(two_rooms()), children, ["00"])
  expect not works(elm(two_rooms()), children, ["00", each("1", "12")])
}

test "a center that the chain doesn't have may only be in a child's past" {
  var child = enrolled("a", "2026-09-01", "babies")
  child.bookings.push(Booking {
    ..booking("gone", [:mon], "2026-12-07"),
    last_day: date("2027-03-01"),
  })

  expect from_march(elm(two_rooms()), [child]) fails Defect {
    reason: "child a is booked at center gone, which the chain doesn't have",
  }

  child.bookings[1].last_day = date("2027-02-28")
  expect from_march(elm(two_rooms()), [child]).children == [child]
}

test "records that don't fit together are refused" {
  child = enrolled("a", "2026-09-01", "babies")
  expect from_march(elm([]), []) fails Defect { reason: "it has no rooms" }
  expect from_march(elm(two_rooms()), [child, child]) fails Defect {
    reason: "child a is listed twice",
  }

  expect from_march(elm(two_rooms()), [enrolled("a", "2026-09-01", "attic")]) fails Defect {
    reason: "child a is in room attic, which it doesn't have",
  }

  expect from_march(elm(two_rooms()), [promised("a", "9999-01-01", "9999-06-01")]) fails Defect {
    reason: "child a is born over a year from now",
  }
}
