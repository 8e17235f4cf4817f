import ./cases { Case }
import ./centers { Center, Staffing }
import ./children { Booking, Child }
import ./forecast { Forecast }
import ./openings { Openings, Request, outlook }
import ./planner { Best }
import ./report
import ./samples { booking, chain_with, date, elm, enrolled, promised, room }

// Today is Monday 2027-03-01. The family starts on Monday 2027-03-15, and wants only Mondays.
// Returns the visits as days of March.
fn visits_at(center: Center, children: [Child], born: Str, count: VisitCount = 10) -> List<Int> {
  request = Request { born: date(born), days: [:mon], from: date("2027-03-15") }
  forecast = Forecast(chain_with(center), center, children, date("2027-03-01"), request.born)
  :searched(openings) = outlook(forecast, request, 1_000) else panic("the center is searched")
  offer = openings.asked.offer() else panic("there's a place")
  expect offer.stay.first_day == request.from
  visit_days(offer, count).map(visit => Int(visit.day))
}

test "visits are on the latest open days before the start, whatever the weekday" {
  var center = elm([room("all", 0, 24, 1)])
  expect visits_at(center, [], "2026-12-01") == [1, 2, 3, 4, 5, 8, 9, 10, 11, 12]
  expect visits_at(center, [], "2026-12-01", count: 2) == [11, 12]

  center.closed = [date("2027-03-11")]
  expect visits_at(center, [], "2026-12-01", count: 2) == [10, 12]
}

test "leeway doesn't let a child visit before they can join the center, or before they're born" {
  expect visits_at(elm([room("babies", 3, 24, 1)], early_weeks: 8), [], "2026-12-10")
    == [10, 11, 12]
  expect visits_at(elm([room("babies", 0, 24, 1)], early_weeks: 8), [], "2027-03-12") == [12]
}

test "a child visits an older room from the Monday on which they could start in it" {
  rooms = [room("babies", 0, 12, 1), room("toddlers", 12, 24, 1)]
  expect visits_at(elm(rooms), [], "2026-03-10").is_empty()
  expect visits_at(elm(rooms, early_weeks: 1), [], "2026-03-10") == [8, 9, 10, 11, 12]
}

test "a day on which the room is full is passed over, even if another room has space" {
  center = elm([room("babies", 0, 12, 1), room("toddlers", 12, 24, 5)])
  baby = enrolled("a", "2026-10-01", "babies", [:wed, :fri])
  expect visits_at(center, [baby], "2026-12-01", count: 4) == [4, 8, 9, 11]
}

test "a day on which the room has too few adults, or none, is passed over" {
  var center = elm([room("all", 0, 24, 5)])
  center.rooms[0].children_per_adult = 1
  center.rooms[0].staffing = [Staffing { from: date("2027-03-08"), adults: [1, 2, 1, 0, 1] }]
  baby = promised("a", "2026-10-01", "2027-03-08", [:tue, :wed])
  expect visits_at(center, [baby], "2026-12-01") == [8, 9, 12]
}

test "a visit takes no day from a child who's promised a start, moves up or hasn't yet transferred" {
  center = elm([room("babies", 0, 12, 1), room("toddlers", 12, 24, 1), room("big", 24, 36, 5)])
  starter = promised("starter", "2026-01-01", "2027-03-09", [:tue])
  mover = enrolled("mover", "2026-03-05", "babies", [:wed])
  var leaver = enrolled("leaver", "2026-01-01", "toddlers", [:thu])
  leaver.bookings.push(Booking { ..booking("oak", [:thu], "2027-03-11"), transfer_from: "elm" })
  expect visits_at(center, [starter, mover, leaver], "2026-01-01") == [1, 2, 3, 5, 8, 11, 12]
}

test "a child who's waiting for a place to come free gets no visits" {
  var leaver = enrolled("a", "2026-10-01", "all")
  leaver.bookings[0].last_day = date("2027-03-12")
  expect visits_at(elm([room("all", 0, 24, 1)]), [leaver], "2026-12-01").is_empty()
}

// ## Against the model

// Returns which kind of case it was.
fn compare_with_model(seed: Int, max_dead_ends: Size) -> Text {
  Case { request, world, forecast } = cases.draw(seed, is_short_of_staff: seed % 3 == 0)
  count: VisitCount = 1 + seed % 10
  actual = outlook(forecast, request, max_dead_ends)
  plain = report.section(actual, request.days, lists_moves: true)
  var section = copy plain
  section.add_visits(actual, count)
  :searched(Openings { asked: :found(Best { value: offer, .. }), .. }) = actual else {
    expect section == plain
    return "no offer"
  }

  line = section.lines.remove(1)
  expect section == plain

  (visits, was_full) = world.visits(offer.stay, offer.first_room(), offer.placements(), count)
  expect visit_days(offer, count) == visits
  expect (line == "  No days for visits.") == visits.is_empty()
  if was_full { return "full" }
  if visits.is_empty() { "none" } else if visits.size < count { "fewer" } else { "all" }
}

test "visits match the model's, and add only their own line, even if the search gives up" {
  set_time_limit(120s)
  max_dead_ends: Size = each(0, 100_000)
  var kinds = Map<Text, Int>()
  for seed in 0..1_000 { kinds.increment(compare_with_model(seed, max_dead_ends)) }
  expect ["no offer", "full", "none", "fewer", "all"].all(kind => (kinds.get(kind) else 0) >= 30)
}
