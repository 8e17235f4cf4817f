import random
import ./calendar { days_after }
import ./cases { Case }
import ./centers { Center, Staffing }
import ./report
import ./children { Booking, Child }
import ./samples { booking, chain_with, date, elm, enrolled, promised, room }

fn request_for(born: Str, days: [Weekday]) -> Request {
  Request { born: date(born), days, from: date("2027-03-01") }
}

fn outlook_at(
  center: Center,
  children: [Child],
  request: Request,
  max_dead_ends: Size = 1_000,
) -> Outlook {
  outlook(
    Forecast(chain_with(center), center, children, date("2027-03-01"), request.born),
    request,
    max_dead_ends,
  )
}

fn start_at(center: Center, children: [Child], request: Request) -> Text {
  :searched(openings) = outlook_at(center, children, request) else panic("the center is searched")
  expect openings.is_complete()
  openings.asked.offer().map(offer => "{offer.stay.first_day}") else "never"
}

test "an empty center offers the first of the asked days on which the child is old enough" {
  var center = elm([room("babies", 3, 24, 1)])
  expect start_at(center, [], request_for("2026-06-01", [:wed, :fri])) == "2027-03-03"
  expect start_at(center, [], request_for("2027-04-08", [:wed, :fri])) == "2027-07-09"
  expect start_at(center, [], Request {
    ..request_for("2026-06-01", [:mon]),
    from: date("2027-05-04"),
  }) == "2027-05-10"

  center.closed = [date("2027-03-03")]
  expect start_at(center, [], request_for("2026-06-01", [:wed, :fri])) == "2027-03-05"
}

test "a place that's free today isn't offered if a baby needs it in spring" {
  center = elm([room("babies", 0, 12, 1), room("toddlers", 12, 24, 1), room("big", 24, 36, 5)])
  baby = enrolled("baby", "2026-05-01", "babies")
  request = request_for("2025-11-01", [:mon, :tue, :wed])
  expect start_at(center, [], request) == "2027-03-01"
  expect start_at(center, [baby], request) == "2027-11-01"

  // It's fine for a family that will have gone by then.
  expect start_at(center, [baby], Request { ..request, until: date("2027-04-30") }) == "2027-03-01"
}

test "leeway opens a place sooner" {
  rooms = [room("babies", 0, 12, 1), room("toddlers", 12, 24, 2)]
  children = [enrolled("a", "2026-05-03", "babies")]
  request = request_for("2026-12-01", [:mon])
  expect start_at(elm(rooms), children, request) == "2027-05-03"
  expect start_at(elm(rooms, early_weeks: 3), children, request) == "2027-04-12"
}

test "a cut in staffing, however late, is part of the forecast" {
  var center = elm([room("all", 0, 60, 5)])
  center.rooms[0].staffing.push(Staffing { from: date("2030-01-01"), adults: [1, 1, 1, 1, 0] })
  expect start_at(center, [], request_for("2026-12-01", [:thu])) == "2027-03-04"
  expect start_at(center, [], request_for("2026-12-01", [:thu, :fri])) == "never"
}

test "a transfer frees a place on the day that it happens" {
  var leaver = enrolled("a", "2026-05-03", "all")
  leaver.bookings.push(Booking { ..booking("oak", [:mon], "2027-04-07"), transfer_from: "elm" })
  expect start_at(elm([room("all", 0, 60, 1)]), [leaver], request_for("2026-12-01", [:tue, :thu]))
    == "2027-04-08"
}

test "a room that's named for a later booking doesn't free the one that the child needs before" {
  center = elm([room("babies", 0, 12, 1), room("toddlers", 12, 24, 5)])
  var baby = promised("a", "2026-11-01", each("2027-02-01", "2027-03-08"))
  baby.bookings.push(Booking { ..booking("elm", [:mon], "2028-01-03"), room: "toddlers" })
  expect start_at(center, [baby], request_for("2026-12-01", [:mon])) == "2027-11-01"
}

test "a child whose booking has been renewed isn't put back among the babies" {
  center = elm([room("babies", 0, 12, 1), room("toddlers", 12, 24, 1)], 8, 8)
  var toddler = enrolled("a", "2026-03-20", "toddlers")
  toddler.bookings[0].last_day = date("2027-02-26")
  toddler.bookings.push(booking("elm", Weekday.all, each("2027-03-01", "2027-03-03")))
  request = Request { ..request_for("2025-10-01", [:wed]), until: date("2027-04-30") }
  expect start_at(center, [toddler], request) == "never"
}

test "a child who's too old for that many weekdays is the wrong age" {
  center = elm([room("all", 0, 24, 1)])
  request = request_for(each("2025-03-01", "2025-03-02"), [:mon, :fri])
  expect outlook_at(center, [], request) is :wrong_age

  // This one is young enough until Tuesday, so only other weekdays are left.
  nearly_two = request_for("2025-03-03", [:mon, :fri])
  expect start_at(center, [], nearly_two) == "never"
  expect sooner_days(center, [], nearly_two) == ["mon,tue 2027-03-01"]
}

test "an overbooked center offers nothing, and says when the trouble comes" {
  center =
    elm([room("babies", 0, 12, 2), room("toddlers", 12, 24, 1), room("big", 24, 60, 9)], 0, 1)
  children = [enrolled("a", "2026-05-03", "babies"), promised("b", "2026-06-07", "2027-04-01")]
  expect outlook_at(center, children, request_for("2024-06-01", [:mon])) is :overbooked(monday)
    and monday == date("2027-06-14")
}

test "a search that gives up says so, and doesn't call the center full" {
  center = elm([room("a", 0, 24, 1), room("b", 0, 24, 1)])
  children = [
    promised("x", "2026-09-01", "2027-03-01", [:mon, :tue]),
    promised("y", "2026-09-01", "2027-03-01", [:tue, :wed]),
    promised("z", "2026-09-01", "2027-03-01", [:wed, :mon]),
  ]
  request = request_for("2026-12-01", [:mon, :wed])
  expect outlook_at(center, children, request, max_dead_ends: 0) is :undecided
  expect outlook_at(center, children[..2], request, max_dead_ends: 0) is :searched(openings)
    and not openings.is_complete()
  expect start_at(center, children[..2], request) == "2028-08-30"
}

fn sooner_days(center: Center, children: [Child], request: Request) -> List<Text> {
  :searched(openings) = outlook_at(center, children, request) else panic("the center is searched")
  openings.sooner.value.map(offer => {
    "{offer.stay.days.map(weekday => weekday.name).join(",")} {offer.stay.first_day}"
  })
}

test "other weekdays are listed by their week, and then by how few days change" {
  var short = enrolled("short", "2026-05-03", "all", [:mon])
  short.bookings[0].last_day = date("2027-03-31")
  children = [enrolled("long", "2026-05-03", "all", [:tue]), short]
  expect sooner_days(elm([room("all", 0, 60, 1)]), children, request_for("2026-12-01", [
    :tue,
    :fri,
  ]))
    == [
      "wed,fri 2027-03-03",
      "thu,fri 2027-03-04",
      "wed,thu 2027-03-03",
      "mon,fri 2027-04-02",
      "mon,wed 2027-03-31",
      "mon,thu 2027-04-01",
    ]
}

test "an earlier day of the same week isn't sooner" {
  expect sooner_days(elm([room("all", 0, 60, 1)]), [], request_for("2026-12-01", [:fri])).is_empty()
}

test "if the asked days never open, any that do are listed" {
  var center = elm([room("all", 0, 60, 1)])
  center.rooms[0].staffing[0].adults = [0, 1, 0, 0, 0]
  expect sooner_days(center, [], request_for("2026-12-01", [:fri])) == ["tue 2027-03-02"]
}

test "if the center is closed on the asked days, the other weekdays are still listed" {
  var center = elm([room("all", 0, 60, 1)])
  center.closed = [date("2027-03-01"), date("2027-03-08")]
  request = Request { ..request_for("2026-12-01", [:mon]), until: date("2027-03-12") }
  expect sooner_days(center, [], request)
    == ["tue 2027-03-02", "wed 2027-03-03", "thu 2027-03-04", "fri 2027-03-05"]
}

// ## Against the model

// Returns which kind of case it was.
fn compare_with_model(seed: Int) -> Text {
  Case { request, world, forecast } = cases.draw(seed)
  Request { born, days, from, until } = request
  actual = outlook(forecast, request, 100_000)
  choices = List
    .filled_by(32, bits => Weekday.all.filter(weekday => (bits >> Int(weekday)) % 2 == 1))
    .filter(other => other.size == days.size)
  if until is some(last_day) {
    (first, open) = world.open_dates(from, last_day)
    if Set.of(open.map(day => day.weekday())).size < days.size {
      expect actual is :too_few_weekdays(reported) and reported == first
      return "too few weekdays"
    }
  }

  if choices.all(other => world.starts(born, other, from, until).is_empty()) {
    expect actual is :wrong_age
    return "wrong age"
  }

  if world.first_bad_week() is some(monday) {
    expect actual is :overbooked(reported) and reported == monday
    return "overbooked"
  }

  :searched(openings) = actual else panic("the model finds nothing wrong with seed {seed}")
  asked = world.earliest(born, days, from, until)
  expect openings.is_complete()
  expect openings.asked.offer().map(offer => (offer.stay.first_day, offer.stay.last_day)) == asked

  // A search that gives up may miss a start, but what it prints is still true.
  hasty = report.section(outlook(forecast, request, 0), days, lists_moves: false)
  if hasty.is_complete {
    expect hasty == report.section(actual, days, lists_moves: false)
  } else {
    expect not hasty.lines[0].starts_with("No place")
    expect asked is none or not hasty.lines[0].ends_with("no lasting start")
  }

  var sooner = Map<List<Weekday>, (Date, Date)>()
  for other in choices {
    stay = world.earliest(born, other, from, until) else continue
    if asked is some((first_day, _)) and stay.0.monday() >= first_day.monday() { continue }
    sooner[other] = stay
  }

  expect openings.sooner.value.size == sooner.size
  expect Map.of(
    openings.sooner.value,
    offer => (offer.stay.days, (offer.stay.first_day, offer.stay.last_day)),
  ) == sooner

  followed: List<Offer?> = [openings.asked.offer(), openings.sooner.value.first()]
  for offer in followed.filter_map(offer => offer) {
    world.follow(offer.stay, offer.first_room(), offer.placements())
  }

  if not sooner.is_empty() { "sooner" } else if asked is none { "full" } else { "open" }
}

test "every answer matches the model's" {
  set_time_limit(120s)
  var kinds = Map<Text, Int>()
  for seed in 0..1_500 { kinds.increment(compare_with_model(seed)) }
  expect ["overbooked", "sooner", "full", "open"].all(kind => (kinds.get(kind) else 0) >= 30)
}

// Asks an empty center with many closed days for a short stay, and returns why it's refused.
fn check_reason(seed: Int) -> Text {
  var rng = random.new(seed), drawn = cases.draw(seed)
  Request { born, days, from, .. } = copy drawn.request
  until = days_after(from, rng.between(0, 16))
  drawn.world.center.closed = from.through(until).filter(_ => rng.chance(0.2))
  forecast = Forecast(drawn.forecast.chain, drawn.world.center, [], drawn.world.today, born)
  actual = outlook(forecast, Request { born, days, from, until }, 1_000)
  line = report.section(actual, days, lists_moves: false).lines[0]

  (first, open) = drawn.world.open_dates(from, until)
  if Set.of(open.map(day => day.weekday())).size < days.size {
    expect line == "No place: the dates asked for have too few open weekdays from {first} on."
    return "weekdays"
  }

  // Age is blamed only when it's what leaves the child too few weekdays.
  of_age = open.filter(day => drawn.world.is_of_age(born, day))
  if Set.of(of_age.map(day => day.weekday())).size < days.size {
    expect line == "No place: it isn't open to a child of that age on the dates asked for."
    return "age"
  }

  expect not line.starts_with("No place")
  "none"
}

test "the reason for refusing a short stay is true" {
  var kinds = Map<Text, Int>()
  for seed in 0..1_000 { kinds.increment(check_reason(seed)) }
  expect ["weekdays", "age", "none"].all(kind => (kinds.get(kind) else 0) >= 50)
}
