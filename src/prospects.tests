import ./adults { Assignment }
import ./cases { Case }
import ./model { World }
import ./openings { outlook }

// Expects the list to be enough, and no more than the center can find. Returns the center as it
// would be with those adults.
fn expect_enough(world: World, assignments: [Assignment]) -> World {
  adults = world.adults_in(assignments)
  var by_day = Map<Date, Int>()
  for (_, date), count in adults { by_day.get_or_insert(date, 0) += count }
  expect by_day.all((_, count) => count <= world.extra_adults)

  staffed = world.staffed(adults)
  expect staffed.first_bad_week() is none
  staffed
}

fn expect_none_to_spare(world: World, assignments: [Assignment]) {
  adults = world.adults_in(assignments)
  for place, count in adults {
    var fewer = copy adults
    fewer[place] = count - 1
    expect world.staffed(fewer).first_bad_week() is not none
  }
}

// Whether these rooms can't all be kept through that week, even if the others have no limits.
fn is_impasse(world: World, week_of: Date, rooms: [Size]) -> Bool {
  unlimited_rooms =
    List.filled_by(world.center.rooms.size, at => Size(at)).filter(at => not rooms.has(at))
  World { ..world, unlimited_rooms }.first_bad_week() is some(monday) and monday <= week_of
}

// What's said has to be true even if a search gave up. Otherwise it has to be the best answer too.
// Returns which kind of case it was.
fn compare_with_model(seed: Int, max_dead_ends: Size) -> Text {
  Case { request, world: unaided, forecast } = cases.draw(seed, is_short_of_staff: true)
  Request { born, days, from, until } = request
  max_adults: Headcount = 1 + seed % 3
  world = World { ..unaided, extra_adults: max_adults }
  ordinary = outlook(forecast, request, 100_000)
  actual = prospect(forecast, request, ordinary, max_adults, max_dead_ends)
  expect actual.is_complete() or max_dead_ends < 100_000
  if ordinary is :too_few_weekdays(_) | :wrong_age {
    expect actual is :not_tried
    return "not tried"
  }

  if actual is :still_overbooked(impasse) {
    Impasse { week_of, rooms } = impasse.value
    expect rooms.is_sorted() and is_impasse(world, week_of, rooms)
    if not actual.is_complete() { return "gave up" }

    expect world.first_bad_week() == week_of
    expect not rooms.any(spare => is_impasse(world, week_of, rooms.filter(room => room != spare)))
    return if rooms.size == 1 { "one room" } else { "several rooms" }
  }

  expect (ordinary is :overbooked(_)) == (actual is :rescued(_, _) | :undecided)
  if actual is :undecided {
    expect not actual.is_complete()
    return "gave up"
  }

  if actual is :rescued(rescue, _) {
    _ = expect_enough(world, rescue.value.assignments)
    if actual.is_complete() { expect_none_to_spare(world, rescue.value.assignments) }
  }

  :searched(start) | :rescued(_, start) = actual else panic("a start is tried for seed {seed}")
  var sooner = world.earliest(born, days, from, until)
  if ordinary is :searched(openings) and openings.asked.offer()?.stay.first_day == sooner?.0 {
    sooner = none
  }

  if start is :impossible { expect sooner is none }
  if actual.is_complete() {
    expect start.offer().map(offer => (offer.stay.first_day, offer.stay.last_day)) == sooner
    expect (start is :impossible) == (sooner is none)
  }

  if start.offer() is some(offer) {
    with_child = world.with_newcomer(offer.stay)
    center = expect_enough(with_child, offer.plan.assignments).center
    World { ..unaided, center }.follow(offer.stay, offer.first_room(), offer.placements())
    if not actual.is_complete() { return "gave up" }

    expect_none_to_spare(with_child, offer.plan.assignments)
    expect outlook(Forecast { ..forecast, center }, request, 100_000) is :searched(again)
      and again.asked.offer()?.stay == offer.stay
  }

  if not actual.is_complete() { return "gave up" }
  kind = if sooner is none { "no start" } else { "start" }
  if actual is :rescued(_, _) { "rescue and {kind}" } else { kind }
}

test "what extra adults open matches the model" {
  set_time_limit(120s)
  var kinds = Map<Text, Int>()
  for seed in 0..300 { kinds.increment(compare_with_model(seed, 100_000)) }
  expected = [
    "start",
    "no start",
    "rescue and start",
    "rescue and no start",
    "one room",
    "several rooms",
  ]
  expect expected.all(kind => (kinds.get(kind) else 0) >= 5)
}

test "a search that gives up still says only what's true" {
  set_time_limit(120s)
  kinds = List.filled_by(300, at => compare_with_model(300 + at, max_dead_ends: 0))
  expect kinds.count(kind => kind == "gave up") >= 10
}
