import ./defects
import ./samples { date, elm, room }

test "a room's places follow its capacity and the staffing that's in force" {
  babies = Room {
    ..room("babies", 0, 12, 10),
    children_per_adult: 4,
    staffing: [
      Staffing { from: date("2027-03-10"), adults: [1, 1, 1, 1, 0] },
      Staffing { from: date("2027-03-01"), adults: [2, 3, 2, 2, 2] },
    ],
  }

  expect babies.places_on(date("2027-02-26")) == 0
  expect babies.places_on(date("2027-03-01")) == 8
  expect babies.places_on(date("2027-03-06")) == 0
  expect babies.places_on(date("2027-03-09")) == 10
  expect babies.places_on(date("2027-03-10")) == 4
  expect babies.places_on(date("2031-03-07")) == 0

  // An extra adult counts even in an unstaffed room, but adds no space.
  expect babies.places_on(date("2027-02-26"), extra_adults: 1) == 4
  expect babies.places_on(date("2027-03-10"), extra_adults: 1) == 8
  expect babies.places_on(date("2027-03-10"), extra_adults: 2) == 10
}

test "leeway is counted from the day that a child reaches the age limit" {
  leeway = Leeway { early_weeks: 2, late_weeks: 1 }
  (babies, toddlers) = (room("a", 0, 12, 1).ages, room("b", 12, 24, 1).ages)
  expect leeway.is_old_enough(toddlers, date("2026-03-15"), date("2027-03-01"))
  expect not leeway.is_old_enough(toddlers, date("2026-03-16"), date("2027-03-01"))
  expect leeway.is_too_old(babies, date("2026-03-15"), date("2027-03-22"))
  expect not leeway.is_too_old(babies, date("2026-03-16"), date("2027-03-22"))
}

test "rooms for the same ages are one stage, and stages may overlap" {
  center = elm([room("b", 12, 36, 1), room("a", 0, 18, 1), room("c", 12, 36, 1)])
  expect center.stages().map(ages => Int(ages.from_months)) == [0, 12]
  expect defects.in_rooms(center) is none
}

test "nearby centers come nearest first" {
  centers = [("far", 45.1), ("mid", 44.95), ("near", 45.01)].map(((id, latitude)) => {
    Center { ..elm([]), id, location: Location { latitude, longitude: -93.0 } }
  })

  expect nearby(centers, elm([]).location, 10.0).map(center => center.id) == ["near", "mid"]
}
