import ./samples { chain_with, date, elm, enrolled, promised, room }
import ./adults { Assignment }
import ./centers { Center }

fn plan_for(center: Center, children: [Child], max_extra_adults: Headcount = 0) -> Plan? {
  var forecast =
    Forecast(chain_with(center), center, children, date("2027-03-01"), date("2026-01-01"))
  forecast.max_extra_adults = max_extra_adults
  match Planner(forecast, 1_000, each(Lesson.all)).search(forecast.weeks.size) {
    :found(plan) => {
      expect forecast.is_workable(plan)
      plan
    }
    :impossible => none
    :gave_up => panic("these plans are easy")
  }
}

// Shows each child's room in the first five weeks.
fn first_weeks(center: Center, children: [Child]) -> List<Text>? {
  (try plan_for(center, children)).rooms.map(path => path[..5].map(at => "{at}").join(""))
}

test "with room to spare, a child moves on the first Monday at the new age" {
  center = elm([room("babies", 0, 12, 5), room("toddlers", 12, 24, 5)], 4, 4)
  expect first_weeks(center, [enrolled("a", "2026-03-10", "babies")]) == ["00111"]
}

test "a child moves early to make way for a promised start" {
  rooms = [room("babies", 0, 12, 1), room("toddlers", 12, 24, 1)]
  children = [enrolled("a", "2026-03-22", "babies"), promised("b", "2026-12-01", "2027-03-08")]
  expect plan_for(elm(rooms, early_weeks: 1), children) is none

  roomy = [rooms[0], room("toddlers", 12, 24, 2)]
  expect first_weeks(elm(roomy, early_weeks: 2), children) == ["01111", "00000"]
}

test "a child moves late to wait for a place" {
  rooms = [room("babies", 0, 12, 1), room("toddlers", 12, 24, 1)]
  children = [enrolled("a", "2026-03-08", "babies"), enrolled("b", "2025-03-22", "toddlers")]
  expect plan_for(elm(rooms, late_weeks: 1), children) is none
  expect first_weeks(elm(rooms, late_weeks: 2), children) == ["00011", "11111"]
}

test "it moves the child whose days fit, even if another is older" {
  center = elm([room("babies", 0, 12, 2), room("toddlers", 12, 14, 1)], 9, 30)
  children = [
    enrolled("older", "2026-04-01", "babies", [:mon, :tue]),
    enrolled("younger", "2026-04-20", "babies", [:mon, :wed]),
    enrolled("toddler", "2026-02-01", "toddlers", [:tue]),
    promised("new", "2026-12-01", "2027-03-01", [:mon]),
  ]
  expect first_weeks(center, children) == ["00000", "11111", "11111", "00000"]
}

test "two rooms for the same ages aren't one big room" {
  center = elm([room("a", 0, 24, 1), room("b", 0, 24, 1)])
  children = [
    promised("x", "2026-09-01", "2027-03-01", [:mon, :tue]),
    promised("y", "2026-09-01", "2027-03-01", [:tue, :wed]),
    promised("z", "2026-09-01", "2027-03-01", [:wed, :mon]),
  ]
  expect plan_for(center, children[..2]) is not none

  // No day has more than two children, but each pair of them needs different rooms.
  expect plan_for(center, children) is none
}

// Each room has no staff, and needs an adult for every child.
fn unstaffed(take center: Center) -> Center {
  for edit each_room in center.rooms {
    (each_room.staffing, each_room.children_per_adult) = ([], 1)
  }

  center
}

test "the extra adults are shared among the rooms, afresh on each day" {
  center = unstaffed(elm([room("babies", 0, 12, 2), room("toddlers", 12, 24, 2)]))
  baby = enrolled("a", "2026-09-01", "babies", [:mon, :tue])
  expect plan_for(center, [baby, enrolled("b", "2026-01-01", "toddlers", [:wed])], 1) is not none

  children = [baby, enrolled("b", "2026-01-01", "toddlers", [:tue])]
  expect plan_for(center, children, 1) is none
  expect plan_for(center, children, 2) is not none
}

test "no number of adults makes up for space, or for a room in which they can have no children" {
  var center = unstaffed(elm([room("all", 0, 24, 1)]))
  children = [enrolled("a", "2026-09-01", "all"), enrolled("b", "2026-09-01", "all")]
  expect plan_for(center, children[..1], 10_000) is not none
  expect plan_for(center, children, 10_000) is none

  center.rooms[0].children_per_adult = 0
  expect plan_for(center, children[..1], 10_000) is none
}

test "children are put together if that lets one adult have them all" {
  var center = unstaffed(elm([room("a", 0, 24, 2), room("b", 0, 24, 2)]))
  center.rooms[1].children_per_adult = 2
  children = [promised("x", "2026-01-01", "2027-03-01"), promised("y", "2026-01-01", "2027-03-01")]
  expect plan_for(center, children, 1)?.assignments == [
    Assignment {
      room: 1,
      adults: [1; 5],
      first_day: date("2027-03-01"),
      last_day: date("2027-12-31"),
    },
  ]
}

test "trimming moves a child early if that saves an adult" {
  var center = elm([room("babies", 0, 12, 2), room("toddlers", 12, 24, 2)], early_weeks: 2)
  center.rooms[0].children_per_adult = 1
  children = [enrolled("a", "2026-03-22", "babies", [:tue]), enrolled("b", "2026-09-01", "babies")]
  forecast = Forecast(chain_with(center), center, children, date("2027-03-01"), date("2026-01-01"))
  var planner = Planner(forecast, 1_000, :sum)
  planner.allow_extra_adults(1)
  :found(plan) = planner.search(forecast.weeks.size) else panic("one adult is enough")
  first = Assignment {
    room: 0,
    adults: [0, 1, 0, 0, 0],
    first_day: date("2027-03-02"),
    last_day: date("2027-03-02"),
  }

  expect plan.assignments == [Assignment { ..first, last_day: date("2027-03-16") }]

  Best { value: trimmed, is_complete } = planner.trim(plan)
  expect trimmed.assignments == [first] and is_complete and planner.forecast.is_workable(trimmed)
}

test "there's one second try, and none if the effort has been lowered" {
  center = elm([room("all", 0, 24, 1)])
  forecast = Forecast(chain_with(center), center, [], date("2027-03-01"), date("2026-01-01"))
  var usual = Planner(forecast, 100_000), hasty = Planner(forecast, 99_999)
  expect usual.try_harder() and usual.lesson == :sum
  expect not usual.try_harder() and not hasty.try_harder() and hasty.lesson == :clause
}

// Says which method an attempt used.
data Attempt { lesson: Lesson, is_settled: Bool }

Attempt is Outcome {
  fn is_complete(self) -> Bool { @is_settled }
}

test "a second try only follows an incomplete first one, and only counts if it's complete" {
  center = elm([room("all", 0, 24, 1)])
  forecast = Forecast(chain_with(center), center, [], date("2027-03-01"), date("2026-01-01"))
  (first_settles, second_settles) = (each(false, true), each(false, true))
  var planner = Planner(forecast, 100_000)
  kept = planner.with_second_try(tried => Attempt {
    lesson: tried.lesson,
    is_settled: if tried.lesson == :clause { first_settles } else { second_settles },
  })

  expect (kept.lesson == :sum) == (second_settles and not first_settles)
  expect (planner.lesson == :clause) == first_settles
}
