import ./samples { chain_with, date, elm, enrolled, promised, room }
import ./centers { Center }

fn plan_for(center: Center, children: [Child]) -> Plan? {
  forecast = Forecast(chain_with(center), center, children, date("2027-03-01"), date("2026-01-01"))
  match Planner(forecast, 1_000).search(forecast.weeks.size) {
    :found(plan) => {
      expect forecast.is_workable(plan)
      plan
    }
    :impossible => none
    :gave_up => panic("these plans are easy")
  }
}

// Shows each child's room in the first five weeks.
fn first_weeks(center: Center, children: [Child]) -> List<Text>? {
  (try plan_for(center, children)).rooms.map(path => path[..5].map(at => "{at}").join(""))
}

test "with room to spare, a child moves on the first Monday at the new age" {
  center = elm([room("babies", 0, 12, 5), room("toddlers", 12, 24, 5)], 4, 4)
  expect first_weeks(center, [enrolled("a", "2026-03-10", "babies")]) == ["00111"]
}

test "a child moves early to make way for a promised start" {
  rooms = [room("babies", 0, 12, 1), room("toddlers", 12, 24, 1)]
  children = [enrolled("a", "2026-03-22", "babies"), promised("b", "2026-12-01", "2027-03-08")]
  expect plan_for(elm(rooms, early_weeks: 1), children) is none

  roomy = [rooms[0], room("toddlers", 12, 24, 2)]
  expect first_weeks(elm(roomy, early_weeks: 2), children) == ["01111", "00000"]
}

test "a child moves late to wait for a place" {
  rooms = [room("babies", 0, 12, 1), room("toddlers", 12, 24, 1)]
  children = [enrolled("a", "2026-03-08", "babies"), enrolled("b", "2025-03-22", "toddlers")]
  expect plan_for(elm(rooms, late_weeks: 1), children) is none
  expect first_weeks(elm(rooms, late_weeks: 2), children) == ["00011", "11111"]
}

test "it moves the child whose days fit, even if another is older" {
  center = elm([room("babies", 0, 12, 2), room("toddlers", 12, 14, 1)], 9, 30)
  children = [
    enrolled("older", "2026-04-01", "babies", [:mon, :tue]),
    enrolled("younger", "2026-04-20", "babies", [:mon, :wed]),
    enrolled("toddler", "2026-02-01", "toddlers", [:tue]),
    promised("new", "2026-12-01", "2027-03-01", [:mon]),
  ]
  expect first_weeks(center, children) == ["00000", "11111", "11111", "00000"]
}

test "two rooms for the same ages aren't one big room" {
  center = elm([room("a", 0, 24, 1), room("b", 0, 24, 1)])
  children = [
    promised("x", "2026-09-01", "2027-03-01", [:mon, :tue]),
    promised("y", "2026-09-01", "2027-03-01", [:tue, :wed]),
    promised("z", "2026-09-01", "2027-03-01", [:wed, :mon]),
  ]
  expect plan_for(center, children[..2]) is not none

  // No day has more than two children, but each pair of them needs different rooms.
  expect plan_for(center, children) is none
}
