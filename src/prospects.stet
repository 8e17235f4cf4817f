// Finds what extra adults would open at one center.
import time { Date }
import ./centers { Headcount }
import ./forecast { Forecast, Plan }
import ./guarantees { is_full_stay, keeps_every_rule, sees_everyone_out, skips_no_day }
import ./offers { Offer, Stay }
import ./openings { Outlook, Request, earliest, first_overbooked_week, possible_stays }
import ./planner { Best, Planner }

pub data Prospect {
  rescue: Plan? = none,  // It keeps the booked children of an overbooked center.
  impasse: Impasse? = none,
  sooner: Offer? = none,
  has_no_sooner_start: Bool = false,  // It's known that there's none.
  is_complete: Bool = true,           // If it's false, a search gave up.
}

// Even with the extra adults, these rooms can't all be kept within their limits through that week.
pub data Impasse { week_of: Date, rooms: List<Size> }

// `ordinary` is the outlook for the same forecast and request. The prospect is empty if the center
// is unknown, or isn't open to the child on enough weekdays.
pub fn prospect(
  forecast: Forecast,
  request: Request,
  ordinary: Outlook,
  max_adults: Headcount,
  max_dead_ends: Size,
) -> Prospect {
  proved require sees_everyone_out(forecast, request.born)
  spec allowed = Forecast { ..forecast, max_extra_adults: max_adults }

  // The start is for the family's child, weekdays and dates, and leaves out nobody who's booked.
  claim if result.sooner is some(offer) {
    offer.builds_on(allowed)
      and offer.stay.days == request.days
      and is_full_stay(forecast, request, offer.stay)
  }

  claim if result.sooner is some(offer) and ordinary is :searched(openings) {
    if openings.asked.offer() is some(asked) { offer.stay.first_day < asked.stay.first_day }
  }

  claim if result.rescue is some(plan) { keeps_every_rule(allowed, plan) }

  var planner = Planner(forecast, max_dead_ends, :sum)
  var stays = possible_stays(forecast, request, request.days)
  match ordinary {
    :too_few_weekdays(_) | :wrong_age | :undecided => Prospect {}
    :overbooked(_) => {
      planner.allow_extra_adults(max_adults)
      when_overbooked(planner, stays)
    }
    :searched(openings) => {
      if openings.asked.offer() is some(asked) {
        stays.retain(stay => stay.first_day < asked.stay.first_day)
      }

      // Beginning from a plan that needs nobody leaves less to trim.
      if planner.search(forecast.weeks.size) is :found(plan) { planner.start_from(plan) }
      planner.allow_extra_adults(max_adults)
      first_start(planner, stays)
    }
  }
}

fn when_overbooked(take planner: Planner, stays: [Stay]) -> Prospect {
  spec booked = old planner.forecast
  proved require skips_no_day(booked.weeks, booked.today, booked.center.closed)
  claim if result.sooner is some(offer) { offer.builds_on(booked) and stays.has(offer.stay) }
  claim if result.rescue is some(plan) { keeps_every_rule(booked, plan) }

  rescue = match planner.search(planner.forecast.weeks.size) {
    :found(plan) => (copy planner).trim(plan)
    :impossible => return still_overbooked(planner)
    :gave_up => return Prospect { is_complete: false }
  }

  if not planner.forecast.is_workable(rescue.value) {
    panic("the search found a plan that breaks a rule")
  }

  planner.start_from(rescue.value)
  start = first_start(planner, stays)
  Prospect { ..start, rescue: rescue.value, is_complete: rescue.is_complete and start.is_complete }
}

// Lifts the limits of one room after another, and names those whose lifting would end the trouble.
fn still_overbooked(take planner: Planner) -> Prospect {
  week = first_overbooked_week(planner)
  var rooms = List<Size>(), is_complete = week.is_complete
  for room in 0..planner.forecast.center.rooms.size {
    var trial = copy planner
    trial.lift_limits(room)
    search = trial.search(week.value + 1)
    if search is :impossible { planner = trial } else { rooms.push(room) }
    if search is :gave_up { is_complete = false }
  }

  Prospect {
    impasse: Impasse { week_of: planner.forecast.weeks[week.value].monday, rooms },
    is_complete,
  }
}

fn first_start(planner: Planner, stays: [Stay]) -> Prospect {
  spec booked = planner.forecast
  proved require skips_no_day(booked.weeks, booked.today, booked.center.closed)
  claim if result.sooner is some(offer) { offer.builds_on(booked) and stays.has(offer.stay) }

  start = earliest(planner, stays)
  :found(Best { value: offer, is_complete }) = start else return Prospect {
    has_no_sooner_start: start is :impossible,
    is_complete: start.is_complete(),
  }

  var trial = copy planner
  trial.add(offer.stay.as_child(planner.forecast.center.id))
  trimmed = trial.trim(offer.plan)
  Prospect {
    sooner: Offer(planner.forecast, offer.stay, trimmed.value),
    is_complete: is_complete and trimmed.is_complete,
  }
}
