// Finds what extra adults would open at one center.
import ./centers { Headcount }
import ./forecast { Forecast }
import ./guarantees { is_full_stay, sees_everyone_out, skips_no_day }
import ./offers { Offer, Stay }
import ./openings { Outlook, Request, earliest, possible_stays }
import ./planner { Planner }

pub data Prospect {
  sooner: Offer? = none,
  has_no_sooner_start: Bool = false,  // It's known that there's none.
  is_complete: Bool = true,           // If it's false, a search gave up.
}

// `ordinary` is the outlook for the same forecast and request. The prospect is empty if the center
// is unknown, or isn't open to the child.
pub fn prospect(
  forecast: Forecast,
  request: Request,
  ordinary: Outlook,
  max_adults: Headcount,
  max_dead_ends: Size,
) -> Prospect {
  proved require sees_everyone_out(forecast, request.born)
  spec allowed = Forecast { ..forecast, max_extra_adults: max_adults }

  // The start is for the family's child, weekdays and dates, and leaves out nobody who's booked.
  claim if result.sooner is some(offer) {
    offer.builds_on(allowed)
      and offer.stay.days == request.days
      and is_full_stay(forecast, request, offer.stay)
  }

  claim if result.sooner is some(offer) and ordinary is :searched(openings) {
    if openings.asked is some(asked) { offer.stay.first_day < asked.stay.first_day }
  }

  :searched(openings) = ordinary else return Prospect {}
  var stays = possible_stays(forecast, request, request.days)
  if openings.asked is some(asked) { stays.retain(stay => stay.first_day < asked.stay.first_day) }

  // Beginning from a plan that needs nobody leaves less to trim.
  var planner = Planner(forecast, max_dead_ends)
  if planner.search(forecast.weeks.size) is :found(plan) { planner.start_from(plan) }
  planner.allow_extra_adults(max_adults)
  first_start(planner, stays)
}

fn first_start(planner: Planner, stays: [Stay]) -> Prospect {
  spec booked = planner.forecast
  proved require skips_no_day(booked.weeks, booked.today, booked.center.closed)
  claim if result.sooner is some(offer) { offer.builds_on(booked) and stays.has(offer.stay) }

  (found, is_earliest) = earliest(planner, stays)
  offer = found else return Prospect { has_no_sooner_start: is_earliest, is_complete: is_earliest }

  var trial = copy planner
  trial.add(offer.stay.as_child(planner.forecast.center.id))
  (plan, is_trimmed) = trial.trim(offer.plan)
  Prospect {
    sooner: Offer(planner.forecast, offer.stay, plan),
    is_complete: is_earliest and is_trimmed,
  }
}
