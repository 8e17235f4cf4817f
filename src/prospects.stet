// Finds what extra adults would open at one center.
import time { Date }
import ./centers { Headcount }
import ./forecast { Forecast, Plan }
import ./guarantees { is_full_stay, keeps_every_rule, sees_everyone_out, skips_no_day }
import ./offers { Offer, Stay }
import ./openings { Outlook, Request, Start, earliest, first_overbooked_week, possible_stays }
import ./planner { Best, Planner }

// Each start is one that needs the extra adults, and is sooner than any ordinary offer.
pub type Prospect =
  | not_tried  // The center is unknown, or isn't open to the child on enough weekdays.
  | searched(start: Start)  // Its own staff can keep the booked children.
  | rescued(rescue: Best<Plan>, start: Start)  // They can't, but that plan does.
  | still_overbooked(Best<Impasse>)  // No plan does.
  | undecided  // The search gave up before it knew whether one does.

pub fn Prospect.is_complete(self) -> Bool {
  match self {
    :not_tried => true
    :searched(start) => start.is_complete()
    :rescued(rescue, start) => rescue.is_complete and start.is_complete()
    :still_overbooked(impasse) => impasse.is_complete
    :undecided => false
  }
}

spec fn Prospect.offer(self) -> Offer? {
  if self is :searched(start) | :rescued(_, start) { start.offer() } else { none }
}

// Even with the extra adults, these rooms can't all be kept within their limits through that week.
pub data Impasse { week_of: Date, rooms: List<Size> }

// `ordinary` is the outlook for the same forecast and request.
pub fn prospect(
  forecast: Forecast,
  request: Request,
  ordinary: Outlook,
  max_adults: Headcount,
  max_dead_ends: Size,
) -> Prospect {
  proved require sees_everyone_out(forecast, request.born)
  spec allowed = Forecast { ..forecast, max_extra_adults: max_adults }

  // The start is for the family's child, weekdays and dates, and leaves out nobody who's booked.
  claim if result.offer() is some(offer) {
    offer.builds_on(allowed)
      and offer.stay.days == request.days
      and is_full_stay(forecast, request, offer.stay)
  }

  claim if result.offer() is some(offer) and ordinary is :searched(openings) {
    if openings.asked.offer() is some(asked) { offer.stay.first_day < asked.stay.first_day }
  }

  claim if result is :rescued(rescue, _) { keeps_every_rule(allowed, rescue.value) }

  var planner = Planner(forecast, max_dead_ends, :sum)
  var stays = possible_stays(forecast, request, request.days)
  match ordinary {
    :too_few_weekdays(_) | :wrong_age | :undecided => :not_tried
    :overbooked(_) => {
      planner.allow_extra_adults(max_adults)
      when_overbooked(planner, stays)
    }
    :searched(openings) => {
      if openings.asked.offer() is some(asked) {
        stays.retain(stay => stay.first_day < asked.stay.first_day)
      }

      // Beginning from a plan that needs nobody leaves less to trim.
      if planner.search(forecast.weeks.size) is :found(plan) { planner.start_from(plan) }
      planner.allow_extra_adults(max_adults)
      :searched(first_start(planner, stays))
    }
  }
}

fn when_overbooked(take planner: Planner, stays: [Stay]) -> Prospect {
  spec booked = old planner.forecast
  proved require skips_no_day(booked.weeks, booked.today, booked.center.closed)
  claim if result.offer() is some(offer) { offer.builds_on(booked) and stays.has(offer.stay) }
  claim if result is :rescued(rescue, _) { keeps_every_rule(booked, rescue.value) }

  rescue = match planner.search(planner.forecast.weeks.size) {
    :found(plan) => (copy planner).trim(plan)
    :impossible => return :still_overbooked(find_impasse(planner))
    :gave_up => return :undecided
  }

  if not planner.forecast.is_workable(rescue.value) {
    panic("the search found a plan that breaks a rule")
  }

  planner.start_from(rescue.value)
  :rescued(rescue, first_start(planner, stays))
}

// Lifts the limits of one room after another, and names those whose lifting would end the trouble.
fn find_impasse(take planner: Planner) -> Best<Impasse> {
  week = first_overbooked_week(planner)
  var rooms = List<Size>(), is_complete = week.is_complete
  for room in 0..planner.forecast.center.rooms.size {
    var trial = copy planner
    trial.lift_limits(room)
    search = trial.search(week.value + 1)
    if search is :impossible { planner = trial } else { rooms.push(room) }
    if search is :gave_up { is_complete = false }
  }

  Best { value: Impasse { week_of: planner.forecast.weeks[week.value].monday, rooms }, is_complete }
}

// Finds the earliest start, and trims its list of adults.
fn first_start(planner: Planner, stays: [Stay]) -> Start {
  spec booked = planner.forecast
  proved require skips_no_day(booked.weeks, booked.today, booked.center.closed)
  claim if result.offer() is some(offer) { offer.builds_on(booked) and stays.has(offer.stay) }

  start = earliest(planner, stays)
  :found(Best { value: offer, is_complete }) = start else return start

  var trial = copy planner
  trial.add(offer.stay.as_child(planner.forecast.center.id))
  trimmed = trial.trim(offer.plan)
  :found(Best {
    value: Offer(planner.forecast, offer.stay, trimmed.value),
    is_complete: is_complete and trimmed.is_complete,
  })
}
