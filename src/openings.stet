// Finds a family's earliest lasting start at one center.
import time { Date, epoch_day }
import ./calendar { Weekday, falls_on, first_monday, open_weekdays, weekday_choices }
import ./forecast { Forecast, Plan }
import ./guarantees {
  is_full_stay, is_in_order, is_wanted, is_week_from, monday_of_week, sees_everyone_out,
  skips_no_day,
}
import ./offers { Offer, Stay }
import ./planner { Best, Outcome, Planner }

// No weekday is in `days` twice.
pub data Request { born: Date, days: List<Weekday>, from: Date, until: Date? = none }

pub type Outlook =
  | searched(Openings)
  | too_few_weekdays(from: Date)  // The center isn't open on enough of them when care is wanted.
  | wrong_age                     // It is, but the child is the wrong age for too many.
  | overbooked(by_week_of: Date)  // The children who are already booked can't all be kept.
  | undecided                     // The search gave up before it knew whether they can.

pub data Openings {
  asked: Start,               // On the weekdays that were asked for.
  sooner: Best<List<Offer>>,  // On as many other weekdays, the soonest first.
}

pub fn Openings.is_complete(self) -> Bool { @asked.is_complete() and @sooner.is_complete }

// What came of the search for the first of some stays that fits.
pub type Start =
  | found(Best<Offer>)
  | impossible  // It's known that none of them does.
  | gave_up     // None was found, but one may fit.

pub fn Start.offer(self) -> read Offer? {
  // Other claims speak of an offer through this, so it mustn't hide one from them.
  claim match self {
    :found(best) => result is some(offer) and identical(offer, best.value)
    :impossible | :gave_up => result is none
  }

  :found(best) = self else return none
  best.value
}

pub Start is Outcome {
  fn is_complete(self) -> Bool {
    match self {
      :found(best) => best.is_complete
      :impossible => true
      :gave_up => false
    }
  }
}

// Scheduling is hard in general, so each search gives up after `max_dead_ends`. Any answer that
// this leaves in doubt says so.
pub fn outlook(forecast: Forecast, request: Request, max_dead_ends: Size) -> Outlook {
  proved require sees_everyone_out(forecast, request.born)

  // No offer is made by leaving out a child who's booked, or a week of the forecast.
  claim if result is :searched(found) {
    (if found.asked.offer() is some(offer) { offer.builds_on(forecast) })
      and every offer in found.sooner.value { offer.builds_on(forecast) }
  }

  // Each offer is for the family's child and dates, on the weekdays asked for or as many others.
  claim if result is :searched(found) {
    (if found.asked.offer() is some(offer) {
      offer.stay.days == request.days and is_full_stay(forecast, request, offer.stay)
    })
      and every offer in found.sooner.value {
        offer.stay.days.size == request.days.size and is_full_stay(forecast, request, offer.stay)
      }
  }

  if refusal(forecast, request) is some(refused) { return refused }

  var planner = Planner(forecast, max_dead_ends)
  match planner.with_second_try(tried => tried.search(forecast.weeks.size)) {
    :found(plan) => planner.start_from(plan)
    :impossible => return :overbooked(forecast.weeks[first_overbooked_week(planner).value].monday)
    :gave_up => return :undecided
  }

  stays = possible_stays(forecast, request, request.days)
  asked = planner.with_second_try(tried => earliest(tried, stays))
  :searched(Openings { sooner: alternatives(planner, request, asked), asked })
}

// Returns why the family couldn't come on that many weekdays even if the center were empty.
fn refusal(forecast: Forecast, request: Request) -> Outlook? {
  proved require sees_everyone_out(forecast, request.born)

  from = max(request.from, first_monday(forecast.today))
  if request.until is some(until)
      and open_weekdays(from, until, forecast.center.closed) < request.days.size {
    return :too_few_weekdays(from)
  }

  choices = weekday_choices(request.days.size)
  if choices.all(days => possible_stays(forecast, request, days).is_empty()) { return :wrong_age }
  none
}

// An alternative has to begin in an earlier week. Otherwise a family that asked for Fridays would
// always be told that Mondays open sooner.
fn alternatives(planner: Planner, request: Request, asked: Start) -> Best<List<Offer>> {
  proved require sees_everyone_out(planner.forecast, request.born)
  claim every offer in result.value { offer.builds_on(planner.forecast) }
  claim every offer in result.value {
    offer.stay.days.size == request.days.size
      and is_full_stay(planner.forecast, request, offer.stay)
  }

  asked_week = asked.offer().map(offer => offer.stay.first_day.monday())
  var offers = List<Offer>(), is_complete = true
  for days in weekday_choices(request.days.size) {
    if changed_days(request, days) == 0 { continue }

    var stays = possible_stays(planner.forecast, request, days)
    if asked_week is some(monday) { stays.retain(stay => stay.first_day < monday) }
    start = earliest(planner, stays)
    if not start.is_complete() { is_complete = false }
    if take start is :found(best) { offers.push(best.value) }
  }

  offers.sort_by(offer => (offer.stay.first_day.monday(), changed_days(request, offer.stay.days)))
  Best { value: offers, is_complete }
}

fn changed_days(request: Request, days: [Weekday]) -> Int {
  days.count(weekday => not request.days.has(weekday))
}

// Lists the stays that the family could take on these weekdays if there were room, earliest first.
// They all end on the same day, and each has every one of the weekdays at least once.
pub fn possible_stays(forecast: Forecast, request: Request, days: [Weekday]) -> List<Stay> {
  proved require sees_everyone_out(forecast, request.born)
  claim every stay in result { stay.days == days and is_full_stay(forecast, request, stay) }

  dates = wanted_dates(forecast, request, days)
  last_day = dates.last() else return []

  var stays = List<Stay>()
  for at, first_day in dates {
    invariant every stay in stays { stay.days == days and is_full_stay(forecast, request, stay) }

    if not days.all(weekday => dates[at..].any(date => falls_on(date, [weekday]))) { break }
    prove every date in dates[at..] {
      first_day <= date and is_wanted(forecast, request, days, date)
    }

    stays.push(Stay { born: request.born, days, first_day, last_day })
  }

  stays
}

fn wanted_dates(forecast: Forecast, request: Request, days: [Weekday]) -> List<Date> {
  proved require sees_everyone_out(forecast, request.born)
  claim every date: Date { result.has(date) == is_wanted(forecast, request, days, date) }
  claim is_in_order(result)

  var dates = List<Date>()
  for at in 0..forecast.weeks.size {
    invariant every date: Date {
      dates.has(date)
        == (is_wanted(forecast, request, days, date)
          and epoch_day(date) < monday_of_week(forecast.today, at))
    }

    dates.append(wanted_in_week(forecast, request, days, at))
  }

  prove every date: Date {
    if is_wanted(forecast, request, days, date) {
      epoch_day(date) < monday_of_week(forecast.today, forecast.weeks.size)
    }
  }

  dates
}

fn wanted_in_week(forecast: Forecast, request: Request, days: [Weekday], at: Size) -> List<Date> {
  proved require at < forecast.weeks.size
    and skips_no_day(forecast.weeks, forecast.today, forecast.center.closed)
  claim is_in_order(result)
  claim every date: Date {
    result.has(date)
      == (is_wanted(forecast, request, days, date)
        and monday_of_week(forecast.today, at)
          <= epoch_day(date)
          < monday_of_week(forecast.today, at + 1))
  }

  week = forecast.weeks[at]
  prove is_week_from(week, monday_of_week(forecast.today, at), forecast.center.closed)
  week.open_days.filter(date => falls_on(date, days) and wants_care(forecast, request, date))
}

// Whether the family wants care on that date, and the center takes a child of that age.
fn wants_care(forecast: Forecast, request: Request, date: Date) -> Bool {
  if date < request.from or (request.until is some(until) and date > until) { return false }
  forecast.center.takes(request.born, date)
}

// Looks for the first stay that fits. Each stay's days are among those of the one before, so once
// one fits, so do the rest.
pub fn earliest(planner: Planner, stays: [Stay]) -> Start {
  spec booked = planner.forecast
  proved require skips_no_day(booked.weeks, booked.today, booked.center.closed)
  claim if result.offer() is some(offer) {
    offer.builds_on(planner.forecast) and stays.has(offer.stay)
  }

  var low = 0, high = stays.size, best_plan: Plan? = none, is_complete = true
  while low < high {
    // The shortest stay goes first, since one search then settles it if none fits.
    at = if best_plan is none { high - 1 } else { (low + high) / 2 }
    var trial = copy planner
    trial.add(stays[at].as_child(planner.forecast.center.id))
    match trial.search(planner.forecast.weeks.size) {
      :found(plan) => (high, best_plan) = (at, plan)
      :impossible => (low, is_complete) = (at + 1, true)
      :gave_up => (low, is_complete) = (at + 1, false)
    }
  }

  plan = best_plan else return if is_complete { :impossible } else { :gave_up }
  :found(Best { value: Offer(planner.forecast, stays[high], plan), is_complete })
}

// Returns the first week that's known to be beyond any plan.
pub fn first_overbooked_week(planner: Planner) -> Best<Size> {
  var low = 0, high = planner.forecast.weeks.size - 1, is_complete = true
  while low < high {
    week = (low + high) / 2
    match planner.search(week + 1) {
      :impossible => high = week
      :found(_) => (low, is_complete) = (week + 1, true)
      :gave_up => (low, is_complete) = (week + 1, false)
    }
  }

  Best { value: high, is_complete }
}
