// Weekdays, weeks and ages.
import json { Json }
import time { Date, date_of_epoch_day, epoch_day }
import ./guarantees { is_one_of, is_week_from, monday_of_week, skips_no_day }

// The days on which a center can be open.
pub table Weekday | title: Str {
  mon             | "Mon"
  tue             | "Tue"
  wed             | "Wed"
  thu             | "Thu"
  fri             | "Fri"
}

pub Weekday is Json

// Returns none on a weekend.
pub fn weekday_of(date: Date) -> Weekday? { Weekday.all.get(date.weekday() - 1) }

pub fn falls_on(date: Date, days: [Weekday]) -> Bool {
  claim result == is_one_of(days, date)

  weekday_of(date) is some(weekday) and days.has(weekday)
}

// Returns every way to choose `count` weekdays, each in the order of the week.
pub fn weekday_choices(count: Int) -> List<List<Weekday>> {
  var choices: List<List<Weekday>> = [[]]
  for weekday in Weekday.all {
    longer = choices.map(days => days + [weekday])
    choices.append(longer)
  }

  choices.filter(days => days.size == count)
}

pub fn days_after(date: Date, days: Int) -> Date {
  claim epoch_day(result) == epoch_day(date) + days

  date.plus_days(days) else panic("a forecast stays far from the ends of the calendar")
}

// Counts whole months. A child born on January 31 is a month old on March 1. The age is negative
// before the birth.
pub fn age_in_months(born: Date, date: Date) -> Int {
  months = (date.year - born.year) * 12 + date.month - born.month
  if date.day < born.day { months - 1 } else { months }
}

pub fn first_monday(today: Date) -> Date {
  claim epoch_day(result) == monday_of_week(today, 0)

  days_after(today, 6).monday()
}

// Counts the different weekdays that aren't always closed from the first date through the last.
pub fn open_weekdays(first: Date, last: Date, closed: [Date]) -> Size {
  var open = List<Weekday>(), date = first
  while date <= last and open.size < Weekday.all.size {
    if weekday_of(date) is some(weekday) and not closed.has(date) { open.push_unique(weekday) }
    date = date.plus_days(1) else break
  }

  open.size
}

pub data Week { monday: Date, open_days: List<Date> }

// Lists the weeks from the first Monday on or after `today`, up to the last one that `goes_on`
// accepts.
pub fn weeks_from(today: Date, closed: [Date], goes_on: fn(Date) -> Bool) -> List<Week> {
  claim skips_no_day(result, today, closed)
  claim not goes_on(date_of_epoch_day(monday_of_week(today, result.size)))

  var weeks = List<Week>(), monday = first_monday(today)
  while goes_on(monday) {
    invariant epoch_day(monday) == monday_of_week(today, weeks.size)

    weeks.push(week_from(monday, closed))
    monday = days_after(monday, 7)
  }

  proof time.epoch_day_round_trip(monday)
  weeks
}

fn week_from(monday: Date, closed: [Date]) -> Week {
  claim is_week_from(result, epoch_day(monday), closed)

  weekdays = List.filled_by(Weekday.all.size, offset => days_after(monday, offset))
  Week { monday, open_days: weekdays.filter(date => not closed.has(date)) }
}

// An open day between the first Monday and the end is in one of the weeks.
pub proof fn some_week_has(weeks: [Week], today: Date, closed: [Date], date: Date) {
  require skips_no_day(weeks, today, closed)
  require monday_of_week(today, 0) <= epoch_day(date) < monday_of_week(today, weeks.size)
  require time.weekday_of(date) <= 5 and not closed.has(date)

  claim any week in weeks { week.open_days.has(date) }

  spec at = (epoch_day(date) - monday_of_week(today, 0)) / 7
  prove 0 <= at < weeks.size
  prove monday_of_week(today, at) <= epoch_day(date) < monday_of_week(today, at) + 5
  prove is_week_from(weeks[at], monday_of_week(today, at), closed)
  prove weeks[at].open_days.has(date)
}
