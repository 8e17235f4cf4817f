// Weekdays, weeks and ages.
import json { Json }
import time { Date }

// The days on which a center can be open.
pub table Weekday | title: Str {
  mon             | "Mon"
  tue             | "Tue"
  wed             | "Wed"
  thu             | "Thu"
  fri             | "Fri"
}

pub Weekday is Json

// Returns none on a weekend.
pub fn weekday_of(date: Date) -> Weekday? { Weekday.all.get(date.weekday() - 1) }

pub fn falls_on(date: Date, days: [Weekday]) -> Bool {
  weekday_of(date) is some(weekday) and days.has(weekday)
}

// Returns every way to choose `count` weekdays, each in the order of the week.
pub fn weekday_choices(count: Int) -> List<List<Weekday>> {
  var choices: List<List<Weekday>> = [[]]
  for weekday in Weekday.all {
    longer = choices.map(days => days + [weekday])
    choices.append(longer)
  }

  choices.filter(days => days.size == count)
}

pub fn days_after(date: Date, days: Int) -> Date {
  date.plus_days(days) else panic("a forecast stays far from the ends of the calendar")
}

// Counts whole months. A child born on January 31 is a month old on March 1. The age is negative
// before the birth.
pub fn age_in_months(born: Date, date: Date) -> Int {
  months = (date.year - born.year) * 12 + date.month - born.month
  if date.day < born.day { months - 1 } else { months }
}

pub data Week { monday: Date, open_days: List<Date> }

// Lists the weeks from the first Monday on or after `today`, up to the last one that `goes_on`
// accepts.
pub fn weeks_from(today: Date, closed: [Date], goes_on: fn(Date) -> Bool) -> List<Week> {
  var weeks = List<Week>(), monday = days_after(today, 6).monday()
  while goes_on(monday) {
    weekdays = List.filled_by(Weekday.all.size, offset => days_after(monday, offset))
    weeks.push(Week { monday, open_days: weekdays.filter(date => not closed.has(date)) })
    monday = days_after(monday, 7)
  }

  weeks
}
