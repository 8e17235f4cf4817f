import ./samples { date }

expect weekday_of(date("2027-03-01")) == :mon
expect weekday_of(date("2027-03-05")) == :fri
expect weekday_of(date("2027-03-06")) is none
expect weekday_of(date("2027-03-07")) is none

test "there are ten ways to choose three weekdays, and one to choose all five" {
  choices = weekday_choices(3)
  expect Set.of(choices).size == 10 and choices.all(days => Set.of(days).size == 3)
  expect weekday_choices(5) == [[:mon, :tue, :wed, :thu, :fri]]
}

test "an age counts whole months" {
  expect age_in_months(date("2026-03-15"), date("2027-03-14")) == 11
  expect age_in_months(date("2026-03-15"), date("2027-03-15")) == 12
  expect age_in_months(date("2026-03-15"), date("2026-03-15")) == 0
  expect age_in_months(date("2026-03-15"), date("2026-03-14")) == -1
  expect age_in_months(date("2027-01-31"), date("2027-02-28")) == 0
  expect age_in_months(date("2027-01-31"), date("2027-03-01")) == 1
  expect age_in_months(date("2024-02-29"), date("2025-02-28")) == 11
}

test "the weeks begin on the Monday on or after today" {
  today = date(each("2027-02-23", "2027-02-28", "2027-03-01"))
  weeks = weeks_from(today, [], monday => monday < date("2027-03-15"))
  expect weeks.map(week => week.monday) == [date("2027-03-01"), date("2027-03-08")]
}

test "a week has each weekday on which the center is open" {
  weeks = weeks_from(date("2027-03-01"), [date("2027-03-03")], monday => monday.day < 15)
  expect weeks.map(week => week.open_days.map(day => Int(day.day)))
    == [[1, 2, 4, 5], [8, 9, 10, 11, 12]]
}
