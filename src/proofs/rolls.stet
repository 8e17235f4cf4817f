// Why two lists that don't disagree place a child alike.
part of rolls

proof fn honors_unless_contradicted(roll: Roll, forecast: Forecast, record: Child, date: Date) {
  require identical(forecast.center, roll.center) and forecast.children == roll.children
  require has_each_child_once(roll.children)
  require every own in roll.children { has_no_tie(own, forecast.today) }
  require not roll.contradicts(record, forecast.today)

  claim if forecast.today <= date { honors(forecast, record, date) }

  prove every own in roll.children {
    if forecast.today <= date and own.agrees_with(record) {
      is_owed_a_place(forecast, own, date) == is_owed_a_place(forecast, record, date)
    }
  } by {
    owed_alike(forecast, own, record, date)
  }
}

proof fn shares_unless_kept(
  roll: Roll,
  forecast: Forecast,
  other: Center,
  record: Child,
  date: Date,
) {
  require identical(forecast.center, roll.center) and forecast.children == roll.children
  require has_each_child_once(roll.children)
  require not roll.contradicts(record, forecast.today)
  require not roll.keeps_from(other, record, forecast.today)

  claim if forecast.today <= date { shares_cleanly(forecast, other.id, record, date) }

  prove every one in record.bookings {
    every another in record.bookings {
      if covers(record, one, date) and covers(record, another, date) {
        one.shares_a_day_with(another)
      }
    }
  }
}

proof fn owed_alike(forecast: Forecast, own: Child, record: Child, date: Date) {
  require own.agrees_with(record) and has_no_tie(own, forecast.today) and forecast.today <= date

  claim is_owed_a_place(forecast, own, date) == is_owed_a_place(forecast, record, date)

  covered_alike(own, record, date)
  covered_alike(record, own, date)
  prove own.booking_on(forecast.chain, date)?.center
    == record.booking_on(forecast.chain, date)?.center
}

proof fn covered_alike(one: Child, other: Child, date: Date) {
  require one.agrees_with(other)

  claim every booking in one.bookings {
    if covers(one, booking, date) {
      any twin in other.bookings {
        twin.center == booking.center
          and twin.first_day == booking.first_day
          and twin.last_day == booking.last_day
          and covers(other, twin, date)
      }
    }
  }
}
