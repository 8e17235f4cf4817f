// A place for a new child. An Offer can only be made here, from a plan that passes the check.
import time { Date }
import ./calendar { Weekday }
import ./children { Booking, Child }
import ./forecast { Forecast, Plan }

pub data Stay { born: Date, days: List<Weekday>, first_day: Date, last_day: Date }

pub type Offer {
  pub readonly stay: Stay,
  pub readonly forecast: Forecast,  // The new child is its last.
  pub readonly plan: Plan,
}

pub fn Stay.as_child(self, center: Str) -> Child {
  booking = Booking { center, days: @days, first_day: @first_day, last_day: @last_day }
  Child { id: "the new child", born: @born, bookings: [booking] }
}

pub fn Offer.new(booked: Forecast, stay: Stay, plan: Plan) -> Offer {
  forecast = Forecast { ..booked, children: booked.children + [stay.as_child(booked.center.id)] }
  if not forecast.is_workable(plan) { panic("the search found a plan that breaks a rule") }
  Offer { stay, forecast, plan }
}
