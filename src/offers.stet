// A place for a new child. An Offer can only be made here, from a plan that passes the check.
import time { Date }
import ./calendar { Week, Weekday }
import ./children { Booking, Child }
import ./forecast { Forecast, Plan, no_day_is_missed }
import ./guarantees {
  is_full_stay, is_owed_a_place, is_wanted, keeps_every_rule, sees_everyone_out, skips_no_day,
}
import ./openings { Request }

pub data Stay { born: Date, days: List<Weekday>, first_day: Date, last_day: Date }

pub type Offer {
  pub readonly stay: Stay,
  pub readonly forecast: Forecast,  // The new child is its last.
  pub readonly plan: Plan,
}
  claim keeps_every_rule(@forecast, @plan)
  claim skips_no_day(@forecast.weeks, @forecast.today, @forecast.center.closed)

pub fn Stay.as_child(self, center: Str) -> Child {
  booking = Booking { center, days: @days, first_day: @first_day, last_day: @last_day }
  Child { id: "the new child", born: @born, bookings: [booking] }
}

// Whether the offer's plan is for this very forecast, with all of its children and the new one.
pub spec fn Offer.builds_on(self, booked: Forecast) -> Bool {
  identical(@forecast.chain, booked.chain)
    and identical(@forecast.center, booked.center)
    and @forecast.today == booked.today
    and @forecast.weeks == booked.weeks
    and @forecast.max_extra_adults == booked.max_extra_adults
    and @forecast.children == booked.children + [@stay.as_child(booked.center.id)]
}

pub fn Offer.new(booked: Forecast, stay: Stay, plan: Plan) -> Offer {
  proved require skips_no_day(booked.weeks, booked.today, booked.center.closed)
  claim result.builds_on(booked) and result.stay == stay

  forecast = Forecast { ..booked, children: booked.children + [stay.as_child(booked.center.id)] }
  if not forecast.is_workable(plan) { panic("the search found a plan that breaks a rule") }
  Offer { stay, forecast, plan }
}

// Once the family has started, no day comes on which they need care and the plan hasn't counted on
// their child. Nor is the child taken for older, or given a head start in some room.
pub proof fn place_lasts(offer: Offer, booked: Forecast, request: Request, date: Date) {
  require sees_everyone_out(booked, request.born) and offer.builds_on(booked)
  require is_full_stay(booked, request, offer.stay)
  require offer.stay.first_day <= date and is_wanted(booked, request, offer.stay.days, date)

  spec newcomer = offer.forecast.children[booked.children.size]
  claim any week in offer.forecast.weeks { week.open_days.has(date) }
  claim is_owed_a_place(offer.forecast, newcomer, date)
  claim newcomer.born == request.born
    and every booking in newcomer.bookings { booking.room is none }

  no_day_is_missed(booked, request.born, date)
}

// Returns the id of the room that the new child starts in.
pub fn Offer.first_room(self) -> Text {
  placement =
    @placements_of(@forecast.children.size - 1).first() else panic("the new child attends")
  placement.room
}

// From the week of `monday`, the child is in this room.
pub data Placement { monday: Date, child: Text, previous_room: Text?, room: Text }

// Lists, by week, every start and move that the offer counts on.
pub fn Offer.placements(self) -> List<Placement> {
  claim every child in 0..@forecast.children.size {
    every placement in @placements_of(child) { result.has(placement) }
  }

  claim every placement in result {
    any child in 0..@forecast.children.size { @placements_of(child).has(placement) }
  }

  var placements = List<Placement>()
  for child in 0..@forecast.children.size { placements.append(@placements_of(child)) }
  placements.sorted_by(placement => placement.monday)
}

// Returns the room that staff who follow these placements have the child in, in the week of
// `monday`.
spec fn room_by(placements: [Placement], first_room: Text?, monday: Date) -> Text? {
  last = placements.last() else return first_room
  if last.monday <= monday {
    last.room
  } else {
    room_by(placements[..placements.size - 1], first_room, monday)
  }
}

spec fn Offer.comes_in(self, child: Child, week: Int) -> Bool {
  any date in @forecast.weeks[week].open_days { is_owed_a_place(@forecast, child, date) }
}

// The plan also has rooms for the weeks when a child doesn't come, which mean nothing to the staff.
fn Offer.placements_of(self, at: Size) -> List<Placement> {
  proved require at < @forecast.children.size
  spec today_in = @forecast.children[at].present_room(@forecast.center, @forecast.today)
  claim every placement in result { placement.child == @forecast.children[at].id }

  // Staff who follow these have the child where the plan does, in every week that they come.
  claim every week in 0..@forecast.weeks.size {
    if @comes_in(@forecast.children[at], week) {
      room_by(result, today_in, @forecast.weeks[week].monday)
        == @forecast.center.rooms[@plan.rooms[at][week]].id
    }
  }

  child = @forecast.children[at]
  var placements = List<Placement>()
  var previous_room = child.present_room(@forecast.center, @forecast.today)
  for week, room_at in @plan.rooms[at] {
    invariant previous_room == if placements.last() is some(last) { last.room } else { today_in }
    invariant every placement in placements {
      any done in 0..week { placement.monday == @forecast.weeks[done].monday }
    }

    invariant every done in 0..week {
      if @comes_in(child, done) {
        room_by(placements, today_in, @forecast.weeks[done].monday)
          == @forecast.center.rooms[@plan.rooms[at][done]].id
      }
    }

    room = @forecast.center.rooms[room_at].id
    Week { monday, open_days } = @forecast.weeks[week]
    if previous_room == room or not open_days.any(date => @forecast.attends(child, date)) {
      continue
    }

    placements.push(Placement { monday, child: child.id, previous_room, room })
    previous_room = room
  }

  placements
}
