// One center's coming weeks, and the rules that a plan for them has to keep.
import time { Date }
import ./adults { Assignment }
import ./calendar { Week, weeks_from }
import ./centers { Center, Chain, Headcount, Room }
import ./children { Child }
import ./defects
import ./guarantees {
  adults_sent, begins_by, extra_adults_in, has_each_child_once, has_no_idle_booking, has_no_tie,
  headcount, heeds_bookings, is_fair_path, is_fair_step, is_for_older, is_open_day, has_ended,
  is_owed_a_place, is_too_old_for, is_within_leeway, keeps_every_rule, keeps_from, keeps_transfers,
  leaves_nobody_out, may_have, names_only_real_rooms, outlasts, sees_everyone_out, skips_no_day,
  stays_in_chain,
}

pub data Forecast {
  chain: Chain,
  center: Center,
  today: Date,
  weeks: List<Week>,
  children: List<Child>,
  max_extra_adults: Headcount = 0,  // How many more the center can find on each open day.
}

// `rooms[child][week]` is a room of the center, and all three are positions in the forecast's
// lists. So children change rooms on Mondays, and are never in two rooms at once.
pub data Plan { rooms: List<List<Size>>, assignments: List<Assignment> = [] }

// The forecast runs until the center has been outgrown by all of these children, and by a new one
// with that date of birth. It fails with a Defect if the records don't fit together.
pub fn Forecast.new(
  chain: Chain,
  center: Center,
  children: [Child],
  today: Date,
  newcomer_born: Date,
) -> Forecast {
  // It has every child that it's given, and every open day until they've all grown up.
  claim if succeeds {
    identical(result.chain, chain)
      and identical(result.center, center)
      and result.today == today
      and result.children == children
      and result.max_extra_adults == 0
  }

  claim if succeeds { sees_everyone_out(result, newcomer_born) }
  claim if succeeds {
    has_each_child_once(children) and every child in children { has_no_tie(child, today) }
  }

  // Wherever one of its children goes from today on, it's to a center of the chain.
  claim if succeeds {
    every child in children { stays_in_chain(chain, child, today) }
  }

  // No child who transfers loses a day at their new center to the one that they've left.
  claim if succeeds {
    every child in children { keeps_transfers(chain, child, center.id, today) }
  }

  // No child goes without a place because their days weren't filled in.
  claim if succeeds {
    every child in children { has_no_idle_booking(chain, child, today) }
  }

  // No room that a later booking names is overlooked because the center doesn't have it.
  claim if succeeds {
    every child in children { names_only_real_rooms(center, child, today) }
  }

  if defects.in_rooms(center) is some(defect) { fail defect }
  if defects.in_list(chain, center, children, today) is some(defect) { fail defect }

  var youngest = newcomer_born
  for at, child in children {
    invariant newcomer_born <= youngest and every other in children[..at] { other.born <= youngest }

    if child.born > youngest { youngest = child.born }
  }

  weeks = weeks_from(today, center.closed, monday => not center.is_outgrown(youngest, monday))
  Forecast { chain, center, today, weeks, children }
}

// No day on which a child could come goes unchecked, as long as they're of an age for the center.
pub proof fn no_day_is_missed(forecast: Forecast, born: Date, date: Date) {
  require skips_no_day(forecast.weeks, forecast.today, forecast.center.closed)
  require outlasts(forecast, born)
  require is_open_day(forecast, date) and not is_too_old_for(forecast.center, born, date)

  claim any week in forecast.weeks { week.open_days.has(date) }

  calendar.some_week_has(forecast.weeks, forecast.today, forecast.center.closed, date)
}

// Returns the position of that day's week, or none if the center is closed then or the day is
// outside the forecast.
pub fn Forecast.week_open_on(self, date: Date) -> Size? {
  proved require skips_no_day(@weeks, @today, @center.closed)
  claim if result is some(at) { at < @weeks.size and is_open_day(self, date) }
  claim every at, week in @weeks { week.open_days.has(date) == (result == at) }

  @weeks.find_where(week => week.open_days.has(date))
}

// Whether the child needs a place at this center on that day.
pub fn Forecast.attends(self, child: Child, date: Date) -> Bool {
  claim result == is_owed_a_place(self, child, date)

  used = child.booking_on(@chain, date)
  if used?.center == @center.id { return true }

  // If the child is still listed though they've outgrown the center, nothing says when they'll go.
  child.bookings.any(kept => {
    kept.center == @center.id
      and child.is_booked(kept, date)
      and child.has_outgrown(kept, @center, @today)
      and not (used is some(other) and kept.first_day < other.first_day)
  })
}

// No two centers count the same child on the same day, unless one keeps them on past its age.
pub proof fn never_at_two_centers(one: Forecast, other: Forecast, child: Child, date: Date) {
  require one.center.id != other.center.id and identical(one.chain, other.chain)
  require has_no_tie(child, date)

  claim if is_owed_a_place(one, child, date) and is_owed_a_place(other, child, date) {
    keeps_from(one, child, other.center.id, date) or keeps_from(other, child, one.center.id, date)
  }
}

// The center whose booking the child uses does count them.
pub proof fn counted_where_booked(forecast: Forecast, child: Child, date: Date) {
  claim if child.booking_on(forecast.chain, date)?.center == forecast.center.id {
    forecast.attends(child, date)
  }
}

pub fn Forecast.present_room(self, child: Child) -> Size? {
  spec named = child.present_room(@center, @today)
  claim (result is not none) == @center.rooms.any(room => named == room.id)
  claim if result is some(at) { at < @center.rooms.size and named == @center.rooms[at].id }

  // A child who's still to come doesn't lose their room when the booking that named it ends.
  spec is_to_come = any booking in child.bookings {
    booking.center == @center.id and not has_ended(child, booking, @today)
  }

  claim every booking in child.bookings {
    if is_to_come and booking.center == @center.id and booking.first_day <= @today {
      named is not none or not @center.rooms.any(room => booking.room == room.id)
    }
  }

  @center.find_room(try child.present_room(@center, @today))
}

// Returns the room that the child's later bookings, which haven't begun today, have brought them to
// by that Monday. None of them takes a child down, so it's the one for the oldest children, and of
// those the last named.
pub fn Forecast.later_room(self, child: Child, monday: Date) -> Size? {
  claim if result is some(at) {
    at < @center.rooms.size
      and heeds_bookings(self, child, @center.rooms[at], monday)
      and any booking in child.bookings {
        begins_by(self, booking, monday) and booking.room == @center.rooms[at].id
      }
  }

  claim every booking in child.bookings {
    if result is none and begins_by(self, booking, monday) and booking.room is some(id) {
      @center.find_room(id) is none
    }
  }

  var best: (Size, Date)? = none
  for done, booking in child.bookings {
    invariant if best is some((at, since)) {
      at < @center.rooms.size and any named in child.bookings {
        begins_by(self, named, monday)
          and named.room == @center.rooms[at].id
          and named.first_day == since
      }
    }

    invariant every other in child.bookings[..done] {
      if begins_by(self, other, monday)
          and other.room is some(id)
          and @center.find_room(id) is some(named) {
        best is some((at, since))
          and (is_for_older(@center.rooms[at], @center.rooms[named])
            or (@center.rooms[at].ages == @center.rooms[named].ages and other.first_day <= since))
      }
    }

    if booking.center != @center.id or not (@today < booking.first_day <= monday) { continue }
    id = booking.room else continue
    at = @center.find_room(id) else continue
    if best is some((other, since)) {
      if @center.rooms[at].is_below(@center.rooms[other]) { continue }
      if @center.rooms[at].ages == @center.rooms[other].ages and booking.first_day <= since {
        continue
      }
    }

    best = (at, booking.first_day)
  }

  best?.0
}

// Whether the room's age limits, with the leeway, let the child be in it in the week of `monday`.
// A child who has been booked is never too young for the youngest room, the one they're already in
// or their later room by then, and never too old for the oldest.
pub fn Forecast.admits(self, room: Room, child: Child, monday: Date) -> Bool {
  claim result == is_within_leeway(self, room, child, monday)

  is_old_enough = @center.leeway.is_old_enough(room.ages, child.born, monday)
    or not @center.rooms.any(other => other.is_below(room))
    or child.present_room(@center, @today) == room.id
    or (@later_room(child, monday) is some(at) and @center.rooms[at].id == room.id)
  is_young_enough = not @center.leeway.is_too_old(room.ages, child.born, monday)
    or not @center.rooms.any(other => room.is_below(other))
  is_old_enough and is_young_enough
}

// Whether `path` gives the child a room that admits them in every week, makes the changes that
// their later bookings name, and otherwise only moves them up.
fn Forecast.is_permitted(self, child: Child, path: [Size]) -> Bool {
  claim result
    == (path.size == @weeks.size
      and (every room in path { room < @center.rooms.size })
      and is_fair_path(self, child, path))

  if path.size != @weeks.size { return false }

  var previous = @present_room(child)
  for week, room in path {
    if room >= @center.rooms.size { return false }
    if not @may_follow(child, previous else room, room, @weeks[week].monday) { return false }

    previous = room
  }

  true
}

// Whether the child may have that room in the week of `monday`, after a week in the other.
fn Forecast.may_follow(self, child: Child, before: Size, room: Size, monday: Date) -> Bool {
  proved require before < @center.rooms.size and room < @center.rooms.size
  claim result == is_fair_step(self, child, before, room, monday)

  rooms = @center.rooms
  later = @later_room(child, monday)
  if not @admits(rooms[room], child, monday) { return false }
  if later == room { return not rooms[room].is_below(rooms[before]) }
  if later is some(at) and not rooms[at].is_below(rooms[room]) { return false }
  before == room or rooms[before].is_below(rooms[room])
}

fn Forecast.is_within_limits(self, plan: Plan, week: Size, date: Date) -> Bool {
  proved require leaves_nobody_out(self, plan) and week < @weeks.size
  claim result == every at, room in @center.rooms {
    children = headcount(self, plan, at, week, date, @children.size)
    may_have(room, extra_adults_in(plan.assignments, at, date), children, date)
  }

  headcounts = @headcounts(plan, week, date)
  every at, room in @center.rooms {
    headcounts[at] <= room.places_on(date, plan.adults_in(at, date))
  }
}

// Returns how many children the plan has in each room, on a day of that week.
pub fn Forecast.headcounts(self, plan: Plan, week: Size, date: Date) -> List<Int> {
  proved require leaves_nobody_out(self, plan) and week < @weeks.size
  claim result.size == @center.rooms.size
  claim every room, count in result {
    count == headcount(self, plan, room, week, date, @children.size)
  }

  var headcounts = List.filled(@center.rooms.size, 0)
  for at, child in @children {
    if @attends(child, date) { headcounts[plan.rooms[at][week]] += 1 }
  }

  headcounts
}

fn Plan.adults_in(self, room: Size, date: Date) -> Size {
  claim result == extra_adults_in(@assignments, room, date)

  @assignments.sum(assignment => if assignment.room == room {
    assignment.adults_on(date)
  } else {
    0
  })
}

fn Plan.adults_on(self, date: Date) -> Int {
  claim result == @assignments.sum(assignment => adults_sent(assignment, date))

  @assignments.sum(assignment => assignment.adults_on(date))
}

// Checks a plan against the servers' records, and takes nothing from the search on trust.
pub fn Forecast.is_workable(self, plan: Plan) -> Bool {
  claim result == keeps_every_rule(self, plan)

  if plan.rooms.size != @children.size { return false }
  for at, child in @children {
    if not @is_permitted(child, plan.rooms[at]) { return false }
  }

  for at, week in @weeks {
    for date in week.open_days {
      if plan.adults_on(date) > @max_extra_adults { return false }
      if not @is_within_limits(plan, at, date) { return false }
    }
  }

  true
}

// Unless the forecast allows extra adults, a plan that passes makes do with each room's own staff.
pub proof fn needs_nobody_extra(
  forecast: Forecast,
  plan: Plan,
  room: Size,
  week: Size,
  date: Date,
) {
  require keeps_every_rule(forecast, plan) and forecast.max_extra_adults == 0
  require room < forecast.center.rooms.size and week < forecast.weeks.size
  require forecast.weeks[week].open_days.has(date)

  spec children = headcount(forecast, plan, room, week, date, forecast.children.size)
  claim may_have(forecast.center.rooms[room], 0, children, date)

  prove plan.assignments.sum(assignment => adults_sent(assignment, date)) <= 0
  prove every assignment in plan.assignments { adults_sent(assignment, date) == 0 }
}

// No plan that passes, with extra adults or without, leaves a child out of a room that they've been
// booked into, so that it could go to a new child or a visitor.
pub proof fn later_room_is_kept(forecast: Forecast, plan: Plan, child: Size, week: Size) {
  require keeps_every_rule(forecast, plan)
  require child < forecast.children.size and week < forecast.weeks.size

  spec room = forecast.center.rooms[plan.rooms[child][week]]
  claim heeds_bookings(forecast, forecast.children[child], room, forecast.weeks[week].monday)
}
