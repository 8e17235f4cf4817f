// A slow, plain model of the rules, written from SPEC.md and README.md. It uses the program's
// records, but none of its functions. It follows every permitted arrangement of the children from
// week to week, so it only suits tiny centers.
import time { Date }
import ./adults { Assignment }
import ./calendar { Weekday }
import ./centers { Center, Headcount, Room, Staffing }
import ./children { Booking, Child }
import ./offers { Placement, Stay }

pub data World {
  center: Center,
  others: List<Center>,
  children: List<Child>,
  today: Date,
  end: Date,
  extra_adults: Int = 0,  // On each day, they go to whichever rooms need them.
  unlimited_rooms: List<Size> = [],
}

fn plus(date: Date, days: Int) -> Date { date.plus_days(days) else panic("it's a modern date") }

// The first day on which the child is that many months old.
fn turns(born: Date, months: Int) -> Date {
  date = born.plus_months(months) else panic("it's a modern date")
  if date.day == born.day { date } else { plus(date, 1) }
}

fn World.youngest_age(self) -> Int {
  @center.rooms.map(room => room.ages.from_months).min() else 0
}

fn World.oldest_age(self) -> Int {
  @center.rooms.map(room => room.ages.under_months).max() else 0
}

fn rank(room: Room) -> Int { room.ages.from_months * 1_000 + room.ages.under_months }

fn World.first_monday(self) -> Date {
  var date = @today
  while date.weekday() != 1 { date = plus(date, 1) }
  date
}

fn World.is_open(self, date: Date) -> Bool { date.weekday() <= 5 and not @center.closed.has(date) }

// Plays the bookings in the order that they begin, and returns those that the child still holds.
fn held_on(child: Child, date: Date) -> List<Booking> {
  var held = List<Booking>()
  for booking in child.bookings.sorted_by(booking => booking.first_day) {
    if booking.first_day > date { break }
    held.retain(earlier => {
      booking.transfer_from != earlier.center or earlier.first_day == booking.first_day
    })

    held.push(booking)
  }

  held.filter(booking => date <= (booking.last_day else date))
}

// The day on which the child outgrows the booking's center.
fn World.leaves(self, child: Child, booking: Booking) -> Date {
  center = @others.first_where(other => other.id == booking.center) else @center
  turns(child.born, center.rooms.map(room => room.ages.under_months).max() else 0)
}

// A child leaves a booking with no last day on outgrowing its center, unless it began after that or
// they're still on this center's list.
fn World.has_left(self, child: Child, booking: Booking, date: Date) -> Bool {
  leaves = @leaves(child, booking)
  is_kept_on = booking.center == @center.id and leaves <= @today
  booking.last_day is none and booking.first_day < leaves <= date and not is_kept_on
}

// Whether the booking is past its last day, ended by a transfer or outgrown.
pub fn World.is_over(self, child: Child, booking: Booking, date: Date) -> Bool {
  if date < booking.first_day { return false }
  not held_on(child, date).has(booking)
    or (booking.last_day is none and booking.first_day < @leaves(child, booking) <= date)
}

// Returns the first day of a booking that could be a leftover from before a transfer to or from
// this center.
pub fn World.booked_again_from(self, child: Child) -> Date? {
  current = child.bookings.filter(booking => not @is_over(child, booking, @today))
  var dates = List<Date>()
  for transfer in current {
    left = transfer.transfer_from else continue
    if (left == @center.id) == (transfer.center == @center.id) { continue }
    for booking in current.filter(booking => booking.center == left) {
      if booking.first_day <= transfer.first_day or @is_over(child, transfer, booking.first_day) {
        continue
      }

      if Set.of(booking.days).has_any(Set.of(transfer.days)) { dates.push(booking.first_day) }
    }
  }

  dates.min()
}

fn World.is_here(self, child: Child, date: Date) -> Bool {
  covering = held_on(child, date).filter(booking => {
    booking.days.any(day => Int(day) + 1 == date.weekday()) and not @has_left(child, booking, date)
  })

  covering.last()?.center == @center.id
}

fn latest_with_room(bookings: [Booking]) -> Booking? {
  bookings.filter(booking => booking.room is not none).max_by(booking => booking.first_day)
}

// Looks at the bookings held here today, or else on the first day that there are any. If they name
// no room, the child is where an earlier booking left them.
fn World.room_today(self, child: Child) -> Size? {
  starts = child.bookings.map(booking => booking.first_day).filter(date => date > @today).sorted()
  for date in [@today] + starts {
    here = held_on(child, date).filter(booking => booking.center == @center.id)
    if here.is_empty() { continue }
    earlier =
      child.bookings.filter(booking => booking.center == @center.id and booking.first_day <= @today)
    named = try (latest_with_room(here) else latest_with_room(earlier))
    return @center.rooms.find_where(room => named.room == room.id)
  }

  none
}

// Makes the center's own changes of room that fall on this Monday, one after another. Of two
// bookings from one day, the first in the list has the last word, as it does once they've begun.
fn World.after_changes(self, child: Child, from: Size?, monday: Date) -> Size? {
  due = child.bookings.filter(booking => {
    booking.center == @center.id
      and booking.first_day > @today
      and plus(booking.first_day, 6).monday() == monday
  })

  var room = from
  for booking in due.reversed().sorted_by(booking => booking.first_day) {
    to = @center.rooms.find_where(named => booking.room == named.id) else continue
    is_down = room is some(at) and rank(@center.rooms[to]) < rank(@center.rooms[at])
    if not is_down { room = to }
  }

  room
}

fn World.may_go(self, child: Child, from: Size?, to: Size, monday: Date) -> Bool {
  room = @center.rooms[to]
  if from is some(before) and before != to and rank(@center.rooms[before]) >= rank(room) {
    return false
  }

  opens = plus(turns(child.born, room.ages.from_months), -7 * @center.leeway.early_weeks)
  shuts = plus(turns(child.born, room.ages.under_months), 7 * @center.leeway.late_weeks)
  ranks = @center.rooms.map(other => rank(other))
  (opens <= monday or ranks.min() == rank(room) or from == to)
    and (monday < shuts or ranks.max() == rank(room))
}

fn staff(room: Room, date: Date) -> Int {
  var adults = 0
  for entry in room.staffing.sorted_by(entry => entry.from) {
    if entry.from <= date { adults = entry.adults[date.weekday() - 1] }
  }

  adults
}

fn fits(room: Room, date: Date, children: Int, extra_adults: Int = 0) -> Bool {
  children <= room.capacity
    and children <= (staff(room, date) + extra_adults) * room.children_per_adult
}

// Hands out the day's extra adults one at a time.
fn World.has_room(self, date: Date, arrangement: [Size?], is_here: [Bool]) -> Bool {
  var left = @extra_adults
  for at, room in @center.rooms {
    if @unlimited_rooms.has(at) { continue }

    var children = 0, sent = 0
    for child, place in arrangement {
      if is_here[child] and place == at { children += 1 }
    }

    while not fits(room, date, children, sent) {
      if sent == left { return false }
      sent += 1
    }

    left -= sent
  }

  true
}

// Puts these adults into the center's own staffing, a day at a time.
pub fn World.staffed(self, adults: Map<(Size, Date), Int>) -> World {
  var made = World { ..self, extra_adults: 0 }
  for at, room in @center.rooms {
    var entries = List<Staffing>(), monday = @first_monday()
    while monday < plus(@end, 7) {
      var week: [Headcount; 5] = [0; 5]
      for day in 0..5 {
        week[day] = staff(room, plus(monday, day)) + (adults.get((at, plus(monday, day))) else 0)
      }

      if entries.last()?.adults != week { entries.push(Staffing { from: monday, adults: week }) }
      monday = plus(monday, 7)
    }

    made.center.rooms[at].staffing = entries
  }

  made
}

// Reads a list as the director would, and gives its adults by room and day.
pub fn World.adults_in(self, assignments: [Assignment]) -> Map<(Size, Date), Int> {
  var adults = Map<(Size, Date), Int>()
  for line in assignments {
    for date in line.first_day.through(line.last_day).filter(date => @is_open(date)) {
      count = line.adults[date.weekday() - 1]
      if count > 0 { adults.get_or_insert((line.room, date), 0) += count }
    }
  }

  adults
}

pub fn World.with_newcomer(self, stay: Stay) -> World {
  Stay { born, days, first_day, last_day } = stay
  booking = Booking { center: @center.id, days, first_day, last_day }
  World { ..self, children: @children + [Child { id: "new", born, bookings: [booking] }] }
}

// Returns the Monday of the first week that no arrangement survives, or none if one lasts.
pub fn World.first_bad_week(self) -> Date? {
  var arrangements: List<List<Size?>> = [@children.map(child => @room_today(child))]
  var monday = @first_monday()
  while monday < @end {
    for at, child in @children {
      var moved = Set<List<Size?>>()
      for arrangement in arrangements {
        from = @after_changes(child, arrangement[at], monday)
        for room in 0..@center.rooms.size {
          if not @may_go(child, from, room, monday) { continue }
          var next = copy arrangement
          next[at] = room
          moved.add(next)
        }
      }

      arrangements = moved.keys()
    }

    for date in monday.through(plus(monday, 4)).filter(date => @is_open(date)) {
      is_here = @children.map(child => @is_here(child, date))
      arrangements.retain(arrangement => @has_room(date, arrangement, is_here))
    }

    if arrangements.is_empty() { return monday }
    monday = plus(monday, 7)
  }

  none
}

// The forecast ends with the week in which the youngest child outgrows the center.
pub fn world(
  center: Center,
  others: [Center],
  children: [Child],
  today: Date,
  newcomer_born: Date,
) -> World {
  var made = World { center, others, children, today, end: today }
  youngest = (children.map(child => child.born) + [newcomer_born]).max() else newcomer_born
  made.end = turns(youngest, made.oldest_age())
  made
}

// Returns each day on which the child could start if there were room, with their last day.
pub fn World.starts(
  self,
  born: Date,
  days: [Weekday],
  from: Date,
  until: Date?,
) -> List<(Date, Date)> {
  dates = @first_monday().through(@end).filter(date => {
    @is_open(date)
      and days.any(day => Int(day) + 1 == date.weekday())
      and from <= date <= (until else date)
      and @is_of_age(born, date)
  })

  last_day = dates.last() else return []
  dates
    .filter(
      start => Set.of(dates.filter(date => date >= start).map(date => date.weekday())).size
        == days.size
    )
    .map(start => (start, last_day))
}

// Returns the first of the dates asked for, and those on which the center is open.
pub fn World.open_dates(self, from: Date, until: Date) -> (Date, List<Date>) {
  first = if from > @first_monday() { from } else { @first_monday() }
  (first, first.through(until).filter(date => @is_open(date)))
}

pub fn World.is_of_age(self, born: Date, date: Date) -> Bool {
  turns(born, @youngest_age()) <= date < turns(born, @oldest_age())
}

// Tries each start in turn.
pub fn World.earliest(
  self,
  born: Date,
  days: [Weekday],
  from: Date,
  until: Date?,
) -> (Date, Date)? {
  @starts(born, days, from, until).first_where(((first_day, last_day)) => {
    @with_newcomer(Stay { born, days, first_day, last_day }).first_bad_week() is none
  })
}

// Does as the staff would with an offer's list of moves, and expects every rule to hold. The
// center's own changes have to be in the list by the time that the child next comes.
pub fn World.follow(self, stay: Stay, first_room: Str, placements: [Placement]) {
  Stay { born, days, first_day, last_day } = stay
  booking = Booking { center: @center.id, days, first_day, last_day }
  children = @children + [Child { id: "the new child", born, bookings: [booking] }]
  var listed = children.map(child => @room_today(child))
  var rooms = copy listed, monday = @first_monday(), next = 0
  while monday < @end {
    for at, child in children { rooms[at] = @after_changes(child, rooms[at], monday) }
    while placements.get(next) is some(placement) and placement.monday == monday {
      at = children.find_where(child => child.id == placement.child) else panic("it's a child here")
      to = @center.rooms.find_where(room => room.id == placement.room)
        else panic("it's a room here")
      expect placement.previous_room == listed[at].map(from => @center.rooms[from].id)
      expect listed[at] != to and @may_go(children[at], rooms[at], to, monday)
      (listed[at], rooms[at]) = (to, to)
      next += 1
    }

    for date in monday.through(plus(monday, 4)).filter(date => @is_open(date)) {
      var headcounts = List.filled(@center.rooms.size, 0)
      for at, child in children {
        if not @is_here(child, date) { continue }
        room = rooms[at] else panic("a child who comes has been given a room")
        expect listed[at] == room and @may_go(child, room, room, monday)
        headcounts[room] += 1
      }

      expect every at, room in @center.rooms { fits(room, date, headcounts[at]) }
      if date == first_day {
        expect rooms[@children.size] == @center.rooms.find_where(room => room.id == first_room)
      }
    }

    monday = plus(monday, 7)
  }

  expect next == placements.size
}

// Returns the room that staff who follow these moves have the child in on that day.
fn World.room_on(self, child: Child, placements: [Placement], date: Date) -> Text? {
  moved =
    placements.last_where(placement => placement.child == child.id and placement.monday <= date)
  moved.map(placement => placement.room) else @room_today(child).map(at => @center.rooms[at].id)
}

// Counts back from the start as a director would, with the offer's list of moves in hand. Also
// returns whether a day was passed over only because the room had no place.
pub fn World.visits(
  self,
  stay: Stay,
  first_room: Str,
  placements: [Placement],
  count: Int,
) -> (List<Date>, Bool) {
  at = @center.rooms.find_where(room => room.id == first_room) else panic("it's a room here")
  visitor = Child { id: "the new child", born: stay.born, bookings: [] }
  var visits = List<Date>(), was_full = false
  for days_before in 1..=14 {
    date = plus(stay.first_day, -days_before)
    if visits.size == count or date < @first_monday() { break }
    if date < turns(stay.born, @youngest_age()) { break }
    if not @is_open(date) or not @may_go(visitor, none, at, date.monday()) { continue }

    others = @children.count(
      child => @is_here(child, date) and @room_on(child, placements, date) == first_room
    )
    if fits(@center.rooms[at], date, others + 1) { visits.insert(0, date) } else { was_full = true }
  }

  (visits, was_full)
}
