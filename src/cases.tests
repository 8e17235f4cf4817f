// Random centers and families, for comparing the program with the model. The centers are tiny and
// their children grow up in a few months, so that the model can cope.
import random
import time { Date }
import ./calendar { Weekday, days_after }
import ./centers { Center, Chain, Headcount, Months, Staffing }
import ./children { Booking, Child }
import ./forecast { Forecast }
import ./model { World }
import ./openings { Request }
import ./samples { date, elm, room }

pub data Case { request: Request, world: World, forecast: Forecast }

fn some_date(edit rng: random.Rng, low: Int, high: Int) -> Date {
  days_after(date("2027-03-01"), rng.between(low, high))
}

fn some_days(edit rng: random.Rng) -> List<Weekday> {
  rng.sample(Weekday.all, rng.between(1, 5)).sorted_by(weekday => Int(weekday))
}

fn some_center(edit rng: random.Rng) -> Center {
  layouts: List<List<(Months, Months)>> = [
    [(0, 2), (2, 4)],
    [(3, 5), (1, 2), (2, 3)],
    [(0, 3), (2, 5)],
    [(0, 2), (2, 4), (2, 4)],
    [(0, 2), (0, 2), (2, 3), (2, 4)],
  ]
  var center = elm([], rng.between(0, 5), rng.between(0, 5))
  for at, (from_months, under_months) in layouts[rng.below(layouts.size)] {
    var made = room("room {at}", from_months, under_months, rng.between(1, 3))
    made.children_per_adult = rng.between(1, 2)
    made.staffing[0].adults = [2; 5]
    if rng.chance(0.4) {
      var adults: [Headcount; 5] = [1; 5]
      adults[rng.below(5)] = rng.between(0, 2)
      made.staffing.insert(0, Staffing { from: some_date(edit rng, 0, 90), adults })
    }

    center.rooms.push(made)
  }

  center.closed = List.filled_by(rng.below(3), _ => some_date(edit rng, 0, 60))
  center
}

// A child has up to four bookings at up to three centers, listed in any order. Any of them may be a
// transfer, name a room or be over already. Two begin on the same day only at the same center,
// since the program refuses a tie between centers.
pub fn some_child(edit rng: random.Rng, id: Int, center: Center) -> Child {
  var bookings = List<Booking>(), first_day = some_date(edit rng, -50, 30)
  count = [1, 1, 2, 2, 3, 4][rng.below(6)]
  at_elm = rng.below(count)
  for at in 0..count {
    place: Text = if at == at_elm { "elm" } else { ["elm", "oak", "ash"][rng.below(3)] }
    var made = Booking { center: place, days: some_days(edit rng), first_day }
    if bookings.last() is some(previous) {
      if previous.center != place or rng.chance(0.8) {
        made.first_day = days_after(first_day, rng.between(1, 45))
      }

      if rng.chance(0.6) { made.transfer_from = bookings[rng.below(at)].center }
    }

    first_day = made.first_day
    if rng.chance(0.3) { made.last_day = days_after(first_day, rng.between(0, 150)) }
    if rng.chance(if first_day < date("2027-03-01") { 0.9 } else { 0.4 }) {
      made.room = center.rooms[rng.below(center.rooms.size)].id
    }

    bookings.push(made)
  }

  rng.shuffle(edit bookings)
  Child { id: "c{id}", born: some_date(edit rng, -110, 20), bookings }
}

// A center that's short of staff has more space, and fewer adults than that space could use.
pub fn draw(seed: Int, is_short_of_staff: Bool = false) -> Case {
  var rng = random.new(seed), center = some_center(edit rng)
  var children = List.filled_by(rng.between(2, 5), id => some_child(edit rng, id, center))
  today = some_date(edit rng, -6, 0)
  request = Request {
    born: some_date(edit rng, -70, 20),
    days: some_days(edit rng),
    from: some_date(edit rng, -10, 20),
    until: if rng.chance(0.2) { some_date(edit rng, 21, 90) } else { none },
  }

  others = ["oak", "ash"].map(id => Center { ..elm([room("all", 0, rng.between(1, 6), 1)]), id })
  if is_short_of_staff {
    for edit made in center.rooms {
      made.capacity += rng.between(0, 2)
      made.staffing[made.staffing.size - 1].adults = [rng.between(0, 2); 5]
    }
  }

  // The program refuses a center that may have a leftover booking, which defects.tests checks.
  empty = model.world(center, others, [], today, request.born)
  for id in 0..children.size {
    while empty.booked_again_from(children[id]) is not none {
      children[id] = some_child(edit rng, id, center)
    }
  }

  Case {
    request,
    world: model.world(center, others, children, today, request.born),
    forecast: Forecast(Chain([center] + others), center, children, today, request.born),
  }
}
