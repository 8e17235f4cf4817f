import random
import ./calendar { Weekday, days_after }
import ./centers { Months }
import ./samples { booking, date, elm, enrolled, room }

fn roll(id: Str, children: [Child]) -> Roll {
  Roll { center: Center { ..elm([room("all", 0, 24, 5)]), id, name: id }, children }
}

// Says why each of the two centers can't be projected, or "ok" if it can.
fn verdicts(at_elm: [Child], at_oak: [Child]) -> List<Text> {
  rolls = [roll("elm", at_elm), roll("oak", at_oak)]
  chain = Chain([rolls[0].center, rolls[1].center, roll("ash", []).center])
  rolls.map(roll => {
    _ = roll.forecast(chain, rolls, date("2027-03-01"), date("2026-12-01")) catch defect {
      return defect.reason
    }

    "ok"
  })
}

const disputed: List<Text> = [
  "its list and oak's disagree about child a",
  "its list and elm's disagree about child a",
]

fn staying() -> Child { enrolled("a", "2026-06-02", "all") }

fn moving(first_day: Str = "2027-04-06") -> Child {
  transfer = Booking { ..booking("oak", [:tue, :fri], first_day), transfer_from: "elm" }
  Child { ..staying(), bookings: staying().bookings + [transfer] }
}

test "a transfer has to be in both lists" {
  expect verdicts([moving()], [moving()]) == ["ok", "ok"]
  expect verdicts([moving()], []) == disputed
  expect verdicts([], [moving()]) == disputed
  expect verdicts([staying()], [moving()]) == disputed
}

test "a record that has only the new booking still says where the child transfers from" {
  arriving = Child { ..moving(), bookings: [moving().bookings[1]] }
  expect verdicts([staying()], [arriving]) == disputed
  expect verdicts([], [arriving]) == ["ok", "ok"]
}

test "two records differ if anything that places the child does" {
  var changed = moving()
  match each(0..7) {
    0 => changed.born = date("2026-06-03")
    1 => changed.bookings[1].first_day = date("2027-04-13")
    2 => changed.bookings[1].last_day = date("2027-06-01")
    3 => changed.bookings[1].transfer_from = none
    4 => changed.bookings[1].days = [:tue]
    5 => changed.bookings[0].center = "ash"
    else => changed.bookings.push(booking("ash", [:tue], "2027-09-07"))
  }

  expect verdicts([moving()], [changed]) == disputed
}

test "the order of the bookings and their weekdays doesn't matter, and nor do the rooms" {
  var reordered = moving()
  reordered.bookings[0].room = none
  reordered.bookings[1].days.reverse()
  reordered.bookings.reverse()
  expect verdicts([moving()], [reordered]) == ["ok", "ok"]
}

test "a center needn't list a child who has left, but mustn't still hold their place" {
  expect verdicts([], [moving("2027-03-01")]) == ["ok", "ok"]
  expect verdicts([], [moving("2027-03-02")]) == disputed
  expect verdicts([staying()], [moving("2027-03-01")]) == disputed
}

test "a center needn't list a child who has outgrown it, unless they're booked past that age" {
  var child = Child { ..moving(), born: date("2025-03-01") }
  expect verdicts([], [child]) == ["ok", "ok"]
  expect verdicts([child], []) == disputed

  child.bookings[0].last_day = date("2027-03-31")
  expect verdicts([], [child]) == disputed
}

test "a center that keeps a child past its age can't share their weekday with another" {
  var child = Child { ..staying(), born: date("2025-02-20") }
  child.bookings[0].last_day = date("2027-08-31")
  child.bookings.push(booking("oak", [:wed], "2027-02-03"))
  expect verdicts([child], []) == ["ok", "ok"]
  expect verdicts([child], [child])
    == ["ok", "child a has outgrown it with no last day, and has the same weekday at elm"]

  child.bookings[0].days = [:mon]
  expect verdicts([child], [child]) == ["ok", "ok"]
}

test "a leftover booking puts the transfer's two centers in doubt, and no other" {
  var child = moving()
  child.bookings[1].transfer_from = "ash"
  child.bookings.push(booking("ash", [:fri], "2027-05-07"))
  expect verdicts([child], [child])
    == ["ok", "child a is booked again from 2027-05-07 at the center that they transfer from"]
}

test "two centers may use one id for children who have nothing to do with the other" {
  namesake = Child { ..staying(), bookings: [booking("oak", [:mon], "2027-04-05")] }
  expect verdicts([staying()], [namesake]) == ["ok", "ok"]
}

test "a list that can't be used still shows what another one lacks" {
  expect verdicts([moving(), moving()], []) == ["child a is listed twice", disputed[1]]
}

// ## Across a chain
// Its centers are outgrown at different ages, and all within a few months.

const leaving_ages: List<(Text, Months)> = [("elm", 6), ("oak", 2), ("ash", 4)]

fn some_child(edit rng: random.Rng, today: Date) -> Child {
  var bookings = List<Booking>(), first_day = days_after(today, -90)
  for _ in 0..rng.between(2, 4) {
    first_day = days_after(first_day, rng.between(1, 50))
    days = rng.sample(Weekday.all, rng.between(1, 5))
    var made = Booking { center: leaving_ages[rng.below(3)].0, days, first_day }
    if rng.chance(0.2) { made.transfer_from = leaving_ages[rng.below(3)].0 }
    if rng.chance(0.2) { made.last_day = days_after(first_day, rng.between(0, 150)) }
    bookings.push(made)
  }

  Child { id: "a", born: days_after(today, rng.between(-140, -10)), bookings }
}

test "a child who's booked at a center that they're young enough for has exactly one place" {
  today = date("2027-03-01")
  places = leaving_ages.map(((id, months)) => Center { ..elm([room("all", 0, months, 1)]), id })
  var rng = random.new(1), answered = 0
  for _ in 0..1_000 {
    child = some_child(edit rng, today)
    rolls = places.map(center => {
      // A center may still list a child who has outgrown it.
      var listed = Roll { center, children: [] }
      is_due = child.bookings.any(booking => listed.should_list(child, booking, today))
      if is_due or (child.has_booking_at(center.id) and rng.chance(0.5)) {
        listed.children.push(child)
      }

      listed
    })

    forecasts =
      rolls.filter_map(roll => roll.forecast(Chain(places), rolls, today, today) catch _ { none })
    is_answered = forecasts.size == rolls.size
    if is_answered { answered += 1 }
    for day in today.through(days_after(today, 180)) {
      counted = forecasts.count(made => made.children.any(own => made.attends(own, day)))
      is_expected = any center in places {
        not center.is_outgrown(child.born, day) and any booking in child.bookings {
          booking.center == center.id and child.is_booked(booking, day)
        }
      }

      expect counted <= 1
      if is_answered and is_expected { expect counted == 1 }
    }
  }

  expect answered >= 900
}
