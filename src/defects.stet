// Every reason for which a center's records are refused, so that its answer is unknown.
//
// Each rule is a function that returns its defect, or none. Only the first defect is reported. The
// rooms are checked first, then each child in the list's order, and then each other center's list.
import time { Date }
import ./centers { Center, Chain }
import ./children { Booking, Child, is_plausible_birth }
import ./guarantees {
  has_each_child_once, has_no_idle_booking, has_no_tie, keeps_transfers, names_only_real_rooms,
  stays_in_chain,
}
import ./rolls { Roll }

pub data Defect { reason: Text }

// ## The order of the rules

pub fn in_rooms(center: Center) -> Defect? {
  no_rooms(center) else repeated_entry(center) else unclear_ages(center)
}

pub fn in_list(chain: Chain, center: Center, children: [Child], today: Date) -> Defect? {
  claim if result is none {
    has_each_child_once(children)
      and every child in children { is_sound(chain, center, child, today) }
  }

  var earlier_ids = Set<Text>()
  for at, child in children {
    invariant has_each_child_once(children[..at]) and every other in children[..at] {
      earlier_ids.has(other.id) and is_sound(chain, center, other, today)
    }

    defect = distant_birth(child, today)
      else unclear_dates(child, today)
      else repeated_child(child, earlier_ids)
      else unknown_room(child, center, today)
      else no_booking_here(child, center)
      else unknown_center(child, chain, today)
      else no_weekdays(child, chain, today)
      else leftover_booking(child, chain, center, today)
    if defect is not none { return defect }
    earlier_ids.add(child.id)
  }

  none
}

pub fn between_lists(roll: Roll, other: Roll, today: Date) -> Defect? {
  disagreement(roll, other, today) else weekday_held_twice(roll, other, today)
}

spec fn is_sound(chain: Chain, center: Center, child: Child, today: Date) -> Bool {
  has_no_tie(child, today)
    and names_only_real_rooms(center, child, today)
    and stays_in_chain(chain, child, today)
    and has_no_idle_booking(chain, child, today)
    and keeps_transfers(chain, child, center.id, today)
}

// ## A center's rooms

fn no_rooms(center: Center) -> Defect? {
  if center.rooms.is_empty() { Defect { reason: "it has no rooms" } } else { none }
}

fn repeated_entry(center: Center) -> Defect? {
  for room in center.rooms {
    if center.rooms.count(other => other.id == room.id) > 1 {
      return Defect { reason: "room {room.id} is listed twice" }
    }

    if Set.of(room.staffing.map(entry => entry.from)).size < room.staffing.size {
      return Defect { reason: "room {room.id} has two staffing entries from the same day" }
    }
  }

  none
}

fn unclear_ages(center: Center) -> Defect? {
  stages = center.stages()
  for at in 1..stages.size {
    (younger, older) = (stages[at - 1], stages[at])
    if older.from_months > younger.under_months {
      return Defect { reason: "no room takes children of {younger.under_months} months" }
    }

    if older.under_months < younger.under_months {
      return Defect {
        reason: "one room's ages lie inside another's, so it's unclear which way is up",
      }
    }
  }

  none
}

// ## A child on its list

fn distant_birth(child: Child, today: Date) -> Defect? {
  if is_plausible_birth(child.born, today) { return none }
  Defect { reason: "child {child.id} is born over a year from now" }
}

fn unclear_dates(child: Child, today: Date) -> Defect? {
  claim if result is none { has_no_tie(child, today) }

  for booking in child.bookings {
    if booking.last_day is some(last_day) and last_day < booking.first_day {
      return Defect { reason: "child {child.id} has a booking that ends before it begins" }
    }

    // A guess could give away the place at the center where the child does turn up.
    if child.bookings.any(other => is_tie(child, booking, other, today)) {
      return Defect {
        reason: "child {child.id} starts at two centers on {booking.first_day}, for the same weekday",
      }
    }
  }

  none
}

fn is_tie(child: Child, one: Booking, other: Booking, today: Date) -> Bool {
  one.center != other.center
    and one.first_day == other.first_day
    and one.shares_a_day_with(other)
    and not child.has_ended(one, today)
    and not child.has_ended(other, today)
}

fn repeated_child(child: Child, earlier_ids: Set<Text>) -> Defect? {
  if not earlier_ids.has(child.id) { return none }
  Defect { reason: "child {child.id} is listed twice" }
}

// The room may be the child's present one, or one that a later booking names.
fn unknown_room(child: Child, center: Center, today: Date) -> Defect? {
  claim if result is none { names_only_real_rooms(center, child, today) }

  if child.present_room(center, today) is some(id) and center.find_room(id) is none {
    return in_unknown_room(child, id)
  }

  for booking in child.bookings {
    if booking.center != center.id or booking.first_day <= today { continue }
    if booking.room is some(id) and center.find_room(id) is none {
      return in_unknown_room(child, id)
    }
  }

  none
}

fn in_unknown_room(child: Child, room: Str) -> Defect {
  Defect { reason: "child {child.id} is in room {room}, which it doesn't have" }
}

// If the servers spelled a center's id differently, a full center would look empty.
fn no_booking_here(child: Child, center: Center) -> Defect? {
  if child.has_booking_at(center.id) { return none }
  Defect { reason: "child {child.id} is listed here, but has no booking here" }
}

// A center that the child has left for good may have closed since.
fn unknown_center(child: Child, chain: Chain, today: Date) -> Defect? {
  claim if result is none { stays_in_chain(chain, child, today) }

  stray = try child.bookings.first_where(
    booking => not chain.centers.has(booking.center) and not child.has_ended(booking, today)
  )
  Defect {
    reason: "child {child.id} is booked at center {stray.center}, which the chain doesn't have",
  }
}

// A booking whose days haven't been filled in would hold no place.
fn no_weekdays(child: Child, chain: Chain, today: Date) -> Defect? {
  claim if result is none { has_no_idle_booking(chain, child, today) }

  has_blank = child.bookings.any(
    booking => booking.days.is_empty() and not child.is_over(chain, booking, today)
  )
  if not has_blank { return none }
  Defect { reason: "child {child.id} has a booking with no weekdays" }
}

// A booking would take the child back during a transfer to or from this center. The records can't
// tell one that's left over from a real return.
fn leftover_booking(child: Child, chain: Chain, center: Center, today: Date) -> Defect? {
  claim if result is none and has_no_tie(child, today) {
    keeps_transfers(chain, child, center.id, today)
  }

  leftovers = child.bookings.filter(booking => {
    child.bookings.any(transfer => {
      (transfer.center == center.id or booking.center == center.id)
        and cuts_into(child, chain, booking, transfer, today)
    })
  })

  first = try leftovers.min_by(booking => booking.first_day)
  Defect {
    reason: "child {child.id} is booked again from {first.first_day} at the center that they transfer from",
  }
}

fn cuts_into(child: Child, chain: Chain, booking: Booking, transfer: Booking, today: Date) -> Bool {
  transfer.transfer_from == booking.center
    and transfer.center != booking.center
    and transfer.first_day < booking.first_day
    and transfer.shares_a_day_with(booking)
    and not child.is_over(chain, transfer, booking.first_day)
    and not child.is_over(chain, transfer, today)
    and not child.is_over(chain, booking, today)
}

// ## Another center's list

fn disagreement(roll: Roll, other: Roll, today: Date) -> Defect? {
  claim if result is none {
    (every child in other.children { not roll.contradicts(child, today) })
      and every child in roll.children { not other.contradicts(child, today) }
  }

  id = try (other.children.first_where(child => roll.contradicts(child, today))?.id
    else roll.children.first_where(child => other.contradicts(child, today))?.id)
  Defect { reason: "its list and {other.center.name}'s disagree about child {id}" }
}

fn weekday_held_twice(roll: Roll, other: Roll, today: Date) -> Defect? {
  child = try other.children.first_where(child => roll.keeps_from(other.center, child, today))
  Defect {
    reason: "child {child.id} has outgrown it with no last day, and has the same weekday at {other.center.name}",
  }
}
