// Lists of extra adults, in the form in which they're printed.
import time { Date }
import ./calendar { weekday_of }
import ./centers { Headcount }
import ./guarantees { adults_sent }

// That many extra adults, Monday to Friday, are in the room on each open day from the first to the
// last. The room is a position in its center's list.
pub data Assignment { room: Size, adults: [Headcount; 5], first_day: Date, last_day: Date }

pub fn Assignment.adults_on(self, date: Date) -> Headcount {
  claim result == adults_sent(self, date)

  if date < @first_day or date > @last_day { return 0 }
  weekday = weekday_of(date) else return 0
  @adults[Int(weekday)]
}

// The extra adults that are needed on one open day, by room.
pub data Shortage { date: Date, adults: List<Headcount> }

// The shortages have to cover every open day, in order. The assignments are sorted by their first
// day, and then by room.
pub fn assignments_for(shortages: [Shortage]) -> List<Assignment> {
  var assignments = List<Assignment>()
  for at, shortage in shortages {
    for room, adults in shortage.adults {
      latest = assignments.last_where(assignment => assignment.room == room)
      if adults == 0 or (latest is some(made) and shortage.date <= made.last_day) { continue }
      assignments.push(longest_assignment(shortages[at..], room))
    }
  }

  assignments
}

// Carries on from the first of these days while each weekday's number stays the same.
fn longest_assignment(shortages: [Shortage], room: Size) -> Assignment {
  first_day = shortages[0].date
  var assignment = Assignment { room, adults: [0; 5], first_day, last_day: first_day }
  var is_known = [false; 5]
  for shortage in shortages {
    weekday = Int(weekday_of(shortage.date) else panic("a center is only open on weekdays"))
    adults = shortage.adults[room]
    if is_known[weekday] and assignment.adults[weekday] != adults { break }

    is_known[weekday] = true
    assignment.adults[weekday] = adults
    if adults > 0 { assignment.last_day = shortage.date }
  }

  assignment
}
