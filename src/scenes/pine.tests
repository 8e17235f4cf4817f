// Pine is a center at the family's own location, and each test says what the servers have for it.
// It's asked on Monday 2027-01-11, unless a test gives another day.
import server/scenarios { CommandResult, run_command }
import ../calendar { Weekday }
import ../centers { Center, Headcount, Leeway, LeewayWeeks, Room }
import ../children { Booking, Child }
import ../main { serve_centers, serve_list }
import ../places { Location }
import ../samples { date, room }

// Each room has one adult on every weekday.
pub fn pine(
  capacity: Headcount = 1,
  children_per_adult: Headcount = 1,
  leeway_weeks: LeewayWeeks = 0,
) -> Center {
  Center {
    id: "pine",
    name: "Pine",
    location: Location { latitude: 44.98, longitude: -93.27 },
    leeway: Leeway { early_weeks: leeway_weeks, late_weeks: leeway_weeks },
    rooms: [
      Room { ..room("babies", 3, 18, capacity), children_per_adult },
      Room { ..room("toddlers", 18, 36, capacity), children_per_adult },
    ],
  }
}

// Each room has the space for four children, and the staff for two. It's closed on one Monday.
pub fn roomy_pine() -> Center {
  Center { ..pine(capacity: 4, children_per_adult: 2), closed: [date("2027-01-18")] }
}

pub fn booked(
  room_id: Text? = none,
  from: Str = "2026-10-05",
  until: Str? = none,
  days: [Weekday] = Weekday.all,
  center: Str = "pine",
  transfer_from: Text? = none,
) -> Booking {
  Booking {
    center,
    days,
    first_day: date(from),
    last_day: until.map(day => date(day)),
    room: room_id,
    transfer_from,
  }
}

pub fn child(id: Str, bookings: [Booking], born: Str = "2026-06-01") -> Child {
  Child { id, born: date(born), bookings }
}

// They take up the adult in the babies' room of `roomy_pine`.
pub fn two_babies(until: Str = "2027-02-12", days: [Weekday] = Weekday.all) -> List<Child> {
  ["a", "b"].map(id => child(id, [booked("babies", until: until, days: days)]))
}

// Families who want Mondays and Wednesdays, by the child's age and the last day of care.
pub const baby_to_february = "--born 2026-07-01 --days mon,wed --until 2027-02-26"
pub const baby_to_june = "--born 2026-07-01 --days mon,wed --until 2027-06-30"
pub const toddler_to_february = "--born 2025-03-01 --days mon,wed --until 2027-02-26"
pub const toddler_to_june = "--born 2025-03-01 --days mon,wed --until 2027-06-30"

pub fn ask_pine(
  center: Center,
  children: [Child],
  arguments: Str,
  today: Str = "2027-01-11",
) -> CommandResult {
  serve_centers([center])
  serve_list("pine", children)
  ask_from_pine(arguments, today)
}

// Oak is like Pine, but at that latitude.
pub fn ask_pine_and_oak(latitude: F64, at_pine: [Child], at_oak: [Child]) -> CommandResult {
  location = Location { ..pine().location, latitude }
  serve_centers([pine(), Center { ..pine(), id: "oak", name: "Oak", location }])
  serve_list("pine", at_pine)
  serve_list("oak", at_oak)
  ask_from_pine(baby_to_june, "2027-01-11")
}

fn ask_from_pine(arguments: Str, today: Str) -> CommandResult {
  run_command("--today {today} --near 44.98,-93.27 {arguments}")
}

pub fn pine_answer(exit_code: Int, section: Str) -> CommandResult {
  CommandResult { exit_code, stdout: "Pine (0.0 km)\n  {section.lines().join("\n  ")}\n" }
}
