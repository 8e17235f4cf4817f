// What the command does when a later booking names a room.
import server/scenarios
import ../calendar { days_after }
import ../centers { Center, Room }
import ../children { Child }
import ../main { with_servers }
import ../samples { date }
import ./pine {
  ask_pine, baby_to_june, booked, child, pine, pine_answer, toddler_to_february, toddler_to_june,
}

with scenarios

// Child k is booked in one room until that day, and in the other from the next.
fn changing_rooms(born: Str, room: Str, last_day: Str, next_room: Str) -> Child {
  next_day = "{days_after(date(last_day), 1)}"
  child("k", [booked(room, until: last_day), booked(next_room, from: next_day)], born)
}

test "a room that a child is booked into from Monday isn't offered from that Monday" {
  center = pine(leeway_weeks: each(8, 0))
  k = changing_rooms("2025-09-01", "babies", "2027-01-10", "toddlers")
  with_servers(() => {
    expect ask_pine(center, [k], toddler_to_february, today: "2027-01-08")
      == pine_answer(1, "Mon Wed  no lasting start")
  })
}

test "a later booking changes the child's room on the next Monday, even before the leeway allows" {
  k = changing_rooms("2025-09-01", "babies", "2027-01-19", "toddlers")
  with_servers(() => {
    expect ask_pine(pine(), [k], "{baby_to_june} --moves") == pine_answer(0, """
      Mon Wed  from Mon 2027-01-25 to 2027-06-30, starting in babies
        week of 2027-01-25: k moves from babies to toddlers
        week of 2027-01-25: the new child starts in babies
      """)
  })
}

fn pine_with_toddlers_in(room_ids: [Str]) -> Center {
  [babies, toddlers] = pine().rooms else panic("Pine has two rooms")
  Center { ..pine(), rooms: [babies] + room_ids.map(id => Room { ..toddlers, id }) }
}

test "a later booking can change between rooms for the same ages" {
  center = pine_with_toddlers_in(["a", "b"])
  k = changing_rooms("2025-01-01", "a", "2027-01-31", "b")
  with_servers(() => {
    expect ask_pine(center, [k], "{toddler_to_june} --moves") == pine_answer(0, """
      Mon Wed  from Mon 2027-02-01 to 2027-06-30, starting in a
        week of 2027-02-01: k moves from a to b
        week of 2027-02-01: the new child starts in a
      """)
  })
}

test "two changes of room on one Monday are one move, and the room between them stays free" {
  bookings = [booked("a"), booked("b", from: "2027-01-26"), booked("c", from: "2027-01-28")]
  k = child("k", bookings, born: "2025-01-01")
  with_servers(() => {
    expect ask_pine(pine_with_toddlers_in(["a", "b", "c"]), [k], "{toddler_to_june} --moves")
      == pine_answer(0, """
        Mon Wed  from Mon 2027-01-11 to 2027-06-30, starting in b
          week of 2027-01-11: the new child starts in b
          week of 2027-02-01: k moves from a to c
        """)
  })
}

test "a midweek return has its room from the next Monday, until the present booking has ended" {
  bookings = [booked("babies", until: "2027-01-29"), booked("toddlers", from: "2027-03-03")]
  k = child("k", bookings, born: "2025-10-01")
  arguments = "--born 2025-03-01 --days wed --until 2027-03-05"
  with_servers(() => {
    expect ask_pine(pine(), [k], arguments)
      == pine_answer(0, "Wed  from Wed 2027-01-13 to 2027-03-03, starting in toddlers")
    expect ask_pine(pine(), [k], arguments, today: "2027-02-01") == pine_answer(0, """
      Wed  no lasting start
      Sooner on other days:
        Mon  from Mon 2027-02-01 to 2027-03-01, starting in toddlers
        Tue  from Tue 2027-02-02 to 2027-03-02, starting in toddlers
      """)
  })
}

test "a renewal that names a younger room takes nobody down" {
  k = changing_rooms("2025-07-01", "toddlers", "2027-01-31", "babies")
  with_servers(() => {
    expect ask_pine(pine(leeway_weeks: 8), [k], "{baby_to_june} --moves") == pine_answer(0, """
      Mon Wed  from Mon 2027-01-11 to 2027-06-30, starting in babies
        week of 2027-01-11: the new child starts in babies
      """)
  })
}

test "a room that a later booking names counts for visits and for extra adults" {
  k = changing_rooms("2025-09-01", "babies", "2027-01-20", "toddlers")
  roomy = pine(capacity: 2)
  var leaving = copy k
  leaving.bookings[1].last_day = date("2027-01-28")
  with_servers(() => {
    expect ask_pine(roomy, [leaving], "{toddler_to_february} --visits 3") == pine_answer(0, """
      Mon Wed  from Mon 2027-02-01 to 2027-02-24, starting in toddlers
        Visits: Thu 2027-01-21, Fri 2027-01-22, Fri 2027-01-29
      Sooner on other days:
        Mon Fri  from Fri 2027-01-29 to 2027-02-26, starting in toddlers
        Wed Fri  from Fri 2027-01-29 to 2027-02-26, starting in toddlers
        Tue Fri  from Fri 2027-01-29 to 2027-02-26, starting in toddlers
        Thu Fri  from Fri 2027-01-29 to 2027-02-26, starting in toddlers
      """)

    expect ask_pine(roomy, [k], "{toddler_to_february} --extra-adults 1") == pine_answer(1, """
      Mon Wed  no lasting start
      With extra adults:
        Mon Wed  from Mon 2027-01-11 to 2027-02-24, starting in toddlers
          toddlers: Mon +1 Wed +1 from 2027-01-25 to 2027-02-24
      """)
  })
}

test "a later booking in a room that the center doesn't have frees no place" {
  k = changing_rooms("2025-09-01", "babies", "2027-01-19", "Toddlers")
  with_servers(() => {
    expect ask_pine(pine(), [k], toddler_to_february)
      == pine_answer(3, "Unknown: child k is in room Toddlers, which it doesn't have")
  })
}
