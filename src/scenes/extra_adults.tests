// What the command adds with --extra-adults.
import server/scenarios
import ../centers { Staffing }
import ../children { Child }
import ../main { with_servers }
import ../samples { date, triplets, with_twin_rooms }
import ./pine {
  ask_pine, baby_to_february, baby_to_june, booked, child, pine, pine_answer, roomy_pine,
  two_babies,
}

with scenarios

test "extra adults open a sooner start, and a closed day doesn't break their line" {
  adults = each(1, 10_000)
  with_servers(() => {
    expect ask_pine(roomy_pine(), two_babies(), "{baby_to_february} --extra-adults {adults}")
      == pine_answer(0, """
        Mon Wed  from Mon 2027-02-15 to 2027-02-24, starting in babies
        With extra adults:
          Mon Wed  from Mon 2027-01-11 to 2027-02-24, starting in babies
            babies: Mon +1 Wed +1 from 2027-01-11 to 2027-02-10
        """)
  })
}

test "a start that's sooner in the same week is printed, with its one day's adult" {
  var center = pine()
  center.rooms[0].capacity = 2
  k = child("k", [booked("babies", until: "2027-01-12")])
  with_servers(() => {
    expect ask_pine(center, [k], "{baby_to_june} --extra-adults 1") == pine_answer(0, """
      Mon Wed  from Wed 2027-01-13 to 2027-06-30, starting in babies
      With extra adults:
        Mon Wed  from Mon 2027-01-11 to 2027-06-30, starting in babies
          babies: Mon +1 from 2027-01-11 to 2027-01-11
      """)
  })
}

test "extra adults open nothing in a room that has no more space" {
  var small = roomy_pine()
  small.rooms[0].capacity = 2
  with_servers(() => {
    expect ask_pine(small, two_babies(), "{baby_to_february} --extra-adults 5")
      == pine_answer(0, """
        Mon Wed  from Mon 2027-02-15 to 2027-02-24, starting in babies
        Extra adults open no sooner start.
        """)
  })
}

test "no adult is asked for once a child can move up, and --moves says so after the adults" {
  var center = roomy_pine(), children = two_babies()
  center.leeway.early_weeks = 2
  children[0].born = date("2025-08-15")
  with_servers(() => {
    expect ask_pine(center, children, "{baby_to_february} --extra-adults 1") == pine_answer(0, """
      Mon Wed  from Mon 2027-02-01 to 2027-02-24, starting in babies
      With extra adults:
        Mon Wed  from Mon 2027-01-11 to 2027-02-24, starting in babies
          babies: Mon +1 Wed +1 from 2027-01-11 to 2027-01-27
      """)

    expect ask_pine(center, children, "{baby_to_february} --extra-adults 1 --moves")
      == pine_answer(0, """
        Mon Wed  from Mon 2027-02-01 to 2027-02-24, starting in babies
          week of 2027-02-01: a moves from babies to toddlers
          week of 2027-02-01: the new child starts in babies
        With extra adults:
          Mon Wed  from Mon 2027-01-11 to 2027-02-24, starting in babies
            babies: Mon +1 Wed +1 from 2027-01-11 to 2027-01-27
            week of 2027-01-11: the new child starts in babies
            week of 2027-02-01: a moves from babies to toddlers
        """)
  })
}

test "a start that needs extra adults isn't an offer for the exit code" {
  arguments = "--born 2026-07-01 --days mon,wed --until 2027-01-29 --extra-adults 1"
  with_servers(() => {
    expect ask_pine(roomy_pine(), two_babies(), arguments) == pine_answer(1, """
      Mon Wed  no lasting start
      With extra adults:
        Mon Wed  from Mon 2027-01-11 to 2027-01-27, starting in babies
          babies: Mon +1 Wed +1 from 2027-01-11 to 2027-01-27
      """)
  })
}

test "extra adults add nothing to a center that's unknown, or isn't open to that age" {
  a = two_babies()[0]
  with_servers(() => {
    expect ask_pine(roomy_pine(), [a, a], "{baby_to_february} --extra-adults 1")
      == pine_answer(3, "Unknown: child a is listed twice")
    expect ask_pine(roomy_pine(), two_babies(), "--born 2020-01-01 --days mon --extra-adults 1")
      == pine_answer(1, "No place: it isn't open to a child of that age on the dates asked for.")
  })
}

fn wednesday_toddlers(ids: [Str], from: Str, until: Str) -> List<Child> {
  ids.map(id => child(id, [booked("toddlers", from, until, [:wed])], born: "2025-01-01"))
}

test "an overbooked center's booked children have the first call on the extra adults" {
  children = two_babies() + wednesday_toddlers(["c", "d", "e"], "2026-10-05", "2027-01-20")
  with_servers(() => {
    expect ask_pine(roomy_pine(), children, "{baby_to_february} --extra-adults 1")
      == pine_answer(1, """
        No place: it's already overbooked by the week of 2027-01-11.
        To keep the children already booked:
          toddlers: Wed +1 from 2027-01-13 to 2027-01-20
        With extra adults:
          Mon Wed  from Mon 2027-01-25 to 2027-02-24, starting in babies
            toddlers: Wed +1 from 2027-01-13 to 2027-01-20
            babies: Mon +1 Wed +1 from 2027-01-25 to 2027-02-10
        """)

    expect ask_pine(roomy_pine(), children, "{baby_to_february} --extra-adults 2")
      == pine_answer(1, """
        No place: it's already overbooked by the week of 2027-01-11.
        To keep the children already booked:
          toddlers: Wed +1 from 2027-01-13 to 2027-01-20
        With extra adults:
          Mon Wed  from Mon 2027-01-11 to 2027-02-24, starting in babies
            babies: Mon +1 Wed +1 from 2027-01-11 to 2027-02-10
            toddlers: Wed +1 from 2027-01-13 to 2027-01-20
        """)
  })
}

test "extra adults may keep the booked children, and still open no start" {
  var center = pine()
  center.rooms[0].capacity = 2
  children = ["j", "k"].map(id => child(id, [booked("babies", until: "2027-06-30")]))
  with_servers(() => {
    expect ask_pine(center, children, "{baby_to_june} --extra-adults 1") == pine_answer(1, """
      No place: it's already overbooked by the week of 2027-01-11.
      To keep the children already booked:
        babies: Mon +1 Tue +1 Wed +1 Thu +1 Fri +1 from 2027-01-11 to 2027-06-30
      Extra adults open no sooner start.
      """)
  })
}

test "extra adults cover a week in which a room has no staff" {
  var center = roomy_pine()
  center.rooms[0].staffing.extend([
    Staffing { from: date("2027-01-25"), adults: [0; 5] },
    Staffing { from: date("2027-02-01"), adults: [1; 5] },
  ])
  with_servers(() => {
    expect ask_pine(center, two_babies(), "{baby_to_february} --extra-adults 2")
      == pine_answer(1, """
        No place: it's already overbooked by the week of 2027-01-25.
        To keep the children already booked:
          babies: Mon +1 Tue +1 Wed +1 Thu +1 Fri +1 from 2027-01-25 to 2027-01-29
        With extra adults:
          Mon Wed  from Mon 2027-01-11 to 2027-02-24, starting in babies
            babies: Mon +1 Wed +1 from 2027-01-11 to 2027-01-20
            babies: Mon +2 Tue +1 Wed +2 Thu +1 Fri +1 from 2027-01-25 to 2027-01-29
            babies: Mon +1 Wed +1 from 2027-02-01 to 2027-02-10
        """)
  })
}

test "a center that extra adults can't mend is told the week and the room" {
  children = two_babies()
    + wednesday_toddlers(["c", "d", "e"], "2026-10-05", "2027-02-24")
    + wednesday_toddlers(["f", "g"], "2027-02-03", "2027-02-24")
  with_servers(() => {
    expect ask_pine(roomy_pine(), children, "{baby_to_february} --extra-adults 5")
      == pine_answer(1, """
        No place: it's already overbooked by the week of 2027-01-11.
        Still overbooked with extra adults by the week of 2027-02-01, in toddlers.
        """)
  })
}

test "two rooms that need the same extra adult are both named" {
  children = two_babies()
    + [child("f", [booked("babies", until: "2027-02-12")])]
    + wednesday_toddlers(["c", "d", "e"], "2027-01-20", "2027-02-24")
  with_servers(() => {
    expect ask_pine(roomy_pine(), children, "{baby_to_february} --extra-adults 1")
      == pine_answer(1, """
        No place: it's already overbooked by the week of 2027-01-11.
        Still overbooked with extra adults by the week of 2027-01-18, in babies, toddlers.
        """)
  })
}

fn triplets_from(first_day: Str) -> List<Child> {
  triplets("2026-06-01", booked(from: first_day, until: "2027-02-26"))
}

const gave_up =
  "The search with extra adults gave up, so a higher --effort may find a better answer."

test "a search with extra adults that gives up says so last, denies no start, and exits with 3" {
  arguments = "{baby_to_february} --extra-adults 1"
  twins = with_twin_rooms(roomy_pine(), 3, 18)
  var unstaffed = copy twins
  for edit twin in unstaffed.rooms { twin.staffing[0].adults = [0; 5] }
  with_servers(() => {
    run = ask_pine(twins, triplets_from("2027-01-11")[..2], "{arguments} --effort 0")
    expect run.exit_code == 3 and run.stdout.ends_with("a sooner start.\n  {gave_up}\n")

    expect ask_pine(
      unstaffed,
      triplets_from("2027-02-01"),
      "{baby_to_february} --extra-adults 2 --effort 0",
    )
      == pine_answer(3, """
        No place: it's already overbooked by the week of 2027-02-01.
        {gave_up}
        """)
    expect ask_pine(unstaffed, triplets_from("2027-02-01"), "{baby_to_february} --extra-adults 2")
      == pine_answer(1, """
        No place: it's already overbooked by the week of 2027-02-01.
        Still overbooked with extra adults by the week of 2027-02-01, in babies, toddlers.
        """)

    // If the ordinary search gave up on the booked children, the center is unknown.
    expect ask_pine(twins, triplets_from("2027-01-11"), "{arguments} --effort 0") == pine_answer(
      3,
      "Unknown: the search gave up on the children who are already booked, so try a higher --effort",
    )
  })
}
