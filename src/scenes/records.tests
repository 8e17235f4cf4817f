// What the command makes of records that are in doubt, and of a child who's in two centers' lists.
import server/scenarios { CommandResult, Peers, run_command }
import ../centers { Ages }
import ../children { Booking, Child }
import ../main { serve_centers, serve_list, with_servers }
import ../samples { booking, date }
import ./elm_and_oak { ElmAndOak, baby, elm_street, family, mover, mover_before_transfer, oak_park }
import ./pine {
  ask_pine, ask_pine_and_oak, baby_to_june, booked, child, pine, pine_answer, toddler_to_june,
}

with scenarios
with Peers = ElmAndOak()

// ## One center's list

test "a booking at a center that the chain doesn't have frees no place" {
  with_servers(() => {
    serve_centers([elm_street()])
    serve_list("elm", [baby(), mover(to: "Elm")])
    expect run_command(family) == CommandResult {
      exit_code: 3,
      stdout: "Elm Street (1.1 km)\n  Unknown: child mover is booked at center Elm, which the chain doesn't have\n",
    }
  })
}

fn transfer_to_oak() -> Booking {
  booked(from: "2027-02-01", center: "oak", transfer_from: "pine")
}

test "a booking with no weekdays leaves its center unknown, unless it's over" {
  blank = booked("babies", days: [])
  ended = Booking { ..blank, last_day: date("2026-12-18") }
  with_servers(() => {
    expect ask_pine(pine(), [child("k", [blank])], baby_to_june)
      == pine_answer(3, "Unknown: child k has a booking with no weekdays")
    expect ask_pine(pine(), [child("k", [ended])], baby_to_june)
      == pine_answer(0, "Mon Wed  from Mon 2027-01-11 to 2027-06-30, starting in babies")

    // It may be at another center.
    k = child("k", [booked("babies"), Booking { ..transfer_to_oak(), days: [] }])
    expect ask_pine_and_oak(45.98, [k], [k])
      == pine_answer(3, "Unknown: child k has a booking with no weekdays")
  })
}

test "an outgrown booking with no weekdays is accepted, and holds no place" {
  blank = child("k", [booked("toddlers", days: [])], born: "2024-01-01")
  filled_in = child("k", [booked("toddlers")], born: "2024-01-01")
  with_servers(() => {
    expect ask_pine(pine(), [blank], toddler_to_june)
      == pine_answer(0, "Mon Wed  from Mon 2027-01-11 to 2027-06-30, starting in toddlers")
    expect ask_pine(pine(), [filled_in], toddler_to_june)
      == pine_answer(1, "Mon Wed  no lasting start")
  })
}

test "of several defects, the rooms' comes first, and then the first child's" {
  k = child("k", [booked("attic", days: [])])
  j = child("j", [booked("babies", days: [])])
  var with_gap = pine()
  with_gap.rooms[1].ages = Ages { from_months: 19, under_months: 36 }
  with_servers(() => {
    expect ask_pine(pine(), [k, j], baby_to_june)
      == pine_answer(3, "Unknown: child k is in room attic, which it doesn't have")
    expect ask_pine(pine(), [j, k], baby_to_june)
      == pine_answer(3, "Unknown: child j has a booking with no weekdays")
    expect ask_pine(with_gap, [j, k], baby_to_june)
      == pine_answer(3, "Unknown: no room takes children of 18 months")
  })
}

// ## Lists that disagree

const disputed_sections = """
  Elm Street (1.1 km)
    Unknown: its list and Oak Park's disagree about child mover

  Oak Park (5.6 km)
    Unknown: its list and Elm Street's disagree about child mover
  """

test "a transfer that's booked or called off between two calls leaves both centers unknown" {
  with_servers(() => {
    match each("elm", "oak") {
      "elm" => serve_list("elm", [baby(), mover_before_transfer()])
      else => serve_list("oak", [])
    }

    expect run_command(family) == CommandResult { exit_code: 3, stdout: "{disputed_sections}\n" }
  })
}

test "a list that has another center's children in place of its own puts that center in doubt" {
  with_servers(() => {
    serve_list("oak", [baby()])
    run = run_command(family)
    expect run.exit_code == 3 and run.stdout.trim_end() == """
      Elm Street (1.1 km)
        Unknown: its list and Oak Park's disagree about child mover

      Oak Park (5.6 km)
        Unknown: child baby is listed here, but has no booking here
      """
  })
}

test "a place isn't offered if it's promised in the list of a center that isn't nearby" {
  with_servers(() => {
    serve_list("oak", [])
    expect run_command("--born 2026-12-01 --days wed --near 45.05,-93 --within 1")
      == CommandResult {
        exit_code: 3,
        stdout: "Oak Park (0.0 km)\n  Unknown: its list and Elm Street's disagree about child mover\n",
      }
  })
}

test "what's said of a center doesn't depend on which others are nearby" {
  lists: List<List<Child>> = [
    [],
    [mover()],
    [mover_before_transfer()],
    [mover(first_day: "2027-05-03")],
  ]
  near = each("45.01,-93", "45.05,-93")
  with_servers(() => {
    serve_list(each("elm", "oak"), lists[each(0..lists.size)])
    alone = run_command("--born 2026-12-01 --days wed --near {near} --within 1").stdout
    among_all = run_command("--born 2026-12-01 --days wed --near {near} --within 500").stdout
    expect alone != "" and among_all.starts_with("{alone}\n")
  })
}

test "an unrelated record doesn't hide a disputed transfer" {
  k = child("k", [booked("babies"), transfer_to_oak()])
  other_k = child("k", [booked(from: "2027-05-03", center: "oak")])
  w = child("w", [])
  disputes: List<List<Child>> = [[other_k, w], [w], [k, other_k]]
  with_servers(() => {
    expect ask_pine_and_oak(45.98, [k], disputes[each(0..disputes.size)])
      == pine_answer(3, "Unknown: its list and Oak's disagree about child k")
    expect ask_pine_and_oak(45.98, [k], [w, k])
      == pine_answer(0, "Mon Wed  from Mon 2027-02-01 to 2027-06-30, starting in babies")
  })
}

// ## Returns to a center

test "a child who outgrows one center has those days back at the other" {
  // Oak Park takes only babies, and has this child's Wednesdays until their first birthday.
  sharer = Child {
    id: "sharer",
    born: date("2026-06-02"),
    bookings: [
      Booking { ..booking("elm", [:mon, :wed], "2026-12-07"), room: "babies" },
      booking("oak", [:wed], "2027-01-06"),
    ],
  }

  var elm = elm_street(), oak = oak_park()
  elm.rooms[1].capacity = 1
  oak.rooms[1].ages = Ages { from_months: 6, under_months: 12 }
  with_servers(() => {
    serve_centers([elm, oak])
    for center in ["elm", "oak"] { serve_list(center, [sharer]) }
    run = run_command("--born 2026-08-01 --days wed --near 45,-93")
    expect run.stdout.lines()[1] == "  Wed  from Wed 2028-06-07 to 2028-07-26, starting in toddlers"
  })
}

test "a booking that's left over at the old center takes no place from a child who transfers" {
  var k = child("k", [booked(from: "2027-03-01"), transfer_to_oak()])
  if each(false, true) { k.bookings.push(booked("babies", until: "2027-02-28")) }
  reason = "Unknown: child k is booked again from 2027-03-01 at the center that they transfer from"
  with_servers(() => {
    expect ask_pine_and_oak(44.99, [k], [k]) == CommandResult {
      exit_code: 3,
      stdout: "Pine (0.0 km)\n  {reason}\n\nOak (1.1 km)\n  {reason}\n",
    }
  })
}

test "a return is accepted if it's a transfer back, or comes after the other booking's last day" {
  returns: List<List<Booking>> = [
    [booked(from: "2027-03-01", transfer_from: "oak"), transfer_to_oak()],
    [booked(from: "2027-03-01"), Booking { ..transfer_to_oak(), last_day: date("2027-02-26") }],
  ]
  k = child("k", returns[each(0..returns.size)])
  with_servers(() => {
    run = ask_pine_and_oak(44.99, [k], [k])
    expect run.exit_code == 0 and run.stdout.trim_end() == """
      Pine (0.0 km)
        Mon Wed  no lasting start

      Oak (1.1 km)
        Mon Wed  from Mon 2027-03-01 to 2027-06-30, starting in babies
      """
  })
}
