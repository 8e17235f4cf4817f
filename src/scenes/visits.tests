// What the command adds with --visits.
import server/scenarios { CommandResult, Peers, run_command }
import ../calendar { days_after }
import ../main { with_servers }
import ../samples { date }
import ./elm_and_oak { ElmAndOak, family }
import ./pine { ask_pine, baby_to_february, booked, child, pine_answer, roomy_pine, two_babies }

with scenarios
with Peers = ElmAndOak()

test "visits pass over a closed day, and may be on any weekday and before --from" {
  with_servers(() => {
    expect ask_pine(roomy_pine(), [], "{baby_to_february} --from 2027-01-20 --visits 3")
      == pine_answer(0, """
        Mon Wed  from Wed 2027-01-20 to 2027-02-24, starting in babies
          Visits: Thu 2027-01-14, Fri 2027-01-15, Tue 2027-01-19
        """)
  })
}

test "no visit is before the first Monday, and the offer stands without any" {
  with_servers(() => {
    expect ask_pine(roomy_pine(), [], "{baby_to_february} --visits 5") == pine_answer(0, """
      Mon Wed  from Mon 2027-01-11 to 2027-02-24, starting in babies
        No days for visits.
      """)

    expect ask_pine(roomy_pine(), [], "{baby_to_february} --visits 5 --from 2027-01-13")
      == pine_answer(0, """
        Mon Wed  from Wed 2027-01-13 to 2027-02-24, starting in babies
          Visits: Mon 2027-01-11, Tue 2027-01-12
        """)
  })
}

const pine_days = "--days mon,wed --until 2027-02-26"

test "visits begin on the day that the child is old enough for the center" {
  with_servers(() => {
    expect ask_pine(roomy_pine(), [], "{pine_days} --born 2026-10-21 --from 2027-01-25 --visits 5")
      == pine_answer(0, """
        Mon Wed  from Mon 2027-01-25 to 2027-02-24, starting in babies
          Visits: Thu 2027-01-21, Fri 2027-01-22
        """)
  })
}

test "visits to an older room begin when the child could start in it, leeway included" {
  arguments = "{pine_days} --born 2025-08-04 --from 2027-02-10 --visits 4"
  with_servers(() => {
    expect ask_pine(roomy_pine(), [], arguments) == pine_answer(0, """
      Mon Wed  from Wed 2027-02-10 to 2027-02-24, starting in toddlers
        Visits: Mon 2027-02-08, Tue 2027-02-09
      """)

    var lenient = roomy_pine()
    lenient.leeway.early_weeks = 1
    expect ask_pine(lenient, [], arguments) == pine_answer(0, """
      Mon Wed  from Wed 2027-02-10 to 2027-02-24, starting in toddlers
        Visits: Thu 2027-02-04, Fri 2027-02-05, Mon 2027-02-08, Tue 2027-02-09
      """)
  })
}

test "no visit is more than 14 days before the start" {
  var center = roomy_pine()
  center.closed.extend(List.filled_by(11, days => days_after(date("2027-02-02"), days)))
  with_servers(() => {
    expect ask_pine(center, [], "{baby_to_february} --from 2027-02-15 --visits 10")
      == pine_answer(0, """
        Mon Wed  from Mon 2027-02-15 to 2027-02-24, starting in babies
          Visits: Mon 2027-02-01
        """)
  })
}

// These two need the babies' one adult until Monday 2027-02-08, so asking for more visits adds
// none.
test "visits come before the moves, and don't count on extra adults or get listed for them" {
  children = two_babies(until: "2027-02-08")
  visits = each(1, 10)
  with_servers(() => {
    expect ask_pine(
      roomy_pine(),
      children,
      "{baby_to_february} --visits {visits} --moves --extra-adults 1",
    )
      == pine_answer(0, """
        Mon Wed  from Wed 2027-02-10 to 2027-02-24, starting in babies
          Visits: Tue 2027-02-09
          week of 2027-02-08: the new child starts in babies
        With extra adults:
          Mon Wed  from Mon 2027-01-11 to 2027-02-24, starting in babies
            babies: Mon +1 Wed +1 from 2027-01-11 to 2027-02-08
            week of 2027-01-11: the new child starts in babies
        """)
  })
}

test "a center with no offer on the weekdays asked for gets no line about visits" {
  mondays = two_babies(days: [:mon, :tue, :wed])
  with_servers(() => {
    expect ask_pine(roomy_pine(), [], "{pine_days} --born 2023-01-01 --visits 2")
      == pine_answer(1, "No place: it isn't open to a child of that age on the dates asked for.")
    expect ask_pine(
      roomy_pine(),
      two_babies() + [child("c", [booked("babies", until: "2027-02-12")])],
      "{baby_to_february} --visits 2",
    ) == pine_answer(1, "No place: it's already overbooked by the week of 2027-01-11.")
    expect ask_pine(
      roomy_pine(),
      mondays,
      "--born 2026-07-01 --days mon,wed --until 2027-01-29 --visits 2",
    )
      == pine_answer(0, """
        Mon Wed  no lasting start
        Sooner on other days:
          Thu Fri  from Thu 2027-01-14 to 2027-01-29, starting in babies
        """)
  })
}

// Each center has one place for a baby. Elm Street's is taken on Mondays and Tuesdays, and Oak
// Park's on Wednesdays.
test "each center's offer gets its own visits, and nothing else changes" {
  more = each("", "--moves", "--moves --extra-adults 1")
  with_servers(() => {
    plain = run_command("{family} {more}")
    run = run_command("{family} {more} --visits 4")
    lines = run.stdout.lines()
    expect lines.filter(line => line.contains("Visits")) == [
      "    Visits: Fri 2027-04-02, Wed 2027-04-07, Thu 2027-04-08, Fri 2027-04-09",
      "    Visits: Fri 2027-09-10, Mon 2027-09-13, Tue 2027-09-14, Thu 2027-09-16",
    ]
    expect CommandResult {
      ..run,
      stdout: lines.filter(line => not line.contains("Visits")).join("\n") + "\n",
    } == plain
  })
}
