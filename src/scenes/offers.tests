// What the command says of a center whose records fit together: its offers, or why it has none.
import server/scenarios { CommandResult, Peers, run_command }
import ../children { Child }
import ../main { serve_centers, serve_list, with_servers }
import ../samples { booking, triplets, with_twin_rooms }
import ./elm_and_oak { ElmAndOak, baby, elm_section, elm_street, family, oak_section }
import ./pine { ask_pine, pine_answer, roomy_pine }

with scenarios
with Peers = ElmAndOak()

// ## Offers

test "it prints each nearby center's earliest start, and the weekdays that open sooner" {
  with_servers(() => {
    expect run_command(family) == CommandResult { stdout: "{elm_section}\n\n{oak_section}\n" }
  })
}

test "an offer keeps within --from and --until" {
  with_servers(() => {
    run = run_command("{family} --within 2 --from 2027-06-01 --until 2027-08-31")
    expect run == CommandResult {
      stdout: "Elm Street (1.1 km)\n  Mon Wed Fri  from Wed 2027-06-02 to 2027-08-30, starting in babies\n",
    }
  })
}

test "--moves lists what the staff have to do for the offer to last" {
  with_servers(() => {
    expect run_command("{family} --within 2 --moves").stdout.trim_end() == """
      Elm Street (1.1 km)
        Mon Wed Fri  from Wed 2027-04-14 to 2028-11-29, starting in babies
          week of 2027-04-12: the new child starts in babies
          week of 2027-04-19: baby moves from babies to toddlers
          week of 2027-12-06: the new child moves from babies to toddlers
        Sooner on other days:
          Wed Thu Fri  from Thu 2027-04-01 to 2028-11-30, starting in babies
      """
  })
}

// ## Refusals

test "it exits with 1 if there's no place, or no center" {
  with_servers(() => {
    expect run_command(
      "--born 2026-12-01 --days mon,tue,wed,thu,fri --near 45,-93 --within 2 --until 2027-04-09"
    )
      == CommandResult {
        exit_code: 1,
        stdout: "Elm Street (1.1 km)\n  Mon Tue Wed Thu Fri  no lasting start\n",
      }

    expect run_command("--born 2020-01-01 --days mon --near 45,-93 --within 2") == CommandResult {
      exit_code: 1,
      stdout: "Elm Street (1.1 km)\n  No place: it isn't open to a child of that age on the dates asked for.\n",
    }

    expect run_command("{family} --within 1")
      == CommandResult { exit_code: 1, stderr: "place-opens: no center is within 1 km\n" }
  })
}

test "an overbooked center names the week, and --today moves the forecast past it" {
  with_servers(() => {
    serve_list("elm", [baby(), Child { ..baby(), id: "twin" }])
    serve_list("oak", [])
    expect run_command("{family} --within 2") == CommandResult {
      exit_code: 1,
      stdout: "Elm Street (1.1 km)\n  No place: it's already overbooked by the week of 2027-03-01.\n",
    }

    // By then the twins are toddlers, and they fill that room on Mondays until they turn two.
    expect run_command("{family} --within 2 --today 2027-05-01").stdout.trim_end() == """
      Elm Street (1.1 km)
        Mon Wed Fri  from Wed 2028-05-03 to 2028-11-29, starting in toddlers
        Sooner on other days:
          Wed Thu Fri  from Wed 2027-05-05 to 2028-11-30, starting in babies
      """
  })
}

test "a stay that's too short for its weekdays isn't refused for the child's age" {
  (today, dates) = each(
    ("2027-01-11", "--from 2027-01-18 --until 2027-01-22"),
    ("2027-01-12", "--until 2027-01-15"),
  )
  family_of = "--born {each("2026-07-01", "2023-01-01")} --days mon,tue,wed,thu,fri"
  more = each("", "--extra-adults 1 --visits 2 --moves")
  with_servers(() => {
    expect ask_pine(roomy_pine(), [], "{family_of} {dates} {more}", today) == pine_answer(
      1,
      "No place: the dates asked for have too few open weekdays from 2027-01-18 on.",
    )
  })
}

test "the line about age stays if there are enough open weekdays, however far off they are" {
  dates = each(
    "--until 2027-06-30",
    "--from 2027-01-18 --until 2027-01-20",
    "--until 9999-12-31",
    "--from 9999-12-30 --until 9999-12-31",
    "--from 9999-12-31",
  )
  with_servers(() => {
    expect ask_pine(roomy_pine(), [], "--born 2023-01-01 --days mon,wed {dates}")
      == pine_answer(1, "No place: it isn't open to a child of that age on the dates asked for.")
  })
}

test "open weekdays are counted up to the calendar's last day" {
  with_servers(() => {
    expect ask_pine(
      roomy_pine(),
      [],
      "--born 2026-07-01 --days mon,wed --from 9999-12-31 --until 9999-12-31",
    )
      == pine_answer(
        1,
        "No place: the dates asked for have too few open weekdays from 9999-12-31 on.",
      )
  })
}

// ## Searches that give up

fn triplets_at_elm() -> List<Child> { triplets("2026-05-03", booking("elm", [], "2026-11-02")) }

test "a search that gives up says so, and exits with 3" {
  with_servers(() => {
    serve_centers([with_twin_rooms(elm_street(), 0, 24)])
    serve_list("elm", triplets_at_elm()[..2])
    run = run_command("{family} --effort 0")
    expect run.exit_code == 3 and run.stdout.contains("The search gave up on some dates")
    expect run_command(family).exit_code == 0

    serve_list("elm", triplets_at_elm())
    expect run_command("{family} --effort 0") == CommandResult {
      exit_code: 3,
      stdout: "Elm Street (1.1 km)\n  Unknown: the search gave up on the children who are already booked, so try a higher --effort\n",
    }
  })
}

test "weekdays that the search gave up on aren't called full" {
  with_servers(() => {
    serve_centers([with_twin_rooms(elm_street(), 0, 24)])
    serve_list("elm", triplets_at_elm()[..2])
    arguments = "{family} --until 2027-08-31"
    expect run_command(arguments).stdout.lines()[1] == "  Mon Wed Fri  no lasting start"
    expect run_command("{arguments} --effort 0").stdout.lines()[1] == "  Mon Wed Fri  unknown"
  })
}
