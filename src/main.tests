// These tests run the real main against two fake servers.
import json
import server/scenarios {
  Behavior, CommandResult, Peers, checkpoint, peer_address, run_command, set_peer,
  set_peer_behavior,
}
import ./children { Child }
import ./samples { booking, date, triplets, with_twin_rooms }
import ./scenes/elm_and_oak { ElmAndOak, baby, elm_section, elm_street, family, mover, oak_section }
import ./scenes/pine { ask_pine, pine_answer, roomy_pine }

with scenarios
with Peers = ElmAndOak()

// ## The fake servers

pub fn with_servers(scene: fn()) {
  settings: [Str] = [
    "ROOMS_URL={peer_address("rooms")}",
    "ENROLLMENTS_URL={peer_address("enrollments")}",
    "ENROLLMENTS_TOKEN=placeholder-token",
  ]
  scenarios.run(main, autostart: false, settings: settings, scene)
}

pub fn centers_json(listed: [Center]) -> Text { "\{\"centers\": {json.encode(listed)}}" }
pub fn children_json(listed: [Child]) -> Text { "\{\"children\": {json.encode(listed)}}" }

pub fn serve_centers(listed: [Center]) {
  set_peer_behavior("rooms", Behavior { body: centers_json(listed) })
}

pub fn serve_list(center: Str, listed: [Child]) {
  path = "/centers/{center}/children"
  set_peer_behavior("enrollments", Behavior { path, body: children_json(listed) })
}

// ## Tests

test "it prints each nearby center's earliest start, and the weekdays that open sooner" {
  with_servers(() => {
    expect run_command(family) == CommandResult { stdout: "{elm_section}\n\n{oak_section}\n" }
  })
}

test "an offer keeps within --from and --until" {
  with_servers(() => {
    run = run_command("{family} --within 2 --from 2027-06-01 --until 2027-08-31")
    expect run == CommandResult {
      stdout: "Elm Street (1.1 km)\n  Mon Wed Fri  from Wed 2027-06-02 to 2027-08-30, starting in babies\n",
    }
  })
}

test "--moves lists what the staff have to do for the offer to last" {
  with_servers(() => {
    expect run_command("{family} --within 2 --moves").stdout.trim_end() == """
      Elm Street (1.1 km)
        Mon Wed Fri  from Wed 2027-04-14 to 2028-11-29, starting in babies
          week of 2027-04-12: the new child starts in babies
          week of 2027-04-19: baby moves from babies to toddlers
          week of 2027-12-06: the new child moves from babies to toddlers
        Sooner on other days:
          Wed Thu Fri  from Thu 2027-04-01 to 2028-11-30, starting in babies
      """
  })
}

test "it only reads, tells the servers nothing of the family, and sends a token to its own server" {
  with_servers(() => {
    since = checkpoint()
    _ = run_command(family)
    calls = since.outgoing_calls("GET")
    expect calls.size == 4 and since.outgoing_calls("POST").is_empty()
    expect not calls.any(call => call.contains("2026-12-01") or call.contains("-93"))
    expect calls.all(call => call.contains("placeholder-token") == call.contains("/children"))
  })
}

test "it exits with 1 if there's no place, or no center" {
  with_servers(() => {
    expect run_command(
      "--born 2026-12-01 --days mon,tue,wed,thu,fri --near 45,-93 --within 2 --until 2027-04-09"
    )
      == CommandResult {
        exit_code: 1,
        stdout: "Elm Street (1.1 km)\n  Mon Tue Wed Thu Fri  no lasting start\n",
      }

    expect run_command("--born 2020-01-01 --days mon --near 45,-93 --within 2") == CommandResult {
      exit_code: 1,
      stdout: "Elm Street (1.1 km)\n  No place: it isn't open to a child of that age on the dates asked for.\n",
    }

    expect run_command("{family} --within 1")
      == CommandResult { exit_code: 1, stderr: "place-opens: no center is within 1 km\n" }
  })
}

fn triplets_at_elm() -> List<Child> { triplets("2026-05-03", booking("elm", [], "2026-11-02")) }

test "a search that gives up says so, and exits with 3" {
  with_servers(() => {
    serve_centers([with_twin_rooms(elm_street(), 0, 24)])
    serve_list("elm", triplets_at_elm()[..2])
    run = run_command("{family} --effort 0")
    expect run.exit_code == 3 and run.stdout.contains("The search gave up on some dates")
    expect run_command(family).exit_code == 0

    serve_list("elm", triplets_at_elm())
    expect run_command("{family} --effort 0") == CommandResult {
      exit_code: 3,
      stdout: "Elm Street (1.1 km)\n  Unknown: the search gave up on the children who are already booked, so try a higher --effort\n",
    }
  })
}

test "weekdays that the search gave up on aren't called full" {
  with_servers(() => {
    serve_centers([with_twin_rooms(elm_street(), 0, 24)])
    serve_list("elm", triplets_at_elm()[..2])
    arguments = "{family} --until 2027-08-31"
    expect run_command(arguments).stdout.lines()[1] == "  Mon Wed Fri  no lasting start"
    expect run_command("{arguments} --effort 0").stdout.lines()[1] == "  Mon Wed Fri  unknown"
  })
}

test "an overbooked center names the week, and --today moves the forecast past it" {
  with_servers(() => {
    serve_list("elm", [baby(), Child { ..baby(), id: "twin" }])
    serve_list("oak", [])
    expect run_command("{family} --within 2") == CommandResult {
      exit_code: 1,
      stdout: "Elm Street (1.1 km)\n  No place: it's already overbooked by the week of 2027-03-01.\n",
    }

    // By then the twins are toddlers, and they fill that room on Mondays until they turn two.
    expect run_command("{family} --within 2 --today 2027-05-01").stdout.trim_end() == """
      Elm Street (1.1 km)
        Mon Wed Fri  from Wed 2028-05-03 to 2028-11-29, starting in toddlers
        Sooner on other days:
          Wed Thu Fri  from Wed 2027-05-05 to 2028-11-30, starting in babies
      """
  })
}

test "a bad command line is refused before any call" {
  arguments = each(
    "--days mon --near 45,-93",
    "--born 2026-12-01 --days sat --near 45,-93",
    "--born 2026-12-01 --days mon --near 95,-93",
    "--born 2029-01-01 --days mon --near 45,-93",
    "{family} --within -1",
    "{family} --until 2027-02-01",
    "{family} --from 2027-06-01 --until 2027-05-01",
    "{family} --today 9999-12-31",
    "{family} --extra-adults 0",
    "{family} --extra-adults -1",
    "{family} --extra-adults 1.5",
    "{family} --extra-adults 10001",
    "{family} --visits 0",
    "{family} --visits -1",
    "{family} --visits 1.5",
    "{family} --visits 11",
  )
  with_servers(() => {
    since = checkpoint()
    run = run_command(arguments)
    expect run.exit_code == 2 and run.stdout == "" and since.outgoing_calls("GET").is_empty()
  })
}

test "a missing setting is named" {
  scenarios.run(main, autostart: false, () => {
    run = run_command(family)
    expect run.exit_code == 2 and run.stderr.contains("ROOMS_URL isn't set")
  })
}

test "without the rooms there's no answer" {
  with_servers(() => {
    set_peer("rooms", :status(503))
    since = checkpoint()
    run = run_command(family)
    expect run.exit_code == 3 and run.stdout == "" and since.outgoing_calls("GET").size == 3
  })
}

test "a center that's listed twice is refused" {
  with_servers(() => {
    serve_centers([elm_street(), elm_street()])
    run = run_command(family)
    expect run.exit_code == 3 and run.stderr.contains("two centers have the same id")
  })
}

// The other tests' replies are written from the program's own types, so they'd miss a renamed
// field.
test "a center and a child are read from the fields that README.md gives" {
  center = `
    {"id": "elm", "name": "Elm Street", "location": {"latitude": 45.01, "longitude": -93},
     "leeway": {"early_weeks": 2, "late_weeks": 2}, "closed": ["2027-05-31"], "rooms": [
      {"id": "babies", "ages": {"from_months": 0, "under_months": 12}, "capacity": 1,
       "children_per_adult": 4, "staffing": [{"from": "2020-01-01", "adults": [1, 1, 1, 1, 1]}]}]}
    `
  expect json.decode<Center>(center)
    == Center { ..elm_street(), closed: [date("2027-05-31")], rooms: [elm_street().rooms[0]] }

  record = `
    {"id": "mover", "born": "2026-10-01", "bookings": [
      {"center": "elm", "room": "babies", "days": ["wed"], "first_day": "2027-01-04"},
      {"center": "oak", "days": ["wed"], "first_day": "2027-04-05", "last_day": "2027-06-30",
       "transfer_from": "elm"}]}
    `
  var expected = mover()
  expected.bookings[1].last_day = date("2027-06-30")
  expect json.decode<Child>(record) == expected
}

const on_sundays = `
  {"children": [{"id": "mover", "born": "2026-10-01", "bookings": [
    {"center": "elm", "room": "babies", "days": ["sun"], "first_day": "2027-01-04"},
    {"center": "oak", "days": ["sun"], "first_day": "2027-04-05", "transfer_from": "elm"}]}]}
  `

test "a center whose enrollments can't be used is never taken for empty, and hides no other" {
  path = "/centers/oak/children"
  behavior = each(
    Behavior { path, response: :status(404) },
    Behavior { path, body: "\{}" },
    Behavior { path, body: on_sundays },
    Behavior { path, body: children_json([mover(), mover()]) },
    Behavior { path, body: children_json([baby(), mover()]) },
  )
  with_servers(() => {
    set_peer_behavior("enrollments", behavior)
    run = run_command(family)
    expect run.exit_code == 3 and run.stdout.lines().size == 7
    expect run.stdout.starts_with("{elm_section}\n\nOak Park (5.6 km)\n  Unknown: ")
  })
}

test "a distant list that can't be read is named, and hides no center" {
  with_servers(() => {
    set_peer_behavior("enrollments", Behavior {
      path: "/centers/far/children",
      response: :status(404),
    })

    expect run_command(family) == CommandResult {
      exit_code: 3,
      stdout: "{elm_section}\n\n{oak_section}\n",
      stderr: `place-opens: not checked against the list of "Far Away": "the peer refused it: 404"`
        + "\n",
    }
  })
}

test "the distant lists aren't waited for if no nearby one can be read" {
  with_servers(() => {
    set_peer("enrollments", :status(404))
    since = checkpoint()
    expect run_command(family).exit_code == 3 and since.outgoing_calls("GET").size == 3
  })
}

test "a server's text can't control the terminal" {
  with_servers(() => {
    serve_centers([Center { ..elm_street(), name: "Elm\u{1b}[2J\nStreet" }])
    expect run_command(family).stdout.starts_with("Elm�[2J�Street (1.1 km)\n")
  })
}

test "whatever fails, a center's answer is right or is marked unknown" {
  with_servers(() => {
    run = simulate(() => run_command(family))

    // The disk can fail too, and then the program doesn't guess today's date.
    if run.stderr.contains("the time zone's file can't be read") {
      expect run.exit_code == 2 and run.stdout == ""
      return
    }

    sections = run.stdout.trim_end().split_text("\n\n").filter(text => text != "")
    known = sections.filter(text => not text.contains("Unknown: can't read its enrollments"))
    expect known.all(text => text == elm_section or text == oak_section)

    // A run that the simulation kills doesn't choose its exit code.
    if run.exit_code == 137 { return }
    is_checked = not run.stderr.contains("not checked against")
    expect run.exit_code == if known.size == 2 and is_checked { 0 } else { 3 }
  })
}

// ## Reasons for a refusal

test "a stay that's too short for its weekdays isn't refused for the child's age" {
  (today, dates) = each(
    ("2027-01-11", "--from 2027-01-18 --until 2027-01-22"),
    ("2027-01-12", "--until 2027-01-15"),
  )
  family_of = "--born {each("2026-07-01", "2023-01-01")} --days mon,tue,wed,thu,fri"
  more = each("", "--extra-adults 1 --visits 2 --moves")
  with_servers(() => {
    expect ask_pine(roomy_pine(), [], "{family_of} {dates} {more}", today) == pine_answer(
      1,
      "No place: the dates asked for have too few open weekdays from 2027-01-18 on.",
    )
  })
}

test "the line about age stays if there are enough open weekdays, however far off they are" {
  dates = each(
    "--until 2027-06-30",
    "--from 2027-01-18 --until 2027-01-20",
    "--until 9999-12-31",
    "--from 9999-12-30 --until 9999-12-31",
    "--from 9999-12-31",
  )
  with_servers(() => {
    expect ask_pine(roomy_pine(), [], "--born 2023-01-01 --days mon,wed {dates}")
      == pine_answer(1, "No place: it isn't open to a child of that age on the dates asked for.")
  })
}

test "open weekdays are counted up to the calendar's last day" {
  with_servers(() => {
    expect ask_pine(
      roomy_pine(),
      [],
      "--born 2026-07-01 --days mon,wed --from 9999-12-31 --until 9999-12-31",
    )
      == pine_answer(
        1,
        "No place: the dates asked for have too few open weekdays from 9999-12-31 on.",
      )
  })
}
