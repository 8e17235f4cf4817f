// These tests and those in scenes/ run the real main against two fake servers. The ones here are
// about the command line and the servers, and each file there has one part of the answer. Their
// centers and their dates come from scenes/elm_and_oak.tests and scenes/pine.tests.
import json
import server/scenarios {
  Behavior, CommandResult, Peers, checkpoint, peer_address, run_command, set_peer,
  set_peer_behavior,
}
import ./children { Child }
import ./samples { date }
import ./scenes/elm_and_oak { ElmAndOak, baby, elm_section, elm_street, family, mover, oak_section }
import ./scenes/pine { ask_pine, baby_to_june, pine, pine_answer }

with scenarios
with Peers = ElmAndOak()

// ## The fake servers

pub fn with_servers(token_name: Str = "ENROLLMENTS_TOKEN", scene: fn()) {
  settings: [Str] = [
    "ROOMS_URL={peer_address("rooms")}",
    "ENROLLMENTS_URL={peer_address("enrollments")}",
    "{token_name}=placeholder-token",
  ]
  scenarios.run(main, autostart: false, settings: settings, scene)
}

pub fn centers_json(listed: [Center]) -> Text { "\{\"centers\": {json.encode(listed)}}" }
pub fn children_json(listed: [Child]) -> Text { "\{\"children\": {json.encode(listed)}}" }

pub fn serve_centers(listed: [Center]) {
  set_peer_behavior("rooms", Behavior { body: centers_json(listed) })
}

// This only replaces a reply's body, so the test's fake has to know the center.
pub fn serve_list(center: Str, listed: [Child]) {
  path = "/centers/{center}/children"
  set_peer_behavior("enrollments", Behavior { path, body: children_json(listed) })
}

// ## The command line and the settings

test "a bad command line is refused before any call" {
  arguments = each(
    "--days mon --near 45,-93",
    "--born 2026-12-01 --days sat --near 45,-93",
    "--born 2026-12-01 --days mon --near 95,-93",
    "--born 2029-01-01 --days mon --near 45,-93",
    "{family} --within -1",
    "{family} --until 2027-02-01",
    "{family} --from 2027-06-01 --until 2027-05-01",
    "{family} --today 9999-12-31",
    "{family} --extra-adults 0",
    "{family} --extra-adults -1",
    "{family} --extra-adults 1.5",
    "{family} --extra-adults 10001",
    "{family} --visits 0",
    "{family} --visits -1",
    "{family} --visits 1.5",
    "{family} --visits 11",
  )
  with_servers(() => {
    since = checkpoint()
    run = run_command(arguments)
    expect run.exit_code == 2 and run.stdout == "" and since.outgoing_calls("GET").is_empty()
  })
}

test "a missing setting is named" {
  scenarios.run(main, autostart: false, () => {
    run = run_command(family)
    expect run.exit_code == 2 and run.stderr.contains("ROOMS_URL isn't set")
  })
}

// ## The calls and their replies

test "it only reads, tells the servers nothing of the family, and sends a token to its own server" {
  with_servers(() => {
    since = checkpoint()
    _ = run_command(family)
    calls = since.outgoing_calls("GET")
    expect calls.size == 4 and since.outgoing_calls("POST").is_empty()
    expect not calls.any(call => call.contains("2026-12-01") or call.contains("-93"))
    expect calls.all(call => call.contains("placeholder-token") == call.contains("/children"))
  })
}

test "the rooms server's token is a bearer token, and only goes to that server" {
  with_servers("ROOMS_TOKEN", () => {
    since = checkpoint()
    expect ask_pine(pine(), [], baby_to_june)
      == pine_answer(0, "Mon Wed  from Mon 2027-01-11 to 2027-06-30, starting in babies")
    [for_centers, for_children] = since.outgoing_calls("GET") else panic("there are two calls")
    expect for_centers.header("authorization") == "Bearer placeholder-token"
    expect for_children.contains("/children")
      and not for_children.text.lower_ascii().contains("authorization")
      and not for_children.contains("placeholder-token")
  })
}

// The other tests' replies are written from the program's own types, so they'd miss a renamed
// field.
test "a center and a child are read from the fields that README.md gives" {
  center = `
    {"id": "elm", "name": "Elm Street", "location": {"latitude": 45.01, "longitude": -93},
     "leeway": {"early_weeks": 2, "late_weeks": 2}, "closed": ["2027-05-31"], "rooms": [
      {"id": "babies", "ages": {"from_months": 0, "under_months": 12}, "capacity": 1,
       "children_per_adult": 4, "staffing": [{"from": "2020-01-01", "adults": [1, 1, 1, 1, 1]}]}]}
    `
  expect json.decode<Center>(center)
    == Center { ..elm_street(), closed: [date("2027-05-31")], rooms: [elm_street().rooms[0]] }

  record = `
    {"id": "mover", "born": "2026-10-01", "bookings": [
      {"center": "elm", "room": "babies", "days": ["wed"], "first_day": "2027-01-04"},
      {"center": "oak", "days": ["wed"], "first_day": "2027-04-05", "last_day": "2027-06-30",
       "transfer_from": "elm"}]}
    `
  var expected = mover()
  expected.bookings[1].last_day = date("2027-06-30")
  expect json.decode<Child>(record) == expected
}

test "a server's text can't control the terminal" {
  with_servers(() => {
    serve_centers([Center { ..elm_street(), name: "Elm\u{1b}[2J\nStreet" }])
    expect run_command(family).stdout.starts_with("Elm�[2J�Street (1.1 km)\n")
  })
}

// ## Servers that fail

test "without the rooms there's no answer" {
  with_servers(() => {
    set_peer("rooms", :status(503))
    since = checkpoint()
    run = run_command(family)
    expect run.exit_code == 3 and run.stdout == "" and since.outgoing_calls("GET").size == 3
  })
}

test "a center that's listed twice is refused" {
  with_servers(() => {
    serve_centers([elm_street(), elm_street()])
    run = run_command(family)
    expect run.exit_code == 3 and run.stderr.contains("two centers have the same id")
  })
}

const on_sundays = `
  {"children": [{"id": "mover", "born": "2026-10-01", "bookings": [
    {"center": "elm", "room": "babies", "days": ["sun"], "first_day": "2027-01-04"},
    {"center": "oak", "days": ["sun"], "first_day": "2027-04-05", "transfer_from": "elm"}]}]}
  `

test "a center whose enrollments can't be used is never taken for empty, and hides no other" {
  path = "/centers/oak/children"
  behavior = each(
    Behavior { path, response: :status(404) },
    Behavior { path, body: "\{}" },
    Behavior { path, body: on_sundays },
    Behavior { path, body: children_json([mover(), mover()]) },
    Behavior { path, body: children_json([baby(), mover()]) },
  )
  with_servers(() => {
    set_peer_behavior("enrollments", behavior)
    run = run_command(family)
    expect run.exit_code == 3 and run.stdout.lines().size == 7
    expect run.stdout.starts_with("{elm_section}\n\nOak Park (5.6 km)\n  Unknown: ")
  })
}

test "a distant list that can't be read is named, and hides no center" {
  with_servers(() => {
    set_peer_behavior("enrollments", Behavior {
      path: "/centers/far/children",
      response: :status(404),
    })

    expect run_command(family) == CommandResult {
      exit_code: 3,
      stdout: "{elm_section}\n\n{oak_section}\n",
      stderr: `place-opens: not checked against the list of "Far Away": "the peer refused it: 404"`
        + "\n",
    }
  })
}

test "the distant lists aren't waited for if no nearby one can be read" {
  with_servers(() => {
    set_peer("enrollments", :status(404))
    since = checkpoint()
    expect run_command(family).exit_code == 3 and since.outgoing_calls("GET").size == 3
  })
}

test "whatever fails, a center's answer is right or is marked unknown" {
  with_servers(() => {
    run = simulate(() => run_command(family))

    // The disk can fail too, and then the program doesn't guess today's date.
    if run.stderr.contains("the time zone's file can't be read") {
      expect run.exit_code == 2 and run.stdout == ""
      return
    }

    sections = run.stdout.trim_end().split_text("\n\n").filter(text => text != "")
    known = sections.filter(text => not text.contains("Unknown: can't read its enrollments"))
    expect known.all(text => text == elm_section or text == oak_section)

    // A run that the simulation kills doesn't choose its exit code.
    if run.exit_code == 137 { return }
    is_checked = not run.stderr.contains("not checked against")
    expect run.exit_code == if known.size == 2 and is_checked { 0 } else { 3 }
  })
}
