// place-opens --born DATE --days DAYS --near LAT,LON
//
// Finds the earliest lasting start for a new child at each nearby center of a daycare chain.
// ROOMS_URL and ENROLLMENTS_URL say where the chain's two servers are.
import cli
import cores
import io
import system
import tasks
import time { Date }
import zone
import ./centers { Center }
import ./openings { Request }
import ./options { Options }
import ./prospects
import ./report { Section }
import ./rolls { Roll, honors_all }
import ./servers { Servers }

const max_calls_at_once = 8

table Exit   | code: u8 {
  offered    | 0
  no_place   | 1
  bad_usage  | 2
  incomplete | 3
}

data Stop { exit: Exit, message: LogLine }

// What the enrollment server said about a center, or why it didn't.
type Reply = read(Roll) | unread(Text)

// One center's trouble doesn't hide the others' places.
fn read_lists(sources: Servers, wanted: [Center]) -> List<Reply> {
  tasks.map(wanted, max_tasks: max_calls_at_once, center => {
    Reply.read(sources.roll(center)) catch e { Reply.unread(e.operator_message()) }
  })
}

fn section_for(
  chain: centers.Chain,
  reply: Reply,
  rolls: [Roll],
  today: Date,
  request: Request,
  options: Options,
) -> Section {
  // What's searched is this center's whole list, checked against the others, for this family.
  claim before openings.outlook(searched, asked, _) {
    asked == request
      and identical(searched.chain, chain)
      and searched.today == today
      and searched.max_extra_adults == 0
      and honors_all(searched, rolls)
      and reply is :read(listed)
      and identical(searched.center, listed.center)
      and searched.children == listed.children
  }

  // Extra adults are tried on that same forecast, and no more of them than the option allows.
  claim before prospects.prospect(tried, asked, _, max_adults, _) {
    asked == request
      and options.extra_adults == max_adults
      and identical(tried.chain, chain)
      and tried.today == today
      and honors_all(tried, rolls)
      and reply is :read(listed)
      and identical(tried.center, listed.center)
      and tried.children == listed.children
  }

  roll = match reply {
    :read(roll) => roll
    :unread(reason) => return report.unknown("can't read its enrollments: {reason}")
  }

  forecast = roll.forecast(chain, rolls, today, request.born) catch defect {
    return report.unknown(defect.reason)
  }

  outlook = openings.outlook(forecast, request, options.effort)
  var section = report.section(outlook, request.days, options.moves)
  if options.visits is some(count) { section.add_visits(outlook, count) }
  if options.extra_adults is some(max_adults) {
    prospect = prospects.prospect(forecast, request, outlook, max_adults, options.effort)
    section.add_prospect(prospect, forecast.center, options.moves)
  }

  section
}

fn local_date() -> Date {
  here = zone.local(system.time_zone()) catch e { fail Stop { exit: :bad_usage, message: "{e}" } }
  here.to_local(Clock.now()).date
}

fn run(options: Options) -> Exit {
  today: Date = options.today else local_date()
  (home, request) = (options.home(), options.request(today)) catch e {
    fail Stop { exit: :bad_usage, message: e.message }
  }

  sources = servers.from_settings() catch e { fail Stop { exit: :bad_usage, message: "{e}" } }

  all_centers = sources.centers() catch e {
    fail Stop { exit: :incomplete, message: "can't read the centers: {e}" }
  }

  nearby = centers.nearby(all_centers, home, options.within)
  if nearby.is_empty() {
    fail Stop { exit: :no_place, message: "no center is within {options.within} km" }
  }

  // A distant center's list may be the only one to have a transfer to or from a nearby one.
  replies = read_lists(sources, nearby)
  var distant = List<Center>()
  if replies.any(reply => reply is :read(_)) {
    distant = all_centers.filter(center => not nearby.any(near => near.id == center.id))
  }

  distant_replies = read_lists(sources, distant)
  rolls =
    (replies + distant_replies).filter_map(reply => if reply is :read(roll) { roll } else { none })
  chain = centers.Chain(all_centers)
  sections = cores.map(replies, reply => section_for(chain, reply, rolls, today, request, options))

  for at, section in sections {
    if at > 0 { Console.print("") }
    Console.print(section.text(nearby[at], home))
  }

  var is_complete = sections.all(section => section.is_complete)
  for at, reply in distant_replies {
    :unread(reason) = reply else continue
    Log.line("place-opens: not checked against the list of {distant[at].name}: {reason}")
    is_complete = false
  }

  if not is_complete { return :incomplete }
  if sections.any(section => section.has_offer) { :offered } else { :no_place }
}

fn main() -> u8 {
  options = cli.read<Options>("place-opens") catch e { return cli.report(e) }
  exit = run(options) catch stop {
    return io.report(stop.exit.code, "place-opens: {stop.message}")
  }

  exit.code
}
