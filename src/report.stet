// Puts a center's outlook into words.
import printf
import time { Date }
import ./adults { Assignment }
import ./calendar { Weekday, weekday_of }
import ./centers { Center }
import ./offers { Offer, Placement }
import ./openings { Openings, Outlook, Start }
import ./places { Location }
import ./prospects { Impasse, Prospect }
import ./visits { VisitCount, visit_days }

// What's printed about one center, below its name.
pub data Section { lines: List<Text>, has_offer: Bool = false, is_complete: Bool = true }

pub fn unknown(reason: Str) -> Section {
  Section { lines: ["Unknown: {reason}"], is_complete: false }
}

pub fn section(outlook: Outlook, asked_days: [Weekday], lists_moves: Bool) -> Section {
  match outlook {
    :searched(openings) => openings_section(openings, asked_days, lists_moves)
    :too_few_weekdays(from) => Section {
      lines: ["No place: the dates asked for have too few open weekdays from {from} on."],
    }
    :wrong_age => Section {
      lines: ["No place: it isn't open to a child of that age on the dates asked for."],
    }
    :overbooked(monday) => Section {
      lines: ["No place: it's already overbooked by the week of {monday}."],
    }
    :undecided =>
      unknown("the search gave up on the children who are already booked, so try a higher --effort")
  }
}

fn openings_section(openings: Openings, asked_days: [Weekday], lists_moves: Bool) -> Section {
  asked_line = match openings.asked {
    :found(best) => offer_line(best.value)
    :impossible => "{days_text(asked_days)}  no lasting start"
    :gave_up => "{days_text(asked_days)}  unknown"
  }

  var lines: List<Text> = [asked_line]
  if lists_moves and openings.asked.offer() is some(offer) {
    lines.extend(offer.placements().map(placement => "  {placement_line(placement)}"))
  }

  sooner = openings.sooner.value
  if not sooner.is_empty() { lines.push("Sooner on other days:") }
  for offer in sooner { lines.push("  {offer_line(offer)}") }
  if not openings.is_complete() {
    lines.push("The search gave up on some dates, so a higher --effort may find a sooner start.")
  }

  Section {
    lines,
    has_offer: openings.asked is :found(_) or not sooner.is_empty(),
    is_complete: openings.is_complete(),
  }
}

// The section is this outlook's, so an offer on the weekdays asked for is its first line.
pub fn Section.add_visits(edit self, outlook: Outlook, count: VisitCount) {
  // The offers and the moves stay as they were, and so does all that the exit code depends on.
  claim @has_offer == old @has_offer and @is_complete == old @is_complete
  claim old @lines
    == if outlook is :searched(openings) and openings.asked is :found(_) {
      @lines[..1] + @lines[2..]
    } else {
      @lines
    }

  :searched(openings) = outlook else return
  offer = openings.asked.offer() else return
  @lines.insert(1, "  {visits_line(visit_days(offer, count))}")
}

// A start that needs extra adults doesn't count as an offer.
pub fn Section.add_prospect(edit self, prospect: Prospect, center: Center, lists_moves: Bool) {
  match prospect {
    :not_tried | :undecided => {}
    :searched(start) => @add_aided_start(start, center, lists_moves)
    :rescued(rescue, start) => {
      @lines.push("To keep the children already booked:")
      for made in rescue.value.assignments { @lines.push("  {assignment_line(made, center)}") }
      @add_aided_start(start, center, lists_moves)
    }
    :still_overbooked(impasse) => @lines.push(impasse_line(impasse.value, center))
  }

  if not prospect.is_complete() {
    @lines.push(
      "The search with extra adults gave up, so a higher --effort may find a better answer."
    )
    @is_complete = false
  }
}

fn Section.add_aided_start(edit self, start: Start, center: Center, lists_moves: Bool) {
  if start is :impossible { @lines.push("Extra adults open no sooner start.") }
  offer = start.offer() else return
  @lines.extend(["With extra adults:", "  {offer_line(offer)}"])
  for made in offer.plan.assignments { @lines.push("    {assignment_line(made, center)}") }
  if lists_moves {
    for placement in offer.placements() { @lines.push("    {placement_line(placement)}") }
  }
}

fn impasse_line(impasse: Impasse, center: Center) -> Text {
  rooms = impasse.rooms.map(room => center.rooms[room].id).join(", ")
  "Still overbooked with extra adults by the week of {impasse.week_of}, in {rooms}."
}

fn assignment_line(assignment: Assignment, center: Center) -> Text {
  Assignment { room, adults, first_day, last_day } = assignment
  counts = Weekday.all
    .filter(weekday => adults[Int(weekday)] > 0)
    .map(weekday => "{weekday.title} +{adults[Int(weekday)]}")
  "{center.rooms[room].id}: {counts.join(" ")} from {first_day} to {last_day}"
}

fn offer_line(offer: Offer) -> Text {
  stay = offer.stay
  "{days_text(stay.days)}  from {date_text(stay.first_day)} to {stay.last_day}, starting in {offer.first_room()}"
}

fn visits_line(dates: [Date]) -> Text {
  if dates.is_empty() { return "No days for visits." }
  "Visits: {dates.map(date => date_text(date)).join(", ")}"
}

fn placement_line(placement: Placement) -> Text {
  change = if placement.previous_room is some(room) { "moves from {room} to" } else { "starts in" }
  "week of {placement.monday}: {placement.child} {change} {placement.room}"
}

fn days_text(days: [Weekday]) -> Text { days.map(weekday => weekday.title).join(" ") }

fn date_text(date: Date) -> Text {
  weekday = weekday_of(date) else panic("a center is only open on weekdays")
  "{weekday.title} {date}"
}

// The names and ids come from the servers, so they're made safe for a terminal here.
pub fn Section.text(self, center: Center, home: Location) -> Text {
  heading = "{center.name} ({home.km_to(center.location).to_fixed(1)} km)"
  ([heading] + @lines).map(line => printf.replace_control_chars(line)).join("\n  ")
}
