// The command line.
import cli
import time { Date }
import ./calendar { Weekday }
import ./children { is_plausible_birth }
import ./openings { Request }
import ./places { Location }
import ./planner { usual_max_dead_ends }
import ./visits { VisitCount }

// Finds the earliest lasting start for a new child at each nearby daycare center.
pub data Options {
  born: Date,  // the child's date of birth, or due date
  days: Text,  // the weekdays wanted, such as mon,wed,fri
  near: Text,  // where the family is, such as 44.98,-93.27
  within: Kilometers = 10.0,  // how far away a center may be
  from: Date?,  // the first day that the child could start
  until: Date?,  // the last day that care is needed, if it's before the child outgrows the center
  moves: Bool,  // list the room moves that each offer of the wanted weekdays counts on
  visits: VisitCount?,  // list up to N days for settling-in visits before each of those offers
  extra_adults: ExtraAdults?,  // also say what up to N more adults a day would open at each center
  // how many dead ends the search for one start may meet before it gives up
  effort: Size = usual_max_dead_ends,
  today: Today?,  // forecast as if this were today's date
}

type Kilometers = F64 where it >= 0.0, "can't be negative"
type ExtraAdults = Int where 1 <= it <= 10_000
type Today = Date where 1900 <= it.year <= 2999, "must be in the years 1900 to 2999"

pub Options is cli.Cli {
  days as "--days DAYS",
  near as "--near LAT,LON",
  within as "--within KM",
  visits as "--visits N",
  extra_adults as "--extra-adults N"
}

pub data BadOption { message: LogLine }

pub fn Options.home(self) -> Location {
  Location.parse(@near) else fail BadOption {
    message: "--near must be a latitude and a longitude, such as 44.98,-93.27",
  }
}

pub fn Options.request(self, today: Date) -> Request {
  claim if succeeds {
    result.born == @born
      and result.from == (@from else today)
      and result.until == @until
      and parse_days(@days) == result.days
  }

  days = parse_days(@days) else fail BadOption {
    message: "--days must be different weekdays from mon to fri, such as mon,wed,fri",
  }

  if not is_plausible_birth(@born, today) {
    fail BadOption { message: "--born is over a year from now" }
  }

  from = @from else today
  if @until is some(until) and (until < from or until < today) {
    fail BadOption { message: "--until is before the child could start" }
  }

  Request { born: @born, days, from, until: @until }
}

// Returns the days in the order of the week.
fn parse_days(text: Str) -> List<Weekday>? {
  var days = List<Weekday>()
  for word in text.split(',') {
    weekday = try Weekday.from_name(word.trim().lower_ascii())
    if days.has(weekday) { return none }
    days.push(weekday)
  }

  days.sorted_by(weekday => Int(weekday))
}

expect parse_days("Fri, mon") == [:mon, :fri]
expect parse_days(each("", "mon,", "mon,mon", "sat")) is none
