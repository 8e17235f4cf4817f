// A chain whose servers answer unless a test says otherwise. Elm Street and Oak Park are near the
// family, and Far Away isn't. It's asked by the simulated clock, on Monday 2027-03-01.
import server/scenarios { FakeResponse, PeerRequest, Peers }
import ../centers { Center, Leeway, Room }
import ../children { Booking, Child }
import ../main { centers_json, children_json }
import ../places { Location }
import ../samples { booking, enrolled, room }

fn center_at(id: Str, name: Str, latitude: F64) -> Center {
  Center {
    id,
    name,
    location: Location { latitude, longitude: -93.0 },
    leeway: Leeway { early_weeks: 2, late_weeks: 2 },
    rooms: [
      Room { ..room("babies", 0, 12, 1), children_per_adult: 4 },
      Room { ..room("toddlers", 12, 24, 4), children_per_adult: 2 },
    ],
  }
}

pub fn elm_street() -> Center { center_at("elm", "Elm Street", 45.01) }
pub fn oak_park() -> Center { center_at("oak", "Oak Park", 45.05) }

pub fn baby() -> Child { enrolled("baby", "2026-05-03", "babies", [:mon, :tue]) }

pub fn mover_before_transfer() -> Child { enrolled("mover", "2026-10-01", "babies", [:wed]) }

// Both centers list this child, who leaves Elm Street for Oak Park in April.
pub fn mover(to: Str = "oak", first_day: Str = "2027-04-05") -> Child {
  var child = mover_before_transfer()
  child.bookings.push(Booking { ..booking(to, [:wed], first_day), transfer_from: "elm" })
  child
}

pub shared type ElmAndOak {}

pub fn ElmAndOak.new() -> ElmAndOak { ElmAndOak {} }

pub ElmAndOak is Peers {
  fn respond(edit self, request: PeerRequest) -> FakeResponse {
    body = match request.route {
      ["GET", "centers"] if request.peer == "rooms" =>
        centers_json([oak_park(), center_at("far", "Far Away", 46.0), elm_street()])
      ["GET", "centers", "elm", "children"] => children_json([baby(), mover()])
      ["GET", "centers", "oak", "children"] => children_json([mover()])
      ["GET", "centers", "far" | "pine", "children"] => children_json([])
      else => return FakeResponse { status: 404 }
    }

    FakeResponse { body }
  }
}

pub const family = "--born 2026-12-01 --days mon,wed,fri --near 45,-93"

// What that family is told.
pub const elm_section = """
  Elm Street (1.1 km)
    Mon Wed Fri  from Wed 2027-04-14 to 2028-11-29, starting in babies
    Sooner on other days:
      Wed Thu Fri  from Thu 2027-04-01 to 2028-11-30, starting in babies
  """

pub const oak_section = """
  Oak Park (5.6 km)
    Mon Wed Fri  from Fri 2027-09-17 to 2028-11-29, starting in babies
    Sooner on other days:
      Mon Tue Fri  from Mon 2027-03-01 to 2028-11-28, starting in babies
      Mon Thu Fri  from Mon 2027-03-01 to 2028-11-30, starting in babies
      Mon Tue Thu  from Mon 2027-03-01 to 2028-11-30, starting in babies
      Tue Thu Fri  from Tue 2027-03-02 to 2028-11-30, starting in babies
  """
