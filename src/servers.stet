// The two servers that are read. Nothing is sent to them about the family.
import error
import json { Json }
import settings
import web
import ./centers { Center }
import ./children { Child }
import ./rolls { Roll }

pub type Servers { rooms: web.Client, enrollments: web.Client }

// Every call only reads, so one that fails can simply be made again.
fn client_for(url: Url, take auth: web.Auth?) -> web.Client {
  web.Client { site: web.site(url), auth, retry: web.Retry { max_attempts: 3 } }
}

pub fn from_settings() -> Servers {
  rooms_url = settings.url("ROOMS_URL") else fail error.bad_request("ROOMS_URL isn't set")
  enrollments_url =
    settings.url("ENROLLMENTS_URL") else fail error.bad_request("ENROLLMENTS_URL isn't set")

  var rooms_auth: web.Auth? = none, enrollments_auth: web.Auth? = none
  if settings.has("ROOMS_TOKEN") { rooms_auth = web.bearer_from_env("ROOMS_TOKEN", rooms_url) }
  if settings.has("ENROLLMENTS_TOKEN") {
    enrollments_auth = web.bearer_from_env("ENROLLMENTS_TOKEN", enrollments_url)
  }

  Servers {
    rooms: client_for(rooms_url, rooms_auth),
    enrollments: client_for(enrollments_url, enrollments_auth),
  }
}

data CenterList { centers: List<Center> }
  where Set.of(centers.map(center => center.id)).size == centers.size,
    "two centers have the same id"

CenterList is Json

pub fn Servers.centers(self) -> List<Center> { @rooms.get_json<CenterList>("/centers").centers }

data ChildList { children: List<Child> }
ChildList is Json

// Enrollments and promised starts come in one reply. If they came in two, a promise that became an
// enrollment between the calls could be in neither. A 404 is a failure, and not an empty center.
pub fn Servers.roll(self, center: Center) -> Roll {
  list = @enrollments.get_json<ChildList>("/centers/{center.id}/children")
  Roll { center, children: list.children }
}
