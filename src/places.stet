// Points on the map, and how far apart they are.
import json { Json }

type Latitude = F64 where -90.0 <= it <= 90.0
type Longitude = F64 where -180.0 <= it <= 180.0

pub data Location { latitude: Latitude, longitude: Longitude }
pub Location is Json

const earth_radius_km = 6_371.0

// Measures in a straight line over the earth's surface, by the haversine formula.
pub fn Location.km_to(self, other: Location) -> F64 {
  north = ((other.latitude - @latitude).to_radians() / 2.0).sin()
  east = ((other.longitude - @longitude).to_radians() / 2.0).sin()
  haversine =
    north * north + @latitude.to_radians().cos() * other.latitude.to_radians().cos() * east * east

  // Rounding can take it just past 1 for opposite points.
  2.0 * earth_radius_km * min(haversine, 1.0).sqrt().asin()
}

// Reads text such as "44.98,-93.27".
pub fn Location.parse(text: Str) -> Location? {
  (north, some(east)) = text.cut(',') else return none
  Location {
    latitude: try Latitude.of(try north.trim().to_float()),
    longitude: try Longitude.of(try east.trim().to_float()),
  }
}
