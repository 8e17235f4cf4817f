// A center's rooms, with their age limits and staffing, as the rooms server describes them.
import json { Json }
import time { Date }
import ./calendar { Weekday, age_in_months, days_after, weekday_of }
import ./guarantees { is_too_old_for, may_have }
import ./places { Location }

// These ranges are far beyond any real daycare's, and only keep nonsense out of the arithmetic.
pub type Headcount = Int where 0 <= it <= 10_000
pub type Months = Int where 0 <= it <= 216
pub type LeewayWeeks = Int where 0 <= it <= 104

pub data Center {
  id: Text,
  name: Text,
  location: Location,
  leeway: Leeway,
  closed: List<Date> = [],
  rooms: List<Room>,
}

// How long before or after reaching an age limit a child may change rooms.
pub data Leeway { early_weeks: LeewayWeeks, late_weeks: LeewayWeeks }

pub data Room {
  id: Text,
  ages: Ages,
  capacity: Headcount,
  children_per_adult: Headcount,
  staffing: List<Staffing>,
}

// A child is of these ages from the day they're `from_months` old until they're `under_months` old.
pub data Ages { from_months: Months, under_months: Months }
  where from_months < under_months, "from_months must be less than under_months"

// The adults in a room from Monday to Friday. It holds until a later entry takes over.
pub data Staffing { from: Date, adults: [Headcount; 5] }

pub Center is Json

// A room has no adults before its staffing begins, or on a weekend.
pub fn Room.adults_on(self, date: Date) -> Headcount {
  weekday = weekday_of(date) else return 0
  current = @staffing.filter(entry => entry.from <= date).max_by(entry => entry.from) else return 0
  current.adults[Int(weekday)]
}

// Returns the most children that the room may have on that day.
pub fn Room.places_on(self, date: Date, extra_adults: Size = 0) -> Int {
  claim every children: Int {
    (children <= result) == may_have(self, extra_adults, children, date)
  }

  min(@capacity, (@adults_on(date) + extra_adults) * @children_per_adult)
}

// Whether going from this room to the other is a move up.
pub fn Room.is_below(self, other: Room) -> Bool {
  (@ages.from_months, @ages.under_months) < (other.ages.from_months, other.ages.under_months)
}

pub fn Center.find_room(self, id: Str) -> Size? { @rooms.find_where(room => room.id == id) }

// Whether a new child is of an age for the center on that day. Leeway doesn't apply to joining.
pub fn Center.takes(self, born: Date, date: Date) -> Bool {
  age = age_in_months(born, date)
  @rooms.any(room => room.ages.from_months <= age < room.ages.under_months)
}

// Whether a child is too old for every room on that day. Leeway doesn't apply to leaving.
pub fn Center.is_outgrown(self, born: Date, date: Date) -> Bool {
  claim result == is_too_old_for(self, born, date)

  age = age_in_months(born, date)
  @rooms.all(room => age >= room.ages.under_months)
}

// Returns the rooms' different ages, youngest first. These are the stages that a child goes
// through, and each may have several rooms.
pub fn Center.stages(self) -> List<Ages> {
  var stages = @rooms.map(room => room.ages)
  stages.sort_by(ages => (ages.from_months, ages.under_months))
  stages.dedup()
  stages
}

// Whether a child may have moved up to these ages by the week of `monday`.
pub fn Leeway.is_old_enough(self, ages: Ages, born: Date, monday: Date) -> Bool {
  age_in_months(born, days_after(monday, 7 * @early_weeks)) >= ages.from_months
}

// Whether a child has to have moved up from these ages by the week of `monday`.
pub fn Leeway.is_too_old(self, ages: Ages, born: Date, monday: Date) -> Bool {
  age_in_months(born, days_after(monday, -7 * @late_weeks)) >= ages.under_months
}

// Every center that the rooms server lists, near or not. Each forecast shares it.
pub data Chain { centers: Frozen<Map<Text, Center>> }

pub fn Chain.new(centers: [Center]) -> Chain {
  claim every id: Text {
    match result.centers.get(id) {
      some(found) => found.id == id and any center in centers { identical(center, found) }
      none => every center in centers { center.id != id }
    }
  }

  Chain { centers: Frozen.of(Map.of(centers, center => (center.id, center))) }
}

// Returns the centers within that distance of home, nearest first.
pub fn nearby(centers: [Center], home: Location, within_km: F64) -> List<Center> {
  centers
    .filter(center => home.km_to(center.location) <= within_km)
    .sorted_by(center => home.km_to(center.location))
}
