// The places in one room on one day, with the solver's choices of extra adults to add to them.
import time { Date }
import ./centers { Headcount, Room }
import ./solver { Solver, Term }

pub data Supply {
  places: Int,         // With no extra adults.
  adults: List<Term>,  // Whether each extra adult comes, and the places that they add.
}

// How many children a room may have on a day, and how many it has in the search's first try.
pub data Demand { most: Size, likely: Size }

// There's only a choice for an adult who could be of use. One only comes if the one before does.
pub fn Supply.new(
  edit solver: Solver,
  room: Room,
  date: Date,
  max_adults: Size,
  demand: Demand,
) -> Supply {
  var supply = Supply { places: room.places_on(date), adults: [] }
  var places = supply.places
  while places < demand.most and supply.adults.size < max_adults {
    weight = room.places_on(date, supply.adults.size + 1) - places
    if weight == 0 { break }

    comes = solver.new_choice(guess: places < demand.likely)
    if supply.adults.last() is some(before) { solver.implies(comes, before.condition) }
    supply.adults.push(Term { condition: comes, weight })
    places += weight
  }

  supply
}

// Returns the fewest extra adults that make room for that many children.
pub fn Supply.adults_for(self, children: Size) -> Headcount {
  var adults = 0, places = @places
  while places < children {
    places += @adults[adults].weight
    adults += 1
  }

  adults
}
