// The arrivals hall: the hotels, and the families that aren't on a bus.
import ./family { Family }
import ./hotel { Hotel }
import ./names { Name }
import ./reply { Refusal }
import ./state { State }

const max_hotels = 10_000
const max_families_in_hall = 50_000

// Adds a hotel, or corrects one.
pub fn set_hotel(edit state: State, name: Name, hotel: Hotel) {
  if not state.hotels.has(name) and state.hotels.size() >= max_hotels {
    fail Refusal(:full, "the desk already has {max_hotels} hotels")
  }

  state.hotels.put(name, hotel)
}

// A family is registered whole, so that it can't board before the rest of it has been typed in.
pub fn register(edit state: State, family: Family) {
  if not state.hotels.has(family.hotel) {
    fail Refusal(:not_found, "there's no hotel {family.hotel}")
  }

  if state.hall.has(family.name) {
    fail Refusal(:exists, "there's already a family {family.name}")
  }

  for member in family.members {
    if state.find_family_of(member.passport) is some(other) {
      fail Refusal(:exists, "{member.passport} is already in family {other}")
    }
  }

  if state.hall.size() >= max_families_in_hall {
    fail Refusal(:full, "{max_families_in_hall} families are already without a bus")
  }

  state.hall.insert(family.name, family)
}
