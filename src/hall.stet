// The arrivals hall: the hotels, and the families that aren't on a bus.
import ./hotel { Hotel }
import ./names { Name }
import ./reply { Refusal }
import ./state { State }

const max_hotels = 10_000

// Adds a hotel, or corrects one.
pub fn set_hotel(edit state: State, name: Name, hotel: Hotel) {
  if not state.hotels.has(name) and state.hotels.size() >= max_hotels {
    fail Refusal(:full, "the desk already has {max_hotels} hotels")
  }

  state.hotels.put(name, hotel)
}
