// Opens buses, and moves families between them and the hall.
import ./bus { Bus }
import ./family { Family }
import ./names { Name }
import ./proposal { Candidate }
import ./reply { Refusal }
import ./state { State }

const max_unsealed_buses = 1_000

pub fn open(edit state: State, bus: Bus) {
  if state.buses.has(bus.name) { fail Refusal(:exists, "there's already a bus {bus.name}") }
  for district in bus.districts { state.check_district(district) }
  if state.buses.count_by(it => it.status, "unsealed") >= max_unsealed_buses {
    fail Refusal(:full, "{max_unsealed_buses} buses are already waiting to be sealed")
  }

  state.buses.insert(bus.name, bus)
}

pub fn cancel(edit state: State, name: Name) {
  _ = state.bus(name)
  state.buses.remove(name)
}

// Returns the families that the bus would take now, in the order they're called. This reserves
// nobody, so an idle bus can't hold up a family that another could take.
pub fn propose(state: State, bus: Bus) -> List<Family> {
  chosen = proposal.choose(candidates(state, bus), bus.free_room())
  chosen.map(one => state.hall.get(one.family) else panic("candidates come from the hall"))
}

fn candidates(state: State, bus: Bus) -> List<Candidate> {
  var found = List<Candidate>()
  for position, district in bus.districts {
    for family in state.families_for(district) {
      ready = family.ready_since() else continue
      needs = family.needs()
      found.push(Candidate {
        family: family.name,
        needs,
        rank: proposal.rank(position, needs),
        turn: ready.turn,
      })
    }
  }

  found
}
