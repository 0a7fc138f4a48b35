// Opens buses, and moves families between them and the hall.
import ./bus { Bus }
import ./family { Family }
import ./names { Name, Passport }
import ./proposal { Candidate }
import ./reply { Refusal }
import ./state { State }

const max_unsealed_buses = 1_000

pub fn open(edit state: State, bus: Bus) {
  if state.buses.has(bus.name) { fail Refusal(:exists, "there's already a bus {bus.name}") }
  for district in bus.districts { state.check_district(district) }
  if state.buses.count_by(it => it.status, "unsealed") >= max_unsealed_buses {
    fail Refusal(:full, "{max_unsealed_buses} buses are already waiting to be sealed")
  }

  state.buses.insert(bus.name, bus)
}

pub fn cancel(edit state: State, name: Name) {
  bus = state.bus(name)
  if bus.stage is not :open | :counted { fail bus.wrong_stage() }
  for party in bus.parties { state.hall.insert(party.family.name, party.family) }
  state.buses.remove(name)
}

// A bus that's already boarding is left alone, so that a console can join it or reconnect to it.
pub fn board(edit state: State, name: Name) {
  var bus = state.bus(name)
  if bus.stage is :boarding { return }

  bus.start_boarding()
  for family in propose(state, bus) { call(edit state, edit bus, family) }
  if bus.parties.is_empty() { fail Refusal(:empty, "no ready family fits on {name}") }
  state.buses.put(name, bus)
}

// Moves a family from the hall to the bus's list.
fn call(edit state: State, edit bus: Bus, family: Family) {
  bus.add(family, state.hotel_of(family))
  state.hall.remove(family.name)
}

pub fn check_in(edit state: State, name: Name, passports: [Passport]) {
  var bus = state.bus(name)
  for passport in passports { bus.check_in(passport) }
  state.buses.put(name, bus)
}

pub fn count_heads(edit state: State, name: Name, heads: Int) {
  var bus = state.bus(name)
  bus.count_heads(heads)
  state.buses.put(name, bus)
}

// Returns the families that the bus would take now, in the order they're called. This reserves
// nobody, so an idle bus can't hold up a family that another could take.
pub fn propose(state: State, bus: Bus) -> List<Family> {
  chosen = proposal.choose(candidates(state, bus), bus.free_room())
  chosen.map(one => state.hall.get(one.family) else panic("candidates come from the hall"))
}

fn candidates(state: State, bus: Bus) -> List<Candidate> {
  var found = List<Candidate>()
  for position, district in bus.districts {
    for family in state.families_for(district) {
      ready = family.ready_since() else continue
      needs = family.needs()
      found.push(Candidate {
        family: family.name,
        needs,
        rank: proposal.rank(position, needs),
        turn: ready.turn,
      })
    }
  }

  found
}
