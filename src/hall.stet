// The arrivals hall: the hotels, and the families that aren't on a bus.
import ./family { Arrival, Family, Pilgrim }
import ./hotel { Hotel }
import ./names { Name, Passport }
import ./reply { Refusal }
import ./state { State }
import ./turns

const max_hotels = 10_000
const max_families_in_hall = 50_000

// Adds a hotel, or corrects one.
pub fn set_hotel(edit state: State, name: Name, hotel: Hotel) {
  if not state.hotels.has(name) and state.hotels.size() >= max_hotels {
    fail Refusal(:full, "the desk already has {max_hotels} hotels")
  }

  state.hotels.put(name, hotel)
}

// A family is registered whole, so that it can't board before the rest of it has been typed in.
pub fn register(edit state: State, family: Family) {
  require family.is_new()
  claim if succeeds { state.may_follow(old state) }
  claim if succeeds {
    state.hall.row(family.name) is some(added) and not added.is_complete()
  }

  check_details(state, family)
  if state.hall.size() >= max_families_in_hall {
    fail Refusal(:full, "{max_families_in_hall} families are already without a bus")
  }

  state.hall.insert(family.name, family)
}

fn check_details(state: State, family: Family) {
  claim if succeeds and state.hall_has_no_repeats() { state.is_out_of_hall(family) }
  claim if succeeds {
    every bus: Name {
      every party in state.list_of(bus) { party.family.is_apart_from(family) }
    }
  }

  if not state.hotels.has(family.hotel) {
    fail Refusal(:not_found, "there's no hotel {family.hotel}")
  }

  if state.hall.has(family.name) or state.is_on_a_bus(family.name) {
    fail Refusal(:exists, "there's already a family {family.name}")
  }

  for member in family.members { state.check_unused(member.passport) }
}

// Replaces a family's details. Members who stay keep their arrivals, and so the family its place.
// Returns the members who were dropped, as they were.
pub fn amend(edit state: State, take family: Family) -> List<Pilgrim> {
  require family.is_new()
  claim if succeeds { state.may_follow(old state) }

  // Those who stay have just the arrivals that they had, and a new member has none.
  claim if succeeds {
    (old state).hall.row(old family.name) is some(was)
      and state.hall.row(old family.name) is some(amended)
      and turns.has_arrivals_of(amended, was.members)
  }

  // Nobody who was in the family is lost without being reported.
  claim if succeeds {
    (old state).hall.row(old family.name) is some(was)
      and state.hall.row(old family.name) is some(amended)
      and every member in was.members {
        amended.has_passport(member.passport) != result.has(member)
      }
  }

  earlier = state.waiting_family(family.name)
  keep_arrivals(edit family, earlier)

  // Dropping the members who aren't through can complete a family, just as an arrival can.
  family.spell = if earlier.is_complete() { earlier.spell } else { next_turn(edit state) }
  state.hall.remove(family.name)
  check_details(state, family)
  state.hall.insert(family.name, family)
  earlier.members.filter(member => family.member(member.passport) is none)
}

fn keep_arrivals(edit family: Family, earlier: Family) {
  claim family.name == old family.name
  claim if (old family).is_new() { turns.has_arrivals_of(family, earlier.members) }

  for member in earlier.members {
    if family.member(member.passport) is not none {
      family.set_arrivals([member.passport], member.arrival)
    }
  }
}

pub fn remove(edit state: State, name: Name) {
  claim if succeeds { state.may_follow(old state) }

  _ = state.waiting_family(name)
  state.hall.remove(name)
}

// Returns the name of each pilgrim's family. Anybody who is on a bus was reported before, so here
// and in `report_families` they count as a repeat.
pub fn report_arrivals(edit state: State, passports: [Passport], now: Moment) -> List<Name> {
  spec is_repeat = (old state).has_everyone_once()
    and every one in passports { (old state).is_pilgrim_through(one) }
  claim if succeeds { state.may_follow(old state) }
  claim if is_repeat {
    succeeds and identical(state, old state) and every name in result { state.has_family(name) }
  }

  var names = List<Name>()
  for passport in passports {
    invariant if is_repeat {
      identical(state, old state) and every name in names { state.has_family(name) }
    }

    invariant turns.only_adds_arrivals(old state, state)
    invariant if (old state).has_everyone_once() { state.has_everyone_once() }

    spec midway = state
    names.push(report_arrival(edit state, passport, now))
    proof turns.reports_add_up(old state, midway, state)
  }

  names
}

pub fn report_families(edit state: State, names: [Name], now: Moment) {
  spec is_repeat = (old state).has_everyone_once()
    and every one in names { (old state).is_family_through(one) }
  claim if succeeds { state.may_follow(old state) }
  claim if is_repeat { succeeds and identical(state, old state) }

  for name in names {
    invariant if is_repeat { identical(state, old state) }
    invariant turns.only_adds_arrivals(old state, state)
    invariant if (old state).has_everyone_once() { state.has_everyone_once() }

    spec midway = state
    report_family(edit state, name, now)
    proof turns.reports_add_up(old state, midway, state)
  }
}

fn report_arrival(edit state: State, passport: Passport, now: Moment) -> Name {
  claim if succeeds { turns.only_adds_arrivals(old state, state) }
  claim if succeeds and (old state).has_everyone_once() { state.has_everyone_once() }
  claim if (old state).has_everyone_once() and (old state).is_pilgrim_through(passport) {
    succeeds and identical(state, old state) and state.has_family(result)
  }

  name = state.family_of(passport)
  if not state.is_on_a_bus(name) {
    record_arrivals(edit state, state.waiting_family(name), [passport], now)
  }

  name
}

fn report_family(edit state: State, name: Name, now: Moment) {
  claim if succeeds { turns.only_adds_arrivals(old state, state) }
  claim if succeeds and (old state).has_everyone_once() { state.has_everyone_once() }
  claim if (old state).has_everyone_once() and (old state).is_family_through(name) {
    succeeds and identical(state, old state)
  }

  if state.is_on_a_bus(name) { return }
  family = state.waiting_family(name)
  record_arrivals(edit state, family, family.members.map(member => member.passport), now)
}

// A second report of a pilgrim changes nothing, so it can't cost the family its place.
fn record_arrivals(edit state: State, take family: Family, passports: [Passport], now: Moment) {
  newcomers = passports.filter(passport => family.member(passport)?.arrival is none)
  if newcomers.is_empty() { return }

  turn = next_turn(edit state)
  family.set_arrivals(newcomers, Arrival { turn, at: now })
  family.spell = turn
  state.latest_arrivals.put(family.group, now)
  state.hall.put(family.name, family)
}

fn next_turn(edit state: State) -> Int {
  state.last_turn += 1
  state.last_turn
}

// Returns the name of the pilgrim's family, which is no longer complete.
pub fn report_missing(edit state: State, passport: Passport) -> Name {
  claim if succeeds { state.may_follow(old state) }

  name = state.family_of(passport)
  var family = state.waiting_family(name)
  family.set_arrivals([passport], none)
  state.hall.put(name, family)
  name
}
