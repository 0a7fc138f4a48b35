// Opens buses, and moves families between them and the hall.
//
// Each command claims `may_follow`. Those that move families first claim its parts one at a time,
// which keeps each search short.
part proofs/candidates, proofs/trades

import ./bus { Bus, Party }
import ./fairness
import ./family { Family, Summary }
import ./names { Name, Passport }
import ./pool { Pool }
import ./proposal { Candidate }
import ./reply { Refusal }
import ./room { Room }
import ./state { State }
import ./turns

const max_unsealed_buses = 1_000

pub fn open(edit state: State, bus: Bus) {
  require bus.parties.is_empty() and bus.swapped_off.is_empty()
  claim state.keeps_sealed_buses_of(old state)
  claim if succeeds { state.may_follow(old state) }

  // A hold leaves every family just as it was, with its place in line.
  claim identical(state.hall, old state.hall)

  if state.buses.has(bus.name) { fail Refusal(:exists, "there's already a bus {bus.name}") }
  for district in bus.districts { state.check_district(district) }
  for group in bus.groups { state.check_group(group) }
  if state.buses.count_by(it => it.is_sealed, false) >= max_unsealed_buses {
    fail Refusal(:full, "{max_unsealed_buses} buses are already waiting to be sealed")
  }

  state.buses.insert(bus.name, bus)
}

pub fn release(edit state: State, name: Name, districts: [Name]) {
  claim state.keeps_sealed_buses_of(old state)
  claim if succeeds { state.may_follow(old state) }

  // It changes whom this bus is for, and nothing else about any bus or family.
  claim identical(state.hall, old state.hall) and state.buses.differs_only_at(old state.buses, name)
  claim if succeeds {
    (old state).buses.row(name) is some(was)
      and state.buses.row(name) is some(released)
      and released.is_release_of(was)
  }

  var bus = state.bus(name)
  bus.release(districts)
  for district in districts { state.check_district(district) }
  state.buses.put(name, bus)
}

pub fn cancel(edit state: State, name: Name) {
  claim state.keeps_sealed_buses_of(old state)
  claim if succeeds { turns.are_kept(old state, state) }
  claim if succeeds and (old state).has_everyone_once() {
    state.has_everyone_once() and state.only_trades_with(name, old state)
  }

  claim if succeeds { state.may_follow(old state) }

  bus = state.bus(name)
  if bus.stage is not :open | :counted { fail bus.wrong_stage() }
  for at, party in bus.parties {
    invariant if (old state).has_everyone_once() {
      state.has_everyone_once_with(name, bus.parties[at..])
    }

    state.hall.insert(party.family.name, party.family)
  }

  state.buses.remove(name)
  proof turns.kept_by_a_trade(old state, state, name)
}

// A bus that's already boarding is left alone, so that a console can join it or reconnect to it.
pub fn board(edit state: State, name: Name) {
  claim state.keeps_sealed_buses_of(old state)
  claim if succeeds { turns.are_kept(old state, state) }

  // It's refused only if the bus is sealed, or would have nobody on it.
  claim if fails and (old state).has_everyone_once() and (old state).buses.row(name) is some(was) {
    was.stage is :sealed or (was.parties.is_empty() and fairness.leaves_nobody(old state, was, []))
  }

  claim if succeeds and (old state).files_by_name() { fairness.keeps_the_queue(old state, state) }
  claim if succeeds and (old state).files_by_name() and not (old state).is_boarding(name) {
    fairness.fills_in_turn(old state, state, name)
  }

  claim if succeeds and (old state).has_everyone_once() {
    state.has_everyone_once() and state.only_trades_with(name, old state)
  }

  claim if succeeds { state.may_follow(old state) }

  var bus = state.bus(name)
  if bus.stage is :boarding { return }

  bus.start_boarding()
  waiting = Pool(state, bus)
  call_proposed(edit state, edit bus, waiting)
  if bus.parties.is_empty() { fail Refusal(:empty, why_empty(bus, waiting)) }

  // Calling each family in its turn jumps nobody, which is what `may_follow` asks.
  proof filling_jumps_nobody(old state, (old state).list_of(name), bus)
  prove turns.notes_swaps((old state).bus(name), bus)
  save_list(edit state, name, bus)
  proof turns.kept_by_a_trade(old state, state, name)
}

fn why_empty(bus: Bus, waiting: Pool) -> Text {
  if waiting.has_ready(:set_aside, bus.capacity) {
    verb = if bus.is_chartered() { "CHARTER" } else { "OPEN" }
    remedy = "CANCEL it and {verb} it again to take them"
    return "{bus.name} has set aside every ready family that fits. {remedy}"
  }

  if waiting.has_ready(:held, bus.capacity) {
    return "the ready families that fit on {bus.name} are held for chartered buses"
  }

  "no ready family fits on {bus.name}"
}

fn save_list(edit state: State, name: Name, take bus: Bus) {
  claim if (old state).lists_are_apart()
      and (old state).has_everyone_once_with(name, old bus.parties) {
    state.has_everyone_once()
  }

  state.buses.put(name, bus)
}

fn call_proposed(edit state: State, edit bus: Bus, waiting: Pool) {
  proved require waiting.is_of(state, bus)
  claim if succeeds { only_gains(old bus, bus) }
  claim if (old state).files_by_name() and old bus.stage is :boarding { succeeds }
  claim if succeeds and (old state).files_by_name() {
    fairness.is_filled_in_turn(old state, old bus.parties, bus)
  }

  claim if succeeds { is_trade(old state, old bus, state, bus) }

  called = propose(state, bus, waiting)
  for at, family in called {
    invariant every name: Name {
      state.hall.row(name) is none or identical(state.hall.row(name), (old state).hall.row(name))
    }

    invariant if (old state).files_by_name() {
      identical(bus.families(), (old bus).families() + called[..at])
    }

    call(edit state, edit bus, family.name)
  }

  spec kept = old bus.parties.size
  prove every i in kept..bus.parties.size {
    if (old state).files_by_name() {
      fairness.is_next(old state, old bus, bus.families()[..i], bus.families()[i])
    }
  } by {
    prove identical(bus.families()[..i], (old bus).families() + called[..i - kept])
  }
}

// Moves a family from the hall to the bus's list.
fn call(edit state: State, edit bus: Bus, name: Name) {
  claim if succeeds { only_gains(old bus, bus) }
  claim if succeeds { is_trade(old state, old bus, state, bus) }

  family = state.hall.get(name) else panic("only a family in the hall is called")
  bus.add(family, state.hotel_of(family))
  state.hall.remove(name)
}

// Moves a family from the bus's list to the hall.
fn send_back(edit state: State, edit bus: Bus, name: Name) {
  claim if succeeds { turns.notes_swaps(old bus, bus) }
  claim if succeeds { is_trade(old state, old bus, state, bus) }

  state.hall.insert(name, bus.swap_off(name))
}

pub fn check_in(edit state: State, name: Name, passports: [Passport]) {
  claim state.keeps_sealed_buses_of(old state)
  claim if succeeds { state.may_follow(old state) }

  var bus = state.bus(name)
  for passport in passports { bus.check_in(passport) }
  state.buses.put(name, bus)
}

pub type Replacement = next_in_line | family(Name) | nobody

pub fn swap(edit state: State, name: Name, off: Name?, on: Replacement) {
  claim state.keeps_sealed_buses_of(old state)
  claim if succeeds { turns.are_kept(old state, state) }
  claim if succeeds and (old state).files_by_name() { fairness.keeps_the_queue(old state, state) }
  claim if succeeds and (old state).files_by_name() and on is :next_in_line {
    fairness.fills_in_turn(old state, state, name)
  }

  claim if succeeds and (old state).has_everyone_once() {
    state.has_everyone_once() and state.only_trades_with(name, old state)
  }

  claim if succeeds { state.may_follow(old state) }

  var bus = state.bus(name)
  if bus.stage is not :boarding { fail bus.wrong_stage() }
  if off is some(leaving) { send_back(edit state, edit bus, leaving) }

  spec midway = state
  spec emptier = bus
  match on {
    :next_in_line => call_proposed(edit state, edit bus, Pool(state, bus))
    :family(joining) => call_named(edit state, edit bus, joining)
    :nobody => {}
  }

  prove is_trade(old state, (old state).bus(name), midway, emptier)
  prove is_trade(midway, emptier, state, bus)
  prove is_trade(old state, (old state).bus(name), state, bus)
  proof filling_jumps_nobody(midway, emptier.parties, bus)
  proof fair_from_the_start(old state, (old state).list_of(name), midway, emptier.parties, bus)
  prove turns.notes_swaps((old state).bus(name), bus)
  save_list(edit state, name, bus)
  proof turns.kept_by_a_trade(old state, state, name)
}

fn call_named(edit state: State, edit bus: Bus, name: Name) {
  claim if succeeds { only_gains(old bus, bus) }
  claim if succeeds { is_trade(old state, old bus, state, bus) }
  claim if succeeds and (old state).files_by_name() {
    fairness.has_no_queue_jumper(old state, old bus.parties, bus)
  }

  check_turn(state, bus, state.waiting_family(name))
  call(edit state, edit bus, name)
  prove identical(bus.families()[..old bus.parties.size], (old bus).families())
}

// A dispatcher may name a family, but not one that would jump the queue.
fn check_turn(state: State, bus: Bus, family: Family) {
  claim if succeeds { fairness.jumps_nobody(state, bus, bus.families(), family) }

  source = pool.source_of(state, bus, family)
  position = bus.sources().find(source) else {
    if bus.is_chartered() {
      fail Refusal(:group, "{bus.name} isn't chartered for {source}")
    }

    fail Refusal(:district, "{bus.name} doesn't go to {source}")
  }

  if pool.is_held_from(state, bus, family.group) {
    holder = state.holder_of(family.group) else panic("the index is right")
    fail Refusal(:held, "{family.group} is held for {holder}")
  }

  named = as_candidate(family.summary(), position) else fail family.incomplete()
  line = candidates(state, bus, Pool(state, bus))
  if proposal.first_overtaken(line, named, bus.free_room()) is some(other) {
    fail Refusal(:queue, "{other.family} has waited longer than {family.name}")
  }
}

pub fn count_heads(edit state: State, name: Name, heads: Int, now: Moment) {
  claim state.keeps_sealed_buses_of(old state)
  claim if succeeds { state.may_follow(old state) }

  var bus = state.bus(name)
  bus.count_heads(heads, now)
  state.buses.put(name, bus)
  state.agreed_counts.put(name, state.times_counted(name) + 1)
}

pub fn seal(edit state: State, name: Name, now: Moment) {
  claim state.keeps_sealed_buses_of(old state)
  claim if succeeds { state.may_follow(old state) }

  var bus = state.bus(name)
  bus.seal(bus.parties.map(party => state.hotel_of(party.family)), now)
  state.buses.put(name, bus)
}

// Returns the families that the bus would take now, in the order they're called. A proposal
// reserves nobody, so only a charter keeps a family from another bus.
pub fn propose(state: State, bus: Bus, waiting: Pool) -> List<Family> {
  proved require waiting.is_of(state, bus)

  // Each family fits and is the next in line, and none that's left in the hall would fit.
  claim if state.files_by_name() {
    every i, family in result { fairness.has_room(bus, bus.families() + result[..i], family) }
  }

  claim if state.files_by_name() {
    every i, family in result {
      fairness.is_next(state, bus, bus.families() + result[..i], family)
    }
  }

  claim if state.files_by_name() { fairness.leaves_nobody(state, bus, bus.families() + result) }

  (line, space) = (candidates(state, bus, waiting), bus.free_room())
  chosen = proposal.choose(line, space)
  called = chosen.map(one => state.hall.get(one.family) else panic("candidates come from the hall"))

  prove if state.files_by_name() { all_stand_for(state, bus, chosen, called) }
  prove every i, family in called {
    if state.files_by_name() {
      fairness.is_next(state, bus, bus.families() + called[..i], family)
    }
  } by {
    is_next_in_line(state, bus, space, line, chosen[..i], called[..i], chosen[i], family)
  }

  prove if state.files_by_name() {
    fairness.leaves_nobody(state, bus, bus.families() + called)
  } by {
    nobody_is_left(state, bus, space, line, chosen, called)
  }

  prove every i, family in called {
    if state.files_by_name() { fairness.has_room(bus, bus.families() + called[..i], family) }
  } by {
    each_has_room(state, bus, space, chosen, called, i)
  }

  called
}

fn candidates(state: State, bus: Bus, waiting: Pool) -> List<Candidate> {
  proved require waiting.is_of(state, bus)
  claim if state.files_by_name() { are_in_line(state, bus, result) }
  claim is_whole_line(state, bus, result)

  waiting.entries.filter_map(entry => {
    if entry.standing is :in_line {
      as_candidate(entry.family, entry.source_position)
    } else {
      none
    }
  })
}

fn as_candidate(family: Summary, source_position: Size) -> Candidate? {
  ready = try family.ready_since
  needs = family.needs
  rank = proposal.rank(source_position, needs)
  Candidate { family: family.name, needs, rank, turn: ready.turn }
}
