// What a passport correction does, when it's accepted, and that it costs nobody their place.
part of correction

// Whoever had the number `wrong` now has `right`, and all else is as it was.
pub spec fn changes_only_a_number(
  before: State,
  after: State,
  wrong: Passport,
  right: Passport,
) -> Bool {
  in_hall = every name: Name {
    match (before.hall.row(name), after.hall.row(name)) {
      (some(was), some(family)) => family.is_correction_of(was, wrong, right)
      (none, none) => true
      else => false
    }
  }

  on_buses = every name: Name {
    match (before.buses.row(name), after.buses.row(name)) {
      (some(was), some(bus)) => bus.is_correction_of(was, wrong, right)
      (none, none) => true
      else => false
    }
  }

  in_hall
    and on_buses
    and identical(after, State { ..before, hall: after.hall, buses: after.buses })
}

spec fn is_in_hall(state: State, passport: Passport) -> Bool {
  any name: Name {
    state.hall.row(name) is some(family) and family.has_passport(passport)
  }
}

spec fn is_on(state: State, bus: Name, passport: Passport) -> Bool {
  any party in state.list_of(bus) { party.family.has_passport(passport) }
}

spec fn is_counted_on(state: State, bus: Name, passport: Passport) -> Bool {
  is_on(state, bus, passport) and state.buses.row(bus)?.stage == :counted
}

spec fn is_known(state: State, passport: Passport) -> Bool {
  is_in_hall(state, passport) or any bus: Name { is_on(state, bus, passport) }
}

spec fn can_correct(state: State, wrong: Passport, right: Passport) -> Bool {
  if right == wrong { return is_known(state, wrong) }
  if is_known(state, right) { return false }
  is_in_hall(state, wrong) or any bus: Name { is_counted_on(state, bus, wrong) }
}

// A family is in line for just the buses that it was, and ahead of just the same families.
pub proof fn costs_no_place_in_line(
  before: State,
  after: State,
  wrong: Passport,
  right: Passport,
  name: Name,
  other: Name,
) {
  require changes_only_a_number(before, after, wrong, right)

  claim if before.hall.row(name) is some(was) and before.buses.row(other) is some(earlier) {
    after.hall.row(name) is some(family)
      and after.buses.row(other) is some(bus)
      and fairness.is_in_line(after, bus, family) == fairness.is_in_line(before, earlier, was)
  }

  claim if before.hall.row(name) is some(was) and before.hall.row(other) is some(earlier) {
    after.hall.row(name) is some(family)
      and after.hall.row(other) is some(rival)
      and fairness.has_waited_longer(family, rival) == fairness.has_waited_longer(was, earlier)
  }
}

pub proof fn costs_no_place_on_a_bus(
  before: State,
  after: State,
  wrong: Passport,
  right: Passport,
  bus: Name,
) {
  require changes_only_a_number(before, after, wrong, right)

  claim every party in before.list_of(bus) { fairness.is_listed(after.list_of(bus), party.family) }
}

proof fn keeps_the_records_sound(before: State, after: State, wrong: Passport, right: Passport) {
  require if before.has_everyone_once() { changes_only_a_number(before, after, wrong, right) }
  require not is_known(before, right)

  claim if before.has_everyone_once() { after.hall_has_no_repeats() }
  claim if before.has_everyone_once() {
    every bus: Name { after.can_list(after.list_of(bus)) }
  }

  claim if before.has_everyone_once() { after.lists_are_apart() }
  claim if before.has_everyone_once() and turns.are_past(before) { turns.are_past(after) }
}
