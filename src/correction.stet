// Corrects a mistyped passport number, wherever its pilgrim is.
part proofs/corrections

import ./fairness
import ./names { Name, Passport }
import ./state { State }
import ./turns

pub fn correct_passport(edit state: State, wrong: Passport, right: Passport) {
  claim state.keeps_sealed_buses_of(old state)
  claim if succeeds { state.may_correct(old state, wrong, right) }
  claim if (old state).has_everyone_once() { succeeds == can_correct(old state, wrong, right) }

  // A boarding bus takes only check-ins and swaps.
  claim every bus: Name {
    if (old state).is_boarding(bus) { identical(state.buses.row(bus), (old state).buses.row(bus)) }
  }

  name = state.family_of(wrong)
  if right == wrong { return }
  state.check_unused(right)

  if state.buses.find(it => it.passport, wrong) is some((bus_name, _)) {
    prove if state.has_everyone_once() {
      not is_in_hall(state, wrong)
        and every bus: Name { is_on(state, bus, wrong) == (bus == bus_name) }
    }

    correct_on_bus(edit state, bus_name, wrong, right)
  } else {
    correct_in_hall(edit state, name, wrong, right)
  }

  proof keeps_the_records_sound(old state, state, wrong, right)
}

fn correct_in_hall(edit state: State, name: Name, wrong: Passport, right: Passport) {
  claim if succeeds
      and (old state).has_everyone_once()
      and (old state).hall.row(name) is some(was)
      and was.has_passport(wrong) {
    changes_only_a_number(old state, state, wrong, right)
  }

  var family = state.waiting_family(name)

  // allow(slow-guard): checking that the new number is free looks at 60 members at most
  family.correct_passport(wrong, right)
  state.hall.put(name, family)
}

fn correct_on_bus(edit state: State, name: Name, wrong: Passport, right: Passport) {
  claim succeeds == is_counted_on(old state, name, wrong)
  claim if fails { identical(state, old state) }
  claim if succeeds and (old state).has_everyone_once() {
    changes_only_a_number(old state, state, wrong, right)
  }

  var bus = state.bus(name)
  bus.correct_passport(wrong, right)
  state.buses.put(name, bus)
}
