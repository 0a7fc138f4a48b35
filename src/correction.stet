// Corrects a mistyped passport number, wherever its pilgrim is.
import ./names { Passport }
import ./state { State }

pub fn correct_passport(edit state: State, wrong: Passport, right: Passport) {
  name = state.family_of(wrong)
  if right == wrong { return }
  state.check_unused(right)

  if state.buses.find(it => it.passport, wrong) is some((bus_name, found)) {
    var bus = copy found
    bus.correct_passport(wrong, right)
    state.buses.put(bus_name, bus)
  } else {
    var family = state.waiting_family(name)
    family.correct_passport(wrong, right)
    state.hall.put(name, family)
  }
}
