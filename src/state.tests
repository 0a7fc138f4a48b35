// These tests break each rule in `State.rules` on purpose, which the commands never do.
import ./desk { busy_desk }

// Returns whether the rules allow this edit, when SHAH is on sealed bus B1, ABDI is on boarding bus
// B2, and ZAID and half of BELLO are in the hall.
fn is_allowed(make_edit: fn(edit State) fails Refusal) -> Bool {
  before = busy_desk([
    "OPEN b1 2 0 9 ajyad",
    "BOARD b1",
    "CHECKIN pk3 pk4",
    "COUNT 2",
    "SEAL b1",
    "OPEN b2 4 0 9 ajyad",
    "BOARD b2",
    "SWAP zaid -",
  ]).state

  var after = copy before, tx = saved_state.fake_tx("", Moment.epoch())
  make_edit(edit after)
  saved_state.run_rules(before, after, edit tx)
  tx.broken_rule is none
}

fn list_on_b2(edit state: State, family: Family) {
  var bus = state.bus("B2")
  bus.add(family, state.hotel_of(family))
  state.buses.put("B2", bus)
}

fn take_off_b2(edit state: State) -> Family {
  var bus = state.bus("B2")
  family = bus.swap_off("ABDI")
  state.buses.put("B2", bus)
  family
}

fn first_half(family: Family) -> Family { Family { ..family, members: [family.members[0]] } }

test "a sealed bus can't be removed, even if its families go back to the hall" {
  expect not is_allowed(state => {
    state.hall.insert("SHAH", state.bus("B1").parties[0].family)
    state.buses.remove("B1")
  })
}

test "a family can't be both in the hall and on a bus" {
  expect not is_allowed(state => list_on_b2(edit state, state.waiting_family("ZAID")))
  expect not is_allowed(state => {
    state.hall.insert("OTHER", Family { ..state.bus("B1").parties[0].family, name: "OTHER" })
  })
}

test "a family gets on whole" {
  is_whole = each(true, false)
  expect is_whole == is_allowed(state => {
    family = state.waiting_family("ZAID")
    state.hall.remove("ZAID")
    list_on_b2(edit state, if is_whole { family } else { first_half(family) })
  })
}

test "a family gets off whole" {
  expect not is_allowed(state => { _ = take_off_b2(edit state) })

  is_whole = each(true, false)
  expect is_whole == is_allowed(state => {
    family = take_off_b2(edit state)
    state.hall.insert("ABDI", if is_whole { family } else { first_half(family) })
  })
}

test "a family begins a new spell if it becomes complete, and not if it stays so" {
  name: Name = each("BELLO", "ZAID")
  has_new_spell = each(true, false)
  expect (has_new_spell == (name == "BELLO")) == is_allowed(state => {
    var family = first_half(state.waiting_family(name))
    state.last_turn += 1
    if has_new_spell { family.spell = state.last_turn }
    state.hall.put(name, family)
  })
}
