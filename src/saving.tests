// These tests break each rule about the saved data on purpose, which the commands never do.
import error
import server/rules
import server/scenarios
import ./commands
import ./desk { Desk }
import ./fixtures { busy_hall }
import ./family { Pilgrim }
import ./protocol

// Returns whether the rules allow this edit, when SHAH is on sealed bus B1, ABDI is on boarding bus
// B2, and ZAID and half of BELLO are in the hall.
fn is_allowed(make_edit: fn(edit State) fails Refusal) -> Bool {
  before = Desk(busy_hall, [
    "OPEN b1 2 0 9 ajyad",
    "BOARD b1",
    "CHECKIN pk3 pk4",
    "COUNT 2",
    "SEAL b1",
    "OPEN b2 4 0 9 ajyad",
    "BOARD b2",
    "SWAP zaid -",
  ]).state

  var after = copy before, tx = saved_state.fake_tx("", Moment.epoch())
  make_edit(edit after)
  saved_state.run_rules(before, after, edit tx)
  tx.broken_rule is none
}

fn list_on(edit state: State, name: Name, family: Family) {
  var bus = state.bus(name)
  bus.start_boarding()
  bus.add(family, state.hotel_of(family))
  state.buses.put(name, bus)
}

fn take_off_b2(edit state: State) -> Family {
  var bus = state.bus("B2")
  family = bus.swap_off("ABDI")
  state.buses.put("B2", bus)
  family
}

fn first_half(family: Family) -> Family { Family { ..family, members: [family.members[0]] } }

test "a sealed bus can't be removed, even if its families go back to the hall" {
  expect not is_allowed(state => {
    state.hall.insert("SHAH", state.bus("B1").parties[0].family)
    state.buses.remove("B1")
  })
}

test "a family can't be both in the hall and on a bus" {
  expect not is_allowed(state => list_on(edit state, "B2", state.waiting_family("ZAID")))
  expect not is_allowed(state => {
    state.hall.insert("OTHER", Family { ..state.bus("B1").parties[0].family, name: "OTHER" })
  })
}

test "a pilgrim on a sealed list can't be put on another, under any family's name" {
  name: Name = each("SHAH", "OTHER")
  expect not is_allowed(state => {
    list_on(edit state, "B2", Family { ..state.bus("B1").parties[0].family, name })
  })
}

test "a family gets on whole" {
  is_whole = each(true, false)
  expect is_whole == is_allowed(state => {
    family = state.waiting_family("ZAID")
    state.hall.remove("ZAID")
    list_on(edit state, "B2", if is_whole { family } else { first_half(family) })
  })
}

test "a family gets off whole" {
  expect not is_allowed(state => { _ = take_off_b2(edit state) })

  is_whole = each(true, false)
  expect is_whole == is_allowed(state => {
    family = take_off_b2(edit state)
    state.hall.insert("ABDI", if is_whole { family } else { first_half(family) })
  })
}

test "a family that stays on a bus can have one number corrected in a change, and not two" {
  has_second = each(true, false)
  expect has_second != is_allowed(state => {
    var bus = state.bus("B2")
    for passport in bus.passports() { bus.check_in(passport) }
    bus.count_heads(2, Moment.epoch())
    bus.correct_passport("SO1", "SO7")
    if has_second { bus.correct_passport("SO2", "SO8") }
    state.buses.put("B2", bus)
  })
}

test "no other change to a family passes for a corrected number" {
  family = Desk(busy_hall).state.waiting_family("ABDI")
  (omar, sahra) = (Pilgrim { ..family.members[0], passport: "SO7" }, family.members[1])
  corrected = Family { ..family, members: [omar, sahra] }
  expect family.differs_by_one_passport(corrected)

  for other in [
    Family { ..family, members: [omar] },
    Family { ..family, members: [sahra, omar] },
    Family { ..family, members: [Pilgrim { ..omar, name: "Yusuf" }, sahra] },
    Family { ..family, members: [omar, Pilgrim { ..sahra, arrival: none }] },
    Family { ..corrected, name: "OTHER" },
    Family { ..corrected, bags: 9 },
  ] {
    expect not family.differs_by_one_passport(other)
  }
}

test "a family begins a new spell if it becomes complete, and not if it stays so" {
  name: Name = each("BELLO", "ZAID")
  has_new_spell = each(true, false)
  expect (has_new_spell == (name == "BELLO")) == is_allowed(state => {
    var family = first_half(state.waiting_family(name))
    state.last_turn += 1
    if has_new_spell { family.spell = state.last_turn }
    state.hall.put(name, family)
  })
}

// The store checks unique keys as it saves, so the tests below need a real one. This leaves SHAH in
// its hall, and B1 and B2 open.
fn fill_store() {
  for line in [
    "HOTEL safwa ajyad 96",
    "FAMILY shah lahore safwa 2; pk3 Ali; pk4 Hawa",
    "READY shah",
    "OPEN b1 9 0 9 ajyad",
    "OPEN b2 9 0 9 ajyad",
  ] {
    :change(change) = protocol.parse(line) else panic("each line is a change")
    save(state => { _ = commands.apply(edit state, change, Moment.epoch()) })
  }
}

fn save(make_edit: pure fn(edit State) fails Refusal) {
  database.change(rules.no_caller(), (state, tx) => {
    tx.skip_proof()
    make_edit(edit state)
  })
}

fn call_shah_to(buses: [Name]) {
  save(state => {
    family = state.waiting_family("SHAH")
    state.hall.remove("SHAH")
    for bus in buses { list_on(edit state, bus, family) }
  })
}

test "a change that puts one pilgrim on two buses, or twice on one, isn't saved" with scenarios {
  with saved_state.Store = database.open_in("data") {
    fill_store()
    expect call_shah_to(["B1", "B2"]) fails error.Error { status: 409, .. }
    expect call_shah_to(["B1", "B1"]) fails error.Error { status: 500, .. }
    expect database.state().hall.has("SHAH") and not database.state().is_on_a_bus("SHAH")

    call_shah_to(["B2"])
    expect database.state().bus("B2").passports() == ["PK3", "PK4"]
  }
}

test "a change that puts one pilgrim in two families isn't saved" with scenarios {
  with saved_state.Store = database.open_in("data") {
    fill_store()
    other = Family { ..first_half(database.state().waiting_family("SHAH")), name: "OTHER" }
    expect save(state => state.hall.insert("OTHER", other)) fails error.Error { status: 409, .. }
  }
}

test "a passport and a family's name are each enough to clash with another bus" {
  state = Desk(busy_hall, ["OPEN b2 9 0 9 ajyad", "OPEN b1 2 0 9 ajyad", "BOARD b1"]).state
  (shah, zaid) = (state.bus("B1").parties[0].family, state.waiting_family("ZAID"))
  for family in [zaid, Family { ..zaid, name: shah.name }, Family { ..shah, name: zaid.name }] {
    var bus = state.bus("B2")
    bus.start_boarding()
    bus.add(family, state.hotel_of(family))
    expect state.buses.has_conflict("B2", bus) == (family != zaid)
  }
}
