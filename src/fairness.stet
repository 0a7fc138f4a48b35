// What it means for families to board in turn, in terms of the records alone. Nothing here runs.
import ./bus { Bus, Party }
import ./family { Family }
import ./names { Name }
import ./state { State }

pub spec fn is_held(state: State, group: Name) -> Bool {
  any name: Name {
    state.buses.row(name) is some(bus) and bus.stage is not :sealed and bus.groups.has(group)
  }
}

// Where a family's group or district comes in the bus's order, if the bus takes it.
pub spec fn source_position(state: State, bus: Bus, family: Family) -> Int? {
  if bus.groups.size > 0 { return bus.groups.find_where(group => group == family.group) }
  if is_held(state, family.group) { return none }
  hotel = state.hotels.row(family.hotel) else return none
  bus.districts.find_where(district => district == hotel.district)
}

pub spec fn suits_better(state: State, bus: Bus, one: Family, other: Family) -> Bool {
  first = source_position(state, bus, one) else return false
  second = source_position(state, bus, other) else return true
  first < second or (first == second and one.wheelchairs() > 0 and other.wheelchairs() == 0)
}

// Whether all of one family were through before somebody in the other was.
pub spec fn has_waited_longer(one: Family, other: Family) -> Bool {
  any member in other.members {
    member.arrival is some(arrival) and one.was_through_by(arrival.turn - 1)
  }
}

// Whether a family is complete, is one that the bus takes, and isn't set aside by a swap.
pub spec fn is_in_line(state: State, bus: Bus, family: Family) -> Bool {
  family.is_complete()
    and source_position(state, bus, family) is not none
    and bus.swapped_off.get(family.name) != family.spell
}

pub spec fn has_room(bus: Bus, listed: [Family], family: Family) -> Bool {
  listed.sum(one => one.seats()) + family.seats() <= bus.capacity.seats
    and listed.sum(one => one.wheelchairs()) + family.wheelchairs() <= bus.capacity.wheelchairs
    and listed.sum(one => one.bags) + family.bags <= bus.capacity.bags
}

pub spec fn could_join(state: State, bus: Bus, listed: [Family], family: Family) -> Bool {
  is_in_line(state, bus, family)
    and has_room(bus, listed, family)
    and every one in listed { one.name != family.name }
}

pub spec fn goes_before(state: State, bus: Bus, one: Family, other: Family) -> Bool {
  suits_better(state, bus, one, other)
    or (not suits_better(state, bus, other, one) and has_waited_longer(one, other))
}

// Of the families that could join those listed, none suits the bus better than this one, or suits
// it as well and has waited longer.
pub spec fn is_next(state: State, bus: Bus, listed: [Family], family: Family) -> Bool {
  is_in_line(state, bus, family) and every name: Name {
    if state.hall.row(name) is some(other) and could_join(state, bus, listed, other) {
      not goes_before(state, bus, other, family)
    }
  }
}

pub spec fn leaves_nobody(state: State, bus: Bus, listed: [Family]) -> Bool {
  every name: Name {
    if state.hall.row(name) is some(other) { not could_join(state, bus, listed, other) }
  }
}

// No family that could join those listed has waited longer than this one, and suits the bus as
// well.
pub spec fn jumps_nobody(state: State, bus: Bus, listed: [Family], family: Family) -> Bool {
  source_position(state, bus, family) is not none and every name: Name {
    if state.hall.row(name) is some(other) and could_join(state, bus, listed, other) {
      suits_better(state, bus, family, other) or not has_waited_longer(other, family)
    }
  }
}

pub spec fn is_listed(parties: [Party], family: Family) -> Bool {
  any party in parties { party.family.name == family.name }
}

// Each family that this bus has gained was the next in line, and none that's left would fit.
pub spec fn is_filled_in_turn(before: State, earlier: [Party], bus: Bus) -> Bool {
  leaves_nobody(before, bus, bus.families()) and every i, family in bus.families() {
    is_listed(earlier, family) or is_next(before, bus, bus.families()[..i], family)
  }
}

pub spec fn fills_in_turn(before: State, after: State, name: Name) -> Bool {
  after.buses.row(name) is some(bus) and is_filled_in_turn(before, before.list_of(name), bus)
}

pub spec fn has_no_queue_jumper(before: State, earlier: [Party], bus: Bus) -> Bool {
  every i, family in bus.families() {
    is_listed(earlier, family) or jumps_nobody(before, bus, bus.families()[..i], family)
  }
}

// No family that any bus has gained jumped the queue.
pub spec fn keeps_the_queue(before: State, after: State) -> Bool {
  every name: Name {
    if after.buses.row(name) is some(bus) { has_no_queue_jumper(before, before.list_of(name), bus) }
  }
}

// So a chartered bus takes only its groups' families, and an ordinary bus takes nobody for whom an
// unsealed bus is chartered.
pub proof fn charters_are_honored(before: State, after: State, name: Name, other: Name) {
  require keeps_the_queue(before, after)

  claim if after.buses.row(name) is some(bus) {
    every family in bus.families() {
      if not is_listed(before.list_of(name), family) {
        if bus.groups.size > 0 {
          bus.groups.has(family.group)
        } else if before.buses.row(other) is some(charter) and charter.groups.has(family.group) {
          charter.stage is :sealed
        }
      }
    }
  }
}
