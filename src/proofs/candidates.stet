// Carries what `proposal` proves of candidates over to the families that they stand for.
part of dispatch

// A bus that named a source twice would find its families again, at a worse rank.
spec fn stands_for(state: State, bus: Bus, one: Candidate, family: Family) -> Bool {
  one.family == family.name
    and fairness.is_in_line(state, bus, family)
    and family.has_needs(one.needs)
    and family.has_waited_from(one.turn)
    and one.rank >= true_rank(state, bus, family)
}

spec fn true_rank(state: State, bus: Bus, family: Family) -> Int {
  position = fairness.source_position(state, bus, family) else 0
  2 * position + if family.wheelchairs() > 0 { 0 } else { 1 }
}

spec fn are_in_line(state: State, bus: Bus, found: [Candidate]) -> Bool {
  every one in found {
    state.hall.row(one.family) is some(family) and stands_for(state, bus, one, family)
  }
}

spec fn is_among(state: State, bus: Bus, family: Family, found: [Candidate]) -> Bool {
  any one in found {
    stands_for(state, bus, one, family) and one.rank == true_rank(state, bus, family)
  }
}

spec fn is_whole_line(state: State, bus: Bus, found: [Candidate]) -> Bool {
  every name: Name {
    if state.hall.row(name) is some(family) and fairness.is_in_line(state, bus, family) {
      is_among(state, bus, family, found)
    }
  }
}

spec fn all_stand_for(state: State, bus: Bus, chosen: [Candidate], called: [Family]) -> Bool {
  chosen.size == called.size and every i, one in chosen { stands_for(state, bus, one, called[i]) }
}

proof fn needs_add_up(state: State, bus: Bus, chosen: [Candidate], called: [Family]) {
  require all_stand_for(state, bus, chosen, called)

  claim called.sum(one => one.seats()) == chosen.sum(one => one.needs.seats)
  claim called.sum(one => one.wheelchairs()) == chosen.sum(one => one.needs.wheelchairs)
  claim called.sum(one => one.bags) == chosen.sum(one => one.needs.bags)
}

proof fn cannot_join(
  state: State,
  bus: Bus,
  space: Room,
  chosen: [Candidate],
  called: [Family],
  left: Candidate,
  other: Family,
) {
  require bus.has_free(space) and all_stand_for(state, bus, chosen, called)
  require stands_for(state, bus, left, other)

  claim if chosen.has(left) or not proposal.has_room(space, chosen, left.needs, room.nothing) {
    not fairness.could_join(state, bus, bus.families() + called, other)
  }

  needs_add_up(state, bus, chosen, called)
}

proof fn is_next_in_line(
  state: State,
  bus: Bus,
  space: Room,
  line: [Candidate],
  chosen: [Candidate],
  called: [Family],
  one: Candidate,
  family: Family,
) {
  require bus.has_free(space) and is_whole_line(state, bus, line)
  require all_stand_for(state, bus, chosen, called) and stands_for(state, bus, one, family)
  require every left in line {
    if left.is_ahead_of(one) {
      chosen.has(left) or not proposal.has_room(space, chosen, left.needs, room.nothing)
    }
  }

  claim fairness.is_next(state, bus, bus.families() + called, family)

  prove every name: Name {
    if state.hall.row(name) is some(other) and fairness.is_in_line(state, bus, other) {
      not (fairness.could_join(state, bus, bus.families() + called, other)
        and fairness.goes_before(state, bus, other, family))
    }
  } by {
    if state.hall.row(name) is some(other)
        and line.first_where(
          each => stands_for(state, bus, each, other) and each.rank == true_rank(state, bus, other)
        ) is some(left) {
      cannot_join(state, bus, space, chosen, called, left, other)
    }
  }
}

proof fn nobody_is_left(
  state: State,
  bus: Bus,
  space: Room,
  line: [Candidate],
  chosen: [Candidate],
  called: [Family],
) {
  require bus.has_free(space) and is_whole_line(state, bus, line)
  require all_stand_for(state, bus, chosen, called)
  require every left in line {
    chosen.has(left) or not proposal.has_room(space, chosen, left.needs, room.nothing)
  }

  claim fairness.leaves_nobody(state, bus, bus.families() + called)

  prove every name: Name {
    if state.hall.row(name) is some(other) and fairness.is_in_line(state, bus, other) {
      not fairness.could_join(state, bus, bus.families() + called, other)
    }
  } by {
    if state.hall.row(name) is some(other)
        and line.first_where(each => stands_for(state, bus, each, other)) is some(left) {
      cannot_join(state, bus, space, chosen, called, left, other)
    }
  }
}

proof fn filling_jumps_nobody(state: State, earlier: [Party], bus: Bus) {
  claim if fairness.is_filled_in_turn(state, earlier, bus) {
    fairness.has_no_queue_jumper(state, earlier, bus)
  }
}

// What's fair once a family has been sent back to the hall is fair to those who were there before.
proof fn fair_from_the_start(
  before: State,
  earlier: [Party],
  state: State,
  kept: [Party],
  bus: Bus,
) {
  require identical(state.hotels, before.hotels) and identical(state.buses, before.buses)
  require every name: Name {
    before.hall.row(name) is none or identical(state.hall.row(name), before.hall.row(name))
  }

  require every party in kept { fairness.is_listed(earlier, party.family) }

  claim if fairness.is_filled_in_turn(state, kept, bus) {
    fairness.is_filled_in_turn(before, earlier, bus)
  }

  claim if fairness.has_no_queue_jumper(state, kept, bus) {
    fairness.has_no_queue_jumper(before, earlier, bus)
  }
}

proof fn each_has_room(
  state: State,
  bus: Bus,
  space: Room,
  chosen: [Candidate],
  called: [Family],
  at: Int,
) {
  require bus.has_free(space)
    and all_stand_for(state, bus, chosen, called)
    and 0 <= at < chosen.size
  require proposal.has_room(space, chosen, room.nothing, room.nothing)

  claim fairness.has_room(bus, bus.families() + called[..at], called[at])

  needs_add_up(state, bus, chosen[..at], called[..at])
}
