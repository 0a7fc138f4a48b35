// The terms in which it's proved that arrivals are numbered in order, and that a swap lasts just as
// long as its family stays complete. Nothing here runs.
import ./bus { Bus }
import ./fairness { is_listed }
import ./family { Family, Pilgrim }
import ./names { Name }
import ./state { State }

pub spec fn is_numbered_by(family: Family, last_turn: Int) -> Bool {
  family.spell <= last_turn and every member in family.members {
    if member.arrival is some(arrival) { arrival.turn <= last_turn }
  }
}

pub spec fn is_bus_numbered_by(bus: Bus, last_turn: Int) -> Bool {
  (every party in bus.parties {
    party.family.is_complete() and is_numbered_by(party.family, last_turn)
  })
    and every name: Name {
      if bus.swapped_off.get(name) is some(spell) { spell <= last_turn }
    }
}

// The next turn is later than any that's recorded, and every listed family has had its turn.
pub spec fn are_past(state: State) -> Bool {
  in_hall = every name: Name {
    if state.hall.row(name) is some(family) { is_numbered_by(family, state.last_turn) }
  }

  on_buses = every name: Name {
    if state.buses.row(name) is some(bus) { is_bus_numbered_by(bus, state.last_turn) }
  }

  state.last_turn >= 0 and in_hall and on_buses
}

// A pilgrim who was through keeps that arrival, or loses it. Anyone else gets a later turn than all
// before, so nobody who stays through moves up or down the line.
pub spec fn are_in_order(before: State, after: State) -> Bool {
  every name: Name {
    if after.hall.row(name) is some(family) and before.hall.row(name) is some(earlier) {
      every member in family.members {
        if member.arrival is some(arrival) {
          if any was in earlier.members {
            was.passport == member.passport and was.arrival is not none
          } {
            any was in earlier.members {
              was.passport == member.passport and was.arrival == arrival
            }
          } else {
            arrival.turn > before.last_turn
          }
        }
      }
    }
  }
}

pub spec fn sets_aside(state: State, bus: Name, family: Family) -> Bool {
  family.is_complete()
    and state.buses.row(bus) is some(found)
    and found.swapped_off.get(family.name) == family.spell
}

// A bus sets aside each family that has got off it, and changes its mind about no other.
pub spec fn swaps_begin(before: State, after: State) -> Bool {
  every bus: Name {
    if after.buses.row(bus) is not none {
      (every party in before.list_of(bus) {
        is_listed(after.list_of(bus), party.family) or sets_aside(after, bus, party.family)
      })
        and every family: Family {
          is_listed(before.list_of(bus), family)
            or sets_aside(after, bus, family) == sets_aside(before, bus, family)
        }
    }
  }
}

// A family that stays in the hall is set aside exactly if it was, and is still complete.
pub spec fn swaps_last(before: State, after: State) -> Bool {
  every name: Name {
    if after.hall.row(name) is some(family) and before.hall.row(name) is some(earlier) {
      every bus: Name {
        after.buses.row(bus) is none
          or sets_aside(after, bus, family)
            == (sets_aside(before, bus, earlier) and family.is_complete())
      }
    }
  }
}

pub spec fn are_kept(before: State, after: State) -> Bool {
  if before.has_everyone_once() and are_past(before) {
    are_past(after)
      and are_in_order(before, after)
      and swaps_begin(before, after)
      and swaps_last(before, after)
  }
}

// Those of a family who are among `earlier` have the arrivals that they had, and the rest have
// none.
pub spec fn has_arrivals_of(family: Family, earlier: [Pilgrim]) -> Bool {
  every member in family.members {
    (any was in earlier {
      was.passport == member.passport and was.arrival == member.arrival
    }) or (member.arrival is none and every was in earlier { was.passport != member.passport })
  }
}

// What any number of reports can do to a family.
pub spec fn has_gained_arrivals(earlier: Family, family: Family, last_turn: Int) -> Bool {
  has_right_spell = if earlier.is_complete() {
    family.spell == earlier.spell
  } else {
    family.spell > last_turn or not family.is_complete()
  }

  has_right_spell
    and family.members.size == earlier.members.size
    and every i, was in earlier.members {
      family.members[i].passport == was.passport
        and (family.members[i].arrival == was.arrival
          or (was.arrival is none
            and family.members[i].arrival is some(arrival)
            and arrival.turn > last_turn))
    }
}

pub spec fn only_adds_arrivals(before: State, after: State) -> Bool {
  if before.has_everyone_once() and are_past(before) {
    are_past(after) and after.last_turn >= before.last_turn and every name: Name {
      match (before.hall.row(name), after.hall.row(name)) {
        (some(earlier), some(family)) => has_gained_arrivals(earlier, family, before.last_turn)
        (none, none) => true
        else => false
      }
    }
  }
}

pub proof fn reports_add_up(before: State, midway: State, after: State) {
  require only_adds_arrivals(before, midway) and only_adds_arrivals(midway, after)
  require if before.has_everyone_once() { midway.has_everyone_once() }

  claim only_adds_arrivals(before, after)
}

// A bus has noted the spell of each family that got off, and of none that wasn't on it. Any that
// got on are complete.
pub spec fn notes_swaps(was: Bus, bus: Bus) -> Bool {
  notes_each = every party in was.parties {
    is_listed(bus.parties, party.family)
      or bus.swapped_off.get(party.family.name) == party.family.spell
  }

  gains_only_complete = every party in bus.parties {
    party.family.is_complete() or any earlier in was.parties { identical(earlier, party) }
  }

  notes_each and gains_only_complete and every name: Name {
    bus.swapped_off.get(name) == was.swapped_off.get(name) or any party in was.parties {
      party.family.name == name and bus.swapped_off.get(name) == party.family.spell
    }
  }
}

pub proof fn kept_by_a_trade(before: State, after: State, name: Name) {
  require if before.has_everyone_once() {
    after.has_everyone_once() and after.only_trades_with(name, before)
  }

  require after.last_turn == before.last_turn
  require before.buses.row(name) is some(was)
    and if after.buses.row(name) is some(bus) { notes_swaps(was, bus) }

  claim are_kept(before, after)

  if before.has_everyone_once() and are_past(before) {
    prove every key: Name {
      if after.hall.row(key) is some(family) {
        after.has_whole(family, after.list_of(name))
          and before.has_whole(family, before.list_of(name))
      }
    }

    prove every party in after.list_of(name) {
      after.has_whole(party.family, after.list_of(name))
        and before.has_whole(party.family, before.list_of(name))
    }

    prove every key: Name {
      if before.hall.row(key) is some(earlier) { not is_listed(before.list_of(name), earlier) }
    }

    prove every key: Name {
      if after.hall.row(key) is some(family) and before.hall.row(key) is some(earlier) {
        identical(family, earlier)
      }
    }

    prove are_past(after)
    prove are_in_order(before, after)
    prove swaps_begin(before, after)
    prove swaps_last(before, after)
  }
}

pub proof fn a_new_desk_has_no_turns() { claim are_past(State {}) }
