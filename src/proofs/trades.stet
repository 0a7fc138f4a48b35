// What the helpers of BOARD and SWAP do to the hall and to a bus.
part of dispatch

// Whether whole families have moved between the hall and an unsaved bus, and nothing else has.
spec fn is_trade(before: State, was: Bus, state: State, bus: Bus) -> Bool {
  repeats_nobody = every name: Name {
    if before.has_everyone_once_with(name, was.parties) {
      state.has_everyone_once_with(name, bus.parties)
    }
  }

  has_same_families = every family: Family {
    state.has_whole(family, bus.parties) == before.has_whole(family, was.parties)
  }

  identical(state, State { ..before, hall: state.hall })
    and repeats_nobody
    and if before.files_by_name() { state.files_by_name() and has_same_families }
}

spec fn only_gains(was: Bus, bus: Bus) -> Bool {
  identical(bus.swapped_off, was.swapped_off)
    and was.parties.size <= bus.parties.size
    and every i, party in bus.parties {
      if i < was.parties.size {
        identical(party, was.parties[i])
      } else {
        party.family.is_complete()
      }
    }
}
