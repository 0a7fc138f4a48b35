// What it means for a pool to be a bus's, in terms of the records alone.
part of pool

// It has each family of the bus's groups or districts with its true standing, and nobody else.
pub spec fn Pool.is_of(self, state: State, bus: Bus) -> Bool {
  are_right(state, bus, @entries) and has_all_before(state, bus, @entries, bus.sources().size)
}

spec fn true_standing(state: State, bus: Bus, family: Family) -> Standing {
  if bus.groups.size == 0 and fairness.is_held(state, family.group) { return :held }
  if not family.is_complete() { return :incomplete }
  if bus.swapped_off.get(family.name) == family.spell { :set_aside } else { :in_line }
}

spec fn is_from(state: State, bus: Bus, position: Int, family: Family) -> Bool {
  if bus.groups.size > 0 {
    0 <= position < bus.groups.size and family.group == bus.groups[position]
  } else {
    0 <= position < bus.districts.size and state.district_of(family) == bus.districts[position]
  }
}

spec fn Entry.is_of(self, state: State, bus: Bus, family: Family) -> Bool {
  @family.is_of(family) and @standing == true_standing(state, bus, family)
}

spec fn are_right(state: State, bus: Bus, entries: [Entry]) -> Bool {
  if state.files_by_name() {
    every entry in entries {
      state.hall.row(entry.family.name) is some(family)
        and entry.is_of(state, bus, family)
        and is_from(state, bus, entry.source_position, family)
    }
  }
}

spec fn is_entered(
  state: State,
  bus: Bus,
  entries: [Entry],
  family: Family,
  position: Int,
) -> Bool {
  any entry in entries {
    entry.is_of(state, bus, family) and entry.source_position == position
  }
}

spec fn has_all_before(state: State, bus: Bus, entries: [Entry], end: Int) -> Bool {
  every name: Name {
    if state.hall.row(name) is some(family) {
      every position in 0..end {
        if is_from(state, bus, position, family) {
          is_entered(state, bus, entries, family, position)
        }
      }
    }
  }
}
