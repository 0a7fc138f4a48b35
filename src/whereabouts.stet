// The terms in which it's proved that everybody is in one place, with the rest of their family, and
// that reporting somebody who is already through changes nothing. Nothing here runs.
part of state

pub spec fn State.list_of(self, bus: Name) -> [Party] {
  if @buses.row(bus) is some(found) { found.parties } else { [] }
}

// No family or passport is recorded twice, in the hall or on any bus.
pub spec fn State.has_everyone_once(self) -> Bool {
  @hall_has_no_repeats() and (every bus: Name { @can_list(@list_of(bus)) }) and @lists_are_apart()
}

pub spec fn State.files_by_name(self) -> Bool {
  every name: Name {
    if @hall.row(name) is some(family) { family.name == name }
  }
}

pub spec fn State.hall_has_no_repeats(self) -> Bool {
  @files_by_name() and every name: Name {
    if @hall.row(name) is some(family) {
      every other_name: Name {
        if other_name != name and @hall.row(other_name) is some(other) {
          family.is_apart_from(other)
        }
      }
    }
  }
}

pub spec fn State.is_out_of_hall(self, family: Family) -> Bool {
  every name: Name {
    if @hall.row(name) is some(waiting) { family.is_apart_from(waiting) }
  }
}

// Whether a list has nobody twice, and nobody who is in the hall.
pub spec fn State.can_list(self, parties: [Party]) -> Bool {
  every i, party in parties {
    @is_out_of_hall(party.family)
      and every j, other in parties { i == j or party.family.is_apart_from(other.family) }
  }
}

pub spec fn State.lists_are_apart(self) -> Bool {
  every bus: Name {
    every party in @list_of(bus) { @is_on_no_bus_but(bus, party.family) }
  }
}

pub spec fn State.is_on_no_bus_but(self, bus: Name, family: Family) -> Bool {
  every other: Name {
    other == bus or every party in @list_of(other) { party.family.is_apart_from(family) }
  }
}

// What `has_everyone_once` says, but partway through a change, where `parties` is about to be saved
// as this bus's list.
pub spec fn State.has_everyone_once_with(self, bus: Name, parties: [Party]) -> Bool {
  @hall_has_no_repeats()
    and @can_list(parties)
    and (every other: Name { other == bus or @can_list(@list_of(other)) })
    and every party in parties { @is_on_no_bus_but(bus, party.family) }
}

// Whether a family is in the hall or on this list, with just these members.
pub spec fn State.has_whole(self, family: Family, parties: [Party]) -> Bool {
  identical(@hall.row(family.name), some(family))
    or any party in parties { identical(party.family, family) }
}

// Between them, the hall and one bus have just the families that they had, and no other bus has
// changed.
pub spec fn State.only_trades_with(self, bus: Name, before: State) -> Bool {
  @buses.differs_only_at(before.buses, bus) and every family: Family {
    @has_whole(family, @list_of(bus)) == before.has_whole(family, before.list_of(bus))
  }
}

// A family that got on a bus is all of one that was in the hall, and one that got off is all there
// now.
pub spec fn State.divides_no_family_of(self, before: State) -> Bool {
  every bus: Name {
    (every party in @list_of(bus) { before.has_whole(party.family, before.list_of(bus)) })
      and every party in before.list_of(bus) { @has_whole(party.family, @list_of(bus)) }
  }
}

// Whether a pilgrim is through passport control, as everybody on a bus is.
pub spec fn State.is_pilgrim_through(self, passport: Passport) -> Bool {
  any name: Name {
    (@hall.row(name) is some(family) and any member in family.members {
      member.passport == passport and member.arrival is not none
    }) or any party in @list_of(name) { party.family.has_passport(passport) }
  }
}

// Whether there's such a family, and all of it is through passport control.
pub spec fn State.is_family_through(self, name: Name) -> Bool {
  @has_family(name) and if @hall.row(name) is some(family) { family.is_complete() }
}

pub spec fn State.has_family(self, name: Name) -> Bool {
  @hall.row(name) is not none or any bus: Name {
    any party in @list_of(bus) { party.family.name == name }
  }
}

pub proof fn a_new_desk_has_everyone_once() { claim State {}.has_everyone_once() }
