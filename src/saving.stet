// The rules that every change has to follow before it's saved.
part of state

pub State is saved_state.Stored {
  fn rules(before: State, after: State, edit tx: saved_state.Tx) {
    lists_are_final = after.buses.all_old_rows(before.buses, bus => bus.stage is not :sealed)
    kept_lists_final = tx.keeps_rule("a sealed bus is never changed or removed", lists_are_final)
    proved require kept_lists_final

    tx.guard_rule("nobody is both in the hall and on a bus", is_each_in_one_place(before, after))

    // A unique key only keeps two rows apart, so one bus could repeat it.
    lists_have_no_repeats = after.buses.all_new_values(
      before.buses,
      bus => bus.passports(),
      passports => Set.of(passports).size == passports.size,
    )
    tx.guard_rule("nobody is on one list twice", lists_have_no_repeats)

    moves_are_whole = after.buses.all_changes(before.buses, (_, was, now) => {
      are_accounted_for(now, was, before) and are_accounted_for(was, now, after)
    })

    tx.guard_rule("a family moves between the hall and a bus whole", moves_are_whole)

    // Otherwise an ended swap would hold again, or a standing one would end.
    spells_are_right = after.hall.all_changes(before.hall, (_, was, now) => {
      (some(earlier), some(family)) = (was, now) else return true
      if not family.is_complete() { return true }
      if earlier.is_complete() {
        family.spell == earlier.spell
      } else {
        family.spell > before.last_turn
      }
    })

    tx.guard_rule("a family begins a new spell exactly when it becomes complete", spells_are_right)

    // Only a test can skip this.
    if not tx.skips_proof {
      proved require after.may_be_saved(before)
    }
  }
}

// What's proved of every change. It takes for granted only what a new desk starts with, and what
// each change is proved to keep.
pub spec fn State.may_be_saved(self, before: State) -> Bool {
  @may_follow(before) or any wrong: Passport {
    any right: Passport { @may_correct(before, wrong, right) }
  }
}

// Any change but a correction knows a pilgrim by their passport.
pub spec fn State.may_follow(self, before: State) -> Bool {
  if before.has_everyone_once() {
    @has_everyone_once()
      and @divides_no_family_of(before)
      and fairness.keeps_the_queue(before, self)
      and turns.are_kept(before, self)
      and @has_sealed_current_hotels_since(before)
  }
}

// A correction changes one number, and so moves no family and no arrival.
pub spec fn State.may_correct(self, before: State, wrong: Passport, right: Passport) -> Bool {
  if before.has_everyone_once() {
    @has_everyone_once()
      and correction.changes_only_a_number(before, self, wrong, right)
      and if turns.are_past(before) { turns.are_past(self) }
  }
}

// A bus that has just been sealed has each family's hotel as the desk has it.
pub spec fn State.has_sealed_current_hotels_since(self, before: State) -> Bool {
  every name: Name {
    if @is_sealed(name) and not before.is_sealed(name) {
      every party in @list_of(name) { @hotels.row(party.family.hotel) == party.hotel }
    }
  }
}

pub spec fn State.keeps_sealed_buses_of(self, before: State) -> Bool {
  every name: Name {
    if before.buses.row(name) is some(bus) and bus.stage is :sealed {
      identical(@buses.row(name), before.buses.row(name))
    }
  }
}

fn is_each_in_one_place(before: State, after: State) -> Bool {
  none_on_a_bus = after.hall.all_new_values(
    before.hall,
    family => family.members,
    members => {
      members.all(member => after.buses.count_by(it => it.passport, member.passport) == 0)
    },
  )
  none_in_the_hall = after.buses.all_new_values(
    before.buses,
    bus => bus.passports(),
    passports => {
      passports.all(passport => after.hall.count_by(it => it.passport, passport) == 0)
    },
  )
  none_on_a_bus and none_in_the_hall
}

// Whether each family on one version of a bus is on the other too, or else is whole in the hall of
// that other version's `state`.
fn are_accounted_for(bus: Bus?, other: Bus?, state: State) -> Bool {
  listed = bus else return true
  listed.parties.all(party => {
    stays_on(other, party.family) or state.hall.get(party.family.name) == party.family
  })
}

// One change can correct one passport of a family that stays on a bus, and nothing else about it.
fn stays_on(bus: Bus?, family: Family) -> Bool {
  listed = bus else return false
  listed.parties.any(party => {
    party.family.name == family.name
      and (party.family == family or party.family.differs_by_one_passport(family))
  })
}
