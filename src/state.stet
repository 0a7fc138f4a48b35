// The stored data, and the rules that every change to it has to follow.
import server/saved_state
import server/store
import ./family { Family }
import ./hotel { Hotel }
import ./names { Name, Passport }
import ./reply { Refusal }

pub data HallIndexes { passport: store.Index<Passport> }

pub HallIndexes is store.Indexes<Name, Family> {
  fn add_keys(edit self, _name: Name, family: Family) {
    for member in family.members { @passport.add_unique(member.passport) }
  }
}

pub data State {
  hotels: store.Table<Name, Hotel> = store.Table(),
  hall: store.Table<Name, Family, store.InMemory, HallIndexes> = store.Table(),
}

pub State is store.Tables

pub const database = saved_state.Database<State>.new()

pub State is saved_state.Stored {
  fn rules(_before: State, _after: State, edit _tx: saved_state.Tx) {}
}

// Returns the name of the family that a pilgrim is in, wherever it is.
pub fn State.find_family_of(self, passport: Passport) -> Name? {
  (name, _) = try @hall.find(it => it.passport, passport)
  name
}

pub fn State.family_of(self, passport: Passport) -> Name {
  @find_family_of(passport) else fail Refusal(:not_found, "nobody has passport {passport}")
}

// Returns a family that isn't on a bus.
pub fn State.waiting_family(self, name: Name) -> Family {
  @hall.get(name) else fail Refusal(:not_found, "there's no family {name}")
}
