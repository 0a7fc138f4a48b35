// The stored data, and the rules that every change to it has to follow.
import server/saved_state
import server/store
import ./bus { Bus }
import ./family { Family }
import ./hotel { Hotel }
import ./names { Name, Passport }
import ./reply { Refusal }

pub data HotelIndexes { district: store.Index<Name> }

pub HotelIndexes is store.Indexes<Name, Hotel> {
  fn add_keys(edit self, _name: Name, hotel: Hotel) { @district.add(hotel.district) }
}

pub data HallIndexes { passport: store.Index<Passport>, hotel: store.Index<Name> }

pub HallIndexes is store.Indexes<Name, Family> {
  fn add_keys(edit self, _name: Name, family: Family) {
    @hotel.add(family.hotel)
    for member in family.members { @passport.add_unique(member.passport) }
  }
}

pub data BusIndexes { status: store.Index<Text> }

pub BusIndexes is store.Indexes<Name, Bus> {
  fn add_keys(edit self, _name: Name, _bus: Bus) { @status.add("unsealed") }
}

pub data State {
  hotels: store.Table<Name, Hotel, store.InMemory, HotelIndexes> = store.Table(),
  hall: store.Table<Name, Family, store.InMemory, HallIndexes> = store.Table(),
  buses: store.Table<Name, Bus, store.InMemory, BusIndexes> = store.Table(),
  last_turn: Int = 0,
}

pub State is store.Tables

pub const database = saved_state.Database<State>.new()

pub State is saved_state.Stored {
  fn rules(_before: State, _after: State, edit _tx: saved_state.Tx) {}
}

// Returns the name of the family that a pilgrim is in, wherever it is.
pub fn State.find_family_of(self, passport: Passport) -> Name? {
  (name, _) = try @hall.find(it => it.passport, passport)
  name
}

pub fn State.family_of(self, passport: Passport) -> Name {
  @find_family_of(passport) else fail Refusal(:not_found, "nobody has passport {passport}")
}

// Returns a family that isn't on a bus.
pub fn State.waiting_family(self, name: Name) -> Family {
  @hall.get(name) else fail Refusal(:not_found, "there's no family {name}")
}

// Returns the families without a bus whose hotels are in a district, complete or not.
pub fn State.families_for(self, district: Name) -> List<Family> {
  hotels = @hotels.all_with_key(it => it.district, district).keys()
  hotels.flat_map(hotel => @hall.all_with_key(it => it.hotel, hotel).values())
}

pub fn State.check_district(self, district: Name) {
  if @hotels.count_by(it => it.district, district) == 0 {
    fail Refusal(:not_found, "no hotel is in district {district}")
  }
}

pub fn State.bus(self, name: Name) -> Bus {
  @buses.get(name) else fail Refusal(:not_found, "there's no bus {name}")
}
