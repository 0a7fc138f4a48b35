// The stored data, and the rules that every change to it has to follow.
part whereabouts

import server/saved_state
import server/store
import ./bus { Bus, Party }
import ./correction
import ./fairness
import ./family { Family, Summary }
import ./hotel { Hotel }
import ./names { Name, Passport }
import ./reply { Refusal }
import ./turns

pub data HotelIndexes { district: store.Index<Name> }

pub HotelIndexes is store.Indexes<Name, Hotel> {
  fn add_keys(edit self, _name: Name, hotel: Hotel) { @district.add(hotel.district) }
}

pub data HallIndexes {
  passport: store.Index<Passport>,
  hotel: store.Index<Name>,
  group: store.Index<Name>,
}

pub HallIndexes is store.Indexes<Name, Family> {
  fn add_keys(edit self, _name: Name, family: Family) {
    claim every key: Name {
      @hotel.has(key) == ((old @hotel).has(key) or key == family.hotel)
    }

    claim every key: Name {
      @group.has(key) == ((old @group).has(key) or key == family.group)
    }

    claim every key: Passport {
      @passport.has(key) == ((old @passport).has(key) or family.has_passport(key))
    }

    @hotel.add(family.hotel)
    @group.add(family.group)
    for member in family.members { @passport.add_unique(member.passport) }
  }
}

pub data BusIndexes {
  status: store.Index<Text>,
  family: store.Index<Name>,
  passport: store.Index<Passport>,
  passenger_group: store.Index<Name>,
  held_group: store.Index<Name>,
}

// The unique keys make the store refuse a change that puts a family or a pilgrim on two lists.
pub BusIndexes is store.Indexes<Name, Bus> {
  fn add_keys(edit self, _name: Name, bus: Bus) {
    claim every key: Name {
      @family.has(key)
        == ((old @family).has(key) or any party in bus.parties { party.family.name == key })
    }

    claim every key: Passport {
      @passport.has(key)
        == ((old @passport).has(key) or any party in bus.parties { party.family.has_passport(key) })
    }

    claim every key: Name {
      @held_group.has(key)
        == ((old @held_group).has(key) or (bus.stage is not :sealed and bus.groups.has(key)))
    }

    claim if bus.stage is not :sealed and bus.groups.size > 0 { @status.has("holding") }

    @status.add(if bus.stage is :sealed { "sealed" } else { "unsealed" })
    if bus.stage is not :sealed {
      if bus.is_chartered() { @status.add("holding") }
      for group in bus.groups { @held_group.add(group) }
    }

    for party in bus.parties {
      @family.add_unique(party.family.name)
      @passenger_group.add(party.family.group)
      spec earlier = @passport

      // Giving this loop an index would count as a change to the saved layout.
      spec var members_done = 0
      for member in party.family.members {
        invariant every key: Passport {
          @passport.has(key)
            == (earlier.has(key)
              or any i in 0..members_done { party.family.members[i].passport == key })
        }

        @passport.add_unique(member.passport)
        spec members_done += 1
      }
    }
  }
}

// A family's record is either in the hall or inside one bus.
pub data State {
  hotels: store.Table<Name, Hotel, store.InMemory, HotelIndexes> = store.Table(),
  hall: store.Table<Name, Family, store.InMemory, HallIndexes> = store.Table(),
  buses: store.Table<Name, Bus, store.InMemory, BusIndexes> = store.Table(),
  latest_arrivals: store.Table<Name, Moment> = store.Table(),  // By tour group.
  last_turn: Int = 0,

  // How many head counts have agreed, by bus name. Only open consoles need it, so it isn't saved.
  agreed_counts: store.Table<Name, Int, store.Unsaved> = store.Table(),
}

pub State is store.Tables

pub const database = saved_state.Database<State>.new()

pub State is saved_state.Stored {
  fn rules(before: State, after: State, edit tx: saved_state.Tx) {
    lists_are_final = after.buses.all_old_rows(before.buses, bus => bus.stage is not :sealed)
    kept_lists_final = tx.keeps_rule("a sealed bus is never changed or removed", lists_are_final)
    proved require kept_lists_final

    tx.guard_rule("nobody is both in the hall and on a bus", is_each_in_one_place(before, after))

    // A unique key only keeps two rows apart, so one bus could repeat it.
    lists_have_no_repeats = after.buses.all_new_values(
      before.buses,
      bus => bus.passports(),
      passports => Set.of(passports).size == passports.size,
    )
    tx.guard_rule("nobody is on one list twice", lists_have_no_repeats)

    moves_are_whole = after.buses.all_changes(before.buses, (_, was, now) => {
      are_accounted_for(now, was, before) and are_accounted_for(was, now, after)
    })

    tx.guard_rule("a family moves between the hall and a bus whole", moves_are_whole)

    // Otherwise an ended swap would hold again, or a standing one would end.
    spells_are_right = after.hall.all_changes(before.hall, (_, was, now) => {
      (some(earlier), some(family)) = (was, now) else return true
      if not family.is_complete() { return true }
      if earlier.is_complete() {
        family.spell == earlier.spell
      } else {
        family.spell > before.last_turn
      }
    })

    tx.guard_rule("a family begins a new spell exactly when it becomes complete", spells_are_right)

    // Only a test can skip this.
    if not tx.skips_proof {
      proved require after.may_be_saved(before)
    }
  }
}

// What's proved of every change. It takes for granted only what a new desk starts with, and what
// each change is proved to keep.
pub spec fn State.may_be_saved(self, before: State) -> Bool {
  @may_follow(before) or any wrong: Passport {
    any right: Passport { @may_correct(before, wrong, right) }
  }
}

// Any change but a correction knows a pilgrim by their passport.
pub spec fn State.may_follow(self, before: State) -> Bool {
  if before.has_everyone_once() {
    @has_everyone_once()
      and @divides_no_family_of(before)
      and fairness.keeps_the_queue(before, self)
      and turns.are_kept(before, self)
      and @has_sealed_current_hotels_since(before)
  }
}

// A correction changes one number, and so moves no family and no arrival.
pub spec fn State.may_correct(self, before: State, wrong: Passport, right: Passport) -> Bool {
  if before.has_everyone_once() {
    @has_everyone_once()
      and correction.changes_only_a_number(before, self, wrong, right)
      and if turns.are_past(before) { turns.are_past(self) }
  }
}

// A bus that has just been sealed has each family's hotel as the desk has it.
pub spec fn State.has_sealed_current_hotels_since(self, before: State) -> Bool {
  every name: Name {
    if @is_sealed(name) and not before.is_sealed(name) {
      every party in @list_of(name) { @hotels.row(party.family.hotel) == party.hotel }
    }
  }
}

pub spec fn State.keeps_sealed_buses_of(self, before: State) -> Bool {
  every name: Name {
    if before.buses.row(name) is some(bus) and bus.stage is :sealed {
      identical(@buses.row(name), before.buses.row(name))
    }
  }
}

fn is_each_in_one_place(before: State, after: State) -> Bool {
  none_on_a_bus = after.hall.all_new_values(
    before.hall,
    family => family.members,
    members => {
      members.all(member => after.buses.count_by(it => it.passport, member.passport) == 0)
    },
  )
  none_in_the_hall = after.buses.all_new_values(
    before.buses,
    bus => bus.passports(),
    passports => {
      passports.all(passport => after.hall.count_by(it => it.passport, passport) == 0)
    },
  )
  none_on_a_bus and none_in_the_hall
}

// Whether each family on `bus` is found, just as it is, on `other` or in the hall of `state`. One
// that stays on the bus may have had a passport corrected.
fn are_accounted_for(bus: Bus?, other: Bus?, state: State) -> Bool {
  listed = bus else return true
  listed.parties.all(party => {
    (other is some(known) and known.parties.any(one => one.family == party.family))
      or state.hall.get(party.family.name) == party.family
      or (other is some(known)
        and known.parties.any(one => one.family.differs_by_one_passport(party.family)))
  })
}

// Returns the name of the family that a pilgrim is in, wherever it is.
pub fn State.find_family_of(self, passport: Passport) -> Name? {
  claim if result is none {
    every name: Name {
      if @hall.row(name) is some(family) { not family.has_passport(passport) }
    }
  }

  claim if result is none {
    every name: Name {
      every party in @list_of(name) { not party.family.has_passport(passport) }
    }
  }

  if @hall.find(it => it.passport, passport) is some((name, _)) { return name }
  (_, bus) = try @buses.find(it => it.passport, passport)
  bus.parties.first_where(party => party.family.member(passport) is not none)?.family.name
}

pub fn State.family_of(self, passport: Passport) -> Name {
  @find_family_of(passport) else fail Refusal(:not_found, "nobody has passport {passport}")
}

pub fn State.check_unused(self, passport: Passport) {
  if @find_family_of(passport) is some(family) {
    fail Refusal(:exists, "{passport} is already in family {family}")
  }
}

// Returns a family that isn't on a bus.
pub fn State.waiting_family(self, name: Name) -> Family {
  if @bus_of(name) is some(bus) { fail Refusal(:on_bus, "{name} is on the list of {bus.name}") }
  @hall.get(name) else fail Refusal(:not_found, "there's no family {name}")
}

pub spec fn State.district_of(self, family: Family) -> Name? { @hotels.row(family.hotel)?.district }

// Returns the families without a bus whose hotels are in a district, complete or not.
pub fn State.families_for(self, district: Name) -> List<Summary> {
  claim if @files_by_name() {
    every one in result {
      @hall.row(one.name) is some(family) and one.is_of(family) and @district_of(family) == district
    }
  }

  claim every name: Name {
    if @hall.row(name) is some(family) and @district_of(family) == district {
      any one in result { one.is_of(family) }
    }
  }

  hotels = @hotels_in(district)
  names = hotels.flat_map(hotel => @families_at(hotel))
  prove every name in names { @hall.row(name) is some(family) and hotels.has(family.hotel) }
  prove every name: Name {
    if @hall.row(name) is some(family) and hotels.has(family.hotel) { names.has(name) }
  }

  names.map(name => @summary_of(name))
}

// Returns a tour group's families without a bus, complete or not.
pub fn State.families_of(self, group: Name) -> List<Summary> {
  claim if @files_by_name() {
    every one in result {
      @hall.row(one.name) is some(family) and one.is_of(family) and family.group == group
    }
  }

  claim every name: Name {
    if @hall.row(name) is some(family) and family.group == group {
      any one in result { one.is_of(family) }
    }
  }

  @families_in(group).map(name => @summary_of(name))
}

pub spec fn State.offers(self, bus: Bus, source: Name, family: Family) -> Bool {
  if bus.groups.size > 0 { return family.group == source }
  @district_of(family) == source and not fairness.is_held(self, family.group)
}

// Returns the families that a bus may take from one of its groups or districts, complete or not.
pub fn State.families_from(self, bus: Bus, source: Name) -> List<Summary> {
  claim if @files_by_name() {
    every one in result {
      @hall.row(one.name) is some(family) and one.is_of(family) and @offers(bus, source, family)
    }
  }

  claim every name: Name {
    if @hall.row(name) is some(family) and @offers(bus, source, family) {
      any one in result { one.is_of(family) }
    }
  }

  if bus.is_chartered() { return @families_of(source) }
  var families = @families_for(source)
  if @has_holds() { families.retain(family => not @is_held(family.group)) }
  families
}

// A held group's families in the hall are kept from every ordinary bus.
pub fn State.is_held(self, group: Name) -> Bool {
  claim result == fairness.is_held(self, group)

  @buses.count_by(it => it.held_group, group) > 0
}

// This spares a scan of the hall from asking about each family.
pub fn State.has_holds(self) -> Bool {
  claim result or every group: Name { not fairness.is_held(self, group) }

  @buses.count_by(it => it.status, "holding") > 0
}

// Returns the first by name of the buses that hold a group.
pub fn State.holder_of(self, group: Name) -> Name? {
  @buses.all_with_key(it => it.held_group, group).limit(1).keys().first()
}

// Returns the group or the district that a bus would have to fill from to take this family.
pub fn State.source_of(self, bus: Bus, family: Family) -> Name {
  if bus.is_chartered() { family.group } else { @hotel_of(family).district }
}

fn State.summary_of(self, name: Name) -> Summary {
  @hall.read(name, family => family.summary()) else panic("the index is right")
}

fn State.hotels_in(self, district: Name) -> List<Name> {
  claim every name: Name {
    result.has(name) == (@hotels.row(name)?.district == district)
  }

  @hotels.all_with_key(it => it.district, district).keys()
}

fn State.families_at(self, hotel: Name) -> List<Name> {
  claim every name: Name { result.has(name) == (@hall.row(name)?.hotel == hotel) }

  @hall.all_with_key(it => it.hotel, hotel).keys()
}

fn State.families_in(self, group: Name) -> List<Name> {
  claim every name: Name { result.has(name) == (@hall.row(name)?.group == group) }

  @hall.all_with_key(it => it.group, group).keys()
}

// Returns how many of a hotel's families aren't on a sealed bus.
pub fn State.guest_count(self, hotel: Name) -> Int {
  on_buses = @buses.all_with_key(it => it.status, "unsealed").map(row => {
    row.read(bus => bus.parties.count(party => party.family.hotel == hotel))
  })

  @hall.count_by(it => it.hotel, hotel) + on_buses.sum()
}

pub fn State.check_district(self, district: Name) {
  if @hotels.count_by(it => it.district, district) == 0 {
    fail Refusal(:not_found, "no hotel is in district {district}")
  }
}

pub fn State.check_group(self, group: Name) {
  if @hall.count_by(it => it.group, group) == 0 {
    fail Refusal(:not_found, "no family of {group} is without a bus")
  }
}

pub fn State.bus(self, name: Name) -> Bus {
  @buses.get(name) else fail Refusal(:not_found, "there's no bus {name}")
}

pub fn State.bus_of(self, family: Name) -> Bus? {
  claim if result is none {
    every name: Name {
      every party in @list_of(name) { party.family.name != family }
    }
  }

  (_, bus) = try @buses.find(it => it.family, family)
  bus
}

pub fn State.is_on_a_bus(self, family: Name) -> Bool {
  @buses.count_by(it => it.family, family) > 0
}

pub spec fn State.is_boarding(self, bus: Name) -> Bool { @buses.get(bus)?.stage == :boarding }

pub spec fn State.is_sealed(self, bus: Name) -> Bool { @buses.row(bus)?.stage == :sealed }

pub fn State.times_counted(self, bus: Name) -> Int { @agreed_counts.get(bus) else 0 }

pub fn State.hotel_of(self, family: Family) -> Hotel {
  @hotels.get(family.hotel) else panic("a hotel is never removed")
}
