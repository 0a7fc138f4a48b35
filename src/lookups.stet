// The questions that commands ask of the records. Nothing here changes them.
part of state

// Returns the name of the family that a pilgrim is in, wherever it is.
pub fn State.find_family_of(self, passport: Passport) -> Name? {
  claim if result is none {
    every name: Name {
      if @hall.row(name) is some(family) { not family.has_passport(passport) }
    }
  }

  claim if result is none {
    every name: Name {
      every party in @list_of(name) { not party.family.has_passport(passport) }
    }
  }

  if @hall.find(it => it.passport, passport) is some((name, _)) { return name }
  (_, bus) = try @buses.find(it => it.passport, passport)
  bus.parties.first_where(party => party.family.member(passport) is not none)?.family.name
}

pub fn State.family_of(self, passport: Passport) -> Name {
  @find_family_of(passport) else fail Refusal(:not_found, "nobody has passport {passport}")
}

pub fn State.check_unused(self, passport: Passport) {
  if @find_family_of(passport) is some(family) {
    fail Refusal(:exists, "{passport} is already in family {family}")
  }
}

// Returns a family that isn't on a bus.
pub fn State.waiting_family(self, name: Name) -> Family {
  if @bus_of(name) is some(bus) { fail Refusal(:on_bus, "{name} is on the list of {bus.name}") }
  @hall.get(name) else fail Refusal(:not_found, "there's no family {name}")
}

pub spec fn State.district_of(self, family: Family) -> Name? { @hotels.row(family.hotel)?.district }

// Returns the families without a bus whose hotels are in a district, complete or not.
pub fn State.summaries_by_district(self, district: Name) -> List<Summary> {
  claim if @files_by_name() {
    every one in result {
      @hall.row(one.name) is some(family) and one.is_of(family) and @district_of(family) == district
    }
  }

  claim every name: Name {
    if @hall.row(name) is some(family) and @district_of(family) == district {
      any one in result { one.is_of(family) }
    }
  }

  @family_names_by_district(district).map(name => @summary_of(name))
}

// Returns a tour group's families without a bus, complete or not.
pub fn State.summaries_by_group(self, group: Name) -> List<Summary> {
  claim if @files_by_name() {
    every one in result {
      @hall.row(one.name) is some(family) and one.is_of(family) and family.group == group
    }
  }

  claim every name: Name {
    if @hall.row(name) is some(family) and family.group == group {
      any one in result { one.is_of(family) }
    }
  }

  @family_names_by_group(group).map(name => @summary_of(name))
}

// A held group's families in the hall are kept from every ordinary bus.
pub fn State.is_held(self, group: Name) -> Bool {
  claim result == fairness.is_held(self, group)

  @buses.count_by(it => it.held_group, group) > 0
}

// This spares a scan of the hall from asking about each family.
pub fn State.has_holds(self) -> Bool {
  claim result or every group: Name { not fairness.is_held(self, group) }

  @buses.count_by(it => it.holds_a_group, true) > 0
}

// Returns the first by name of the buses that hold a group.
pub fn State.holder_of(self, group: Name) -> Name? {
  @buses.all_with_key(it => it.held_group, group).limit(1).keys().first()
}

pub fn State.summary_of(self, name: Name) -> Summary {
  @hall.read(name, family => family.summary()) else panic("the index is right")
}

fn State.hotel_names_by_district(self, district: Name) -> List<Name> {
  claim every name: Name {
    result.has(name) == (@hotels.row(name)?.district == district)
  }

  @hotels.all_with_key(it => it.district, district).keys()
}

fn State.family_names_by_hotel(self, hotel: Name) -> List<Name> {
  claim every name: Name { result.has(name) == (@hall.row(name)?.hotel == hotel) }

  @hall.all_with_key(it => it.hotel, hotel).keys()
}

pub fn State.family_names_by_district(self, district: Name) -> List<Name> {
  claim every name: Name {
    result.has(name) == (@hall.row(name) is some(family) and @district_of(family) == district)
  }

  hotels = @hotel_names_by_district(district)
  names = hotels.flat_map(hotel => @family_names_by_hotel(hotel))
  prove every name: Name {
    if @hall.row(name) is some(family) and hotels.has(family.hotel) { names.has(name) }
  }

  names
}

pub fn State.family_names_by_group(self, group: Name) -> List<Name> {
  claim every name: Name { result.has(name) == (@hall.row(name)?.group == group) }

  @hall.all_with_key(it => it.group, group).keys()
}

// Returns how many of a hotel's families aren't on a sealed bus.
pub fn State.guest_count(self, hotel: Name) -> Int {
  on_buses = @buses.all_with_key(it => it.is_sealed, false).map(row => {
    row.read(bus => bus.parties.count(party => party.family.hotel == hotel))
  })

  @hall.count_by(it => it.hotel, hotel) + on_buses.sum()
}

pub fn State.check_district(self, district: Name) {
  if @hotels.count_by(it => it.district, district) == 0 {
    fail Refusal(:not_found, "no hotel is in district {district}")
  }
}

pub fn State.check_group(self, group: Name) {
  if @hall.count_by(it => it.group, group) == 0 {
    fail Refusal(:not_found, "no family of {group} is without a bus")
  }
}

pub fn State.bus(self, name: Name) -> Bus {
  @buses.get(name) else fail Refusal(:not_found, "there's no bus {name}")
}

// This copies the whole bus, so ask `is_on_a_bus` if it doesn't matter which one it is.
pub fn State.bus_of(self, family: Name) -> Bus? {
  claim if result is none {
    every name: Name {
      every party in @list_of(name) { party.family.name != family }
    }
  }

  (_, bus) = try @buses.find(it => it.family, family)
  bus
}

pub fn State.is_on_a_bus(self, family: Name) -> Bool {
  claim result == any name: Name {
    any party in @list_of(name) { party.family.name == family }
  }

  @buses.count_by(it => it.family, family) > 0
}

pub spec fn State.is_boarding(self, bus: Name) -> Bool { @buses.get(bus)?.stage == :boarding }

pub spec fn State.is_sealed(self, bus: Name) -> Bool { @buses.row(bus)?.stage == :sealed }

pub fn State.times_counted(self, bus: Name) -> Int { @agreed_counts.get(bus) else 0 }

pub fn State.hotel_of(self, family: Family) -> Hotel {
  @hotels.get(family.hotel) else panic("a hotel is never removed")
}
