// The keys by which rows are found. They're built at each start, and aren't saved.
part of state

pub data HotelIndexes { district: store.Index<Name> }

pub HotelIndexes is store.Indexes<Name, Hotel> {
  fn add_keys(edit self, _name: Name, hotel: Hotel) { @district.add(hotel.district) }
}

pub data HallIndexes {
  passport: store.Index<Passport>,
  hotel: store.Index<Name>,
  group: store.Index<Name>,
}

pub HallIndexes is store.Indexes<Name, Family> {
  fn add_keys(edit self, _name: Name, family: Family) {
    claim every key: Name {
      @hotel.has(key) == ((old @hotel).has(key) or key == family.hotel)
    }

    claim every key: Name {
      @group.has(key) == ((old @group).has(key) or key == family.group)
    }

    claim every key: Passport {
      @passport.has(key) == ((old @passport).has(key) or family.has_passport(key))
    }

    @hotel.add(family.hotel)
    @group.add(family.group)
    for member in family.members { @passport.add_unique(member.passport) }
  }
}

pub data BusIndexes {
  is_sealed: store.Index<Bool>,
  family: store.Index<Name>,
  passport: store.Index<Passport>,
  passenger_group: store.Index<Name>,
  held_group: store.Index<Name>,
  holds_a_group: store.Index<Bool>,
}

// The unique keys make the store refuse a change that puts a family or a pilgrim on two lists.
pub BusIndexes is store.Indexes<Name, Bus> {
  fn add_keys(edit self, _name: Name, bus: Bus) {
    claim every key: Name {
      @family.has(key)
        == ((old @family).has(key) or any party in bus.parties { party.family.name == key })
    }

    claim every key: Passport {
      @passport.has(key)
        == ((old @passport).has(key) or any party in bus.parties { party.family.has_passport(key) })
    }

    claim every key: Name {
      @held_group.has(key)
        == ((old @held_group).has(key) or (bus.stage is not :sealed and bus.groups.has(key)))
    }

    claim if bus.stage is not :sealed and bus.groups.size > 0 { @holds_a_group.has(true) }

    @is_sealed.add(bus.stage is :sealed)
    if bus.stage is not :sealed and bus.is_chartered() {
      @holds_a_group.add(true)
      for group in bus.groups { @held_group.add(group) }
    }

    for party in bus.parties {
      @family.add_unique(party.family.name)
      @passenger_group.add(party.family.group)
      spec earlier = @passport

      // Giving this loop an index would count as a change to the saved layout.
      spec var members_done = 0
      for member in party.family.members {
        invariant every key: Passport {
          @passport.has(key)
            == (earlier.has(key)
              or any i in 0..members_done { party.family.members[i].passport == key })
        }

        @passport.add_unique(member.passport)
        spec members_done += 1
      }
    }
  }
}
