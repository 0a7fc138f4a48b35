// Lays out a sealed bus's passenger list. sheets.stet words each of its lines.
part proofs/lines

import ./bus { Party, room_taken_by }
import ./family { Family, Pilgrim }
import ./hotel { Hotel }
import ./names { Name, Passport }
import ./room { Room }
import ./state { State }

pub data Stop { number: Int, name: Name, hotel: Hotel, load: Room }

pub type Line = stop(Stop) | family(Family) | passenger(Pilgrim)

pub fn lay_out(parties: [Party]) -> List<Line> {
  // A passport has a line for each time that it's on the bus.
  claim every passport: Passport { lines_for(result, passport) == places_of(parties, passport) }

  claim has_each_under_their_stop(result, parties)
  claim has_nearest_first(result)
  claim has_only_stops_of(result, parties)

  groups = by_hotel(parties)
  var lines = List<Line>()
  for at, guests in groups {
    invariant every passport: Passport {
      lines_for(lines, passport) == groups[..at].sum(group => places_of(group, passport))
    }

    invariant has_each_under_their_stop(lines, parties)
    invariant every line in lines {
      if line is :stop(stop) {
        any i in 0..at { is_stop_of(stop, groups[i][0]) }
      }
    }

    Party { family, hotel, .. } = guests[0]
    lines.push(:stop(Stop {
      number: at + 1,
      name: family.hotel,
      hotel,
      load: room_taken_by(guests),
    }))

    add_guests(edit lines, guests)
  }

  lines
}

// So each passenger has exactly one line, and nobody else has any.
pub proof fn each_passenger_has_one_place(state: State, bus: Name, passport: Passport) {
  require state.has_everyone_once()

  claim places_of(state.list_of(bus), passport)
    == if is_listed(state.list_of(bus), passport) { 1 } else { 0 }

  one_place_among(state.list_of(bus), passport)
}

// So the stops of a bus that has just been sealed are its hotels as they now stand.
pub proof fn each_stop_is_current(before: State, state: State, bus: Name) {
  require state.has_sealed_current_hotels_since(before)
  require state.is_sealed(bus) and not before.is_sealed(bus)

  claim every line in lay_out(state.list_of(bus)) {
    if line is :stop(stop) { state.hotels.row(stop.name) == stop.hotel }
  }
}

// Returns the families for each hotel, nearest hotel first.
fn by_hotel(parties: [Party]) -> List<List<Party>> {
  claim every group in result { is_one_stop(group, parties) }
  claim every j in 0..result.size {
    every i in 0..j {
      result[i][0].hotel.km <= result[j][0].hotel.km
        and result[i][0].family.hotel != result[j][0].family.hotel
    }
  }

  claim every passport: Passport {
    result.sum(group => places_of(group, passport)) == places_of(parties, passport)
  }

  // A list that an older build sealed may have one hotel at two distances. The nearer counts.
  route = parties.sorted_by(party => party.hotel.km)
  groups = route.group_by(party => party.family.hotel)
  prove every passport: Passport {
    groups.values().sum(group => places_of(group, passport)) == places_of(route, passport)
  } by {
    sum_by_groups(
      route,
      party => party.family.hotel,
      groups,
      party => party.family.members.count(one => one.passport == passport),
    )
  }

  prove every party in route { parties.has(party) }
  var stops = groups.values()

  // Each hotel has one group, and sorting the groups keeps that so.
  prove stops.all_distinct(group => group.first()?.family.hotel)
  spec unsorted = stops
  stops.sort_by(group => (group[0].hotel.km, group[0].family.hotel[..]))
  proof permutation_distinct(stops, unsorted, group => group.first()?.family.hotel)
  stops
}

fn add_guests(edit lines: List<Line>, guests: [Party]) {
  claim every passport: Passport {
    lines_for(lines, passport) == lines_for(old lines, passport) + places_of(guests, passport)
  }

  claim only_adds_guests(old lines, lines, guests)

  for at, party in guests {
    invariant every passport: Passport {
      lines_for(lines, passport)
        == lines_for(old lines, passport) + places_of(guests[..at], passport)
    }

    lines.push(:family(party.family))
    lines += party.family.members.map(member => Line.passenger(member))
  }
}

spec fn lines_for(lines: [Line], passport: Passport) -> Int {
  lines.count(line => line is :passenger(one) and one.passport == passport)
}

spec fn places_of(parties: [Party], passport: Passport) -> Int {
  parties.sum(party => party.family.members.count(one => one.passport == passport))
}

spec fn is_listed(parties: [Party], passport: Passport) -> Bool {
  any party in parties { party.family.has_passport(passport) }
}

spec fn is_guest_of(pilgrim: Pilgrim, hotel: Name, parties: [Party]) -> Bool {
  any party in parties {
    party.family.hotel == hotel and party.family.members.has(pilgrim)
  }
}

// The last stop above each passenger is at the hotel of that passenger's family.
spec fn has_each_under_their_stop(lines: [Line], parties: [Party]) -> Bool {
  every at, line in lines {
    if line is :passenger(pilgrim) {
      any top in 0..at {
        lines[top] is :stop(stop)
          and is_guest_of(pilgrim, stop.name, parties)
          and every i in top + 1..at { lines[i] is not :stop(_) }
      }
    }
  }
}

// No stop comes after a farther one, and no hotel has two.
spec fn has_nearest_first(lines: [Line]) -> Bool {
  every j in 0..lines.size {
    every i in 0..j {
      if lines[i] is :stop(first) and lines[j] is :stop(later) {
        first.hotel.km <= later.hotel.km and first.name != later.name
      }
    }
  }
}

spec fn is_stop_of(stop: Stop, party: Party) -> Bool {
  stop.name == party.family.hotel and stop.hotel == party.hotel
}

spec fn has_only_stops_of(lines: [Line], parties: [Party]) -> Bool {
  every line in lines {
    if line is :stop(stop) {
      any party in parties { is_stop_of(stop, party) }
    }
  }
}
