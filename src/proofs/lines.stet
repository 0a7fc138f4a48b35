// Steps toward the claims about a passenger list.
part of manifest

spec fn is_one_stop(group: [Party], parties: [Party]) -> Bool {
  group.size > 0 and every party in group {
    party.family.hotel == group[0].family.hotel and parties.has(party)
  }
}

spec fn only_adds_guests(before: [Line], lines: [Line], guests: [Party]) -> Bool {
  before.size <= lines.size and every i, line in lines {
    if i < before.size {
      identical(line, before[i])
    } else {
      match line {
        :stop(_) => false
        :family(_) => true
        :passenger(pilgrim) => any party in guests { party.family.members.has(pilgrim) }
      }
    }
  }
}

proof fn guests_are_under_their_stop(
  headed: [Line],
  lines: [Line],
  guests: [Party],
  parties: [Party],
) {
  require has_each_under_their_stop(headed, parties) and only_adds_guests(headed, lines, guests)
  require headed.last() is some(:stop(stop))
    and every party in guests { party.family.hotel == stop.name and parties.has(party) }

  claim has_each_under_their_stop(lines, parties)

  prove identical(lines[headed.size - 1], headed[headed.size - 1])
}

proof fn one_place_among(parties: [Party], passport: Passport) {
  require every j in 0..parties.size {
    every i in 0..j { parties[i].family.is_apart_from(parties[j].family) }
  }

  claim places_of(parties, passport) == if is_aboard(parties, passport) { 1 } else { 0 }

  if parties.last() is some(last) {
    one_place_among(parties[..parties.size - 1], passport)
    one_place_in_family(last.family.members, passport)
  }
}

proof fn one_place_in_family(members: [Pilgrim], passport: Passport) {
  require every j in 0..members.size {
    every i in 0..j { members[i].passport != members[j].passport }
  }

  claim members.count(one => one.passport == passport)
    == if any one in members { one.passport == passport } { 1 } else { 0 }

  if members.size > 0 { one_place_in_family(members[..members.size - 1], passport) }
}
