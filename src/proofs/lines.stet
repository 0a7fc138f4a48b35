// Steps toward the claims about a passenger list.
part of manifest

spec fn is_one_stop(group: [Party], parties: [Party]) -> Bool {
  group.size > 0 and every party in group {
    party.family.hotel == group[0].family.hotel and parties.has(party)
  }
}

spec fn only_adds_guests(before: [Line], lines: [Line], guests: [Party]) -> Bool {
  before.size <= lines.size and every i, line in lines {
    if i < before.size {
      identical(line, before[i])
    } else {
      match line {
        :stop(_) => false
        :family(_) => true
        :passenger(pilgrim) => any party in guests { party.family.members.has(pilgrim) }
      }
    }
  }
}

proof fn one_place_among(parties: [Party], passport: Passport) {
  require every j in 0..parties.size {
    every i in 0..j { parties[i].family.is_apart_from(parties[j].family) }
  }

  claim places_of(parties, passport) == if is_listed(parties, passport) { 1 } else { 0 }

  if parties.last() is some(last) { one_place_among(parties[..parties.size - 1], passport) }
}
