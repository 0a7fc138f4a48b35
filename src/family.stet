// A family is the unit that the desk moves. Nothing puts one pilgrim on a bus, or takes one off.
import ./names { FullName, Name, Passport }
import ./reply { Refusal }
import ./room { Room }

pub const max_members = 60
pub const max_bags = 1_000

// Turns number the arrivals as they're reported. They decide who has waited longest, since two
// times can be equal and a clock can be set back.
pub data Arrival { turn: Int, at: Moment }

pub data Pilgrim {
  passport: Passport,
  name: FullName,
  uses_wheelchair: Bool,
  arrival: Arrival? = none,
}

pub type Members = List<Pilgrim> where 1 <= it.size <= max_members and have_own_passports(it)
pub type Bags = Int where 0 <= it <= max_bags

pub data Family {
  name: Name,
  group: Name,
  hotel: Name,
  bags: Bags,
  members: Members,

  // Tells one spell of being complete from another, and means nothing between them. It's the turn
  // in which the spell began, so no later one has it, even in a new family with this name.
  spell: Int = 0,
}

fn have_own_passports(members: [Pilgrim]) -> Bool {
  every i in 0..members.size {
    every j in 0..i { members[i].passport != members[j].passport }
  }
}

pub spec fn Family.seats(self) -> Int { @members.count(one => not one.uses_wheelchair) }

pub spec fn Family.wheelchairs(self) -> Int { @members.count(one => one.uses_wheelchair) }

pub spec fn Family.has_needs(self, needs: Room) -> Bool {
  needs.seats == @seats() and needs.wheelchairs == @wheelchairs() and needs.bags == @bags
}

pub fn Family.needs(self) -> Room {
  // Everyone needs exactly one place.
  claim result.seats + result.wheelchairs == @members.size

  Room {
    seats: @members.count(member => not member.uses_wheelchair),
    wheelchairs: @members.count(member => member.uses_wheelchair),
    bags: @bags,
  }
}

pub fn Family.is_complete(self) -> Bool { @members.all(member => member.arrival is not none) }

// Whether it's just as it was typed in, with nobody through.
pub fn Family.is_new(self) -> Bool {
  @spell == 0 and @members.all(member => member.arrival is none)
}

pub fn Family.incomplete(self) -> Refusal { Refusal(:incomplete, "not all of {@name} are through") }

pub spec fn Family.was_through_by(self, turn: Int) -> Bool {
  every member in @members { member.arrival is some(arrival) and arrival.turn <= turn }
}

pub spec fn Family.has_waited_from(self, turn: Int) -> Bool {
  @was_through_by(turn)
    and any member in @members { member.arrival is some(arrival) and arrival.turn == turn }
}

// A family's wait begins when its last member is through passport control.
pub fn Family.ready_since(self) -> Arrival? {
  claim (result is not none) == @is_complete()
  claim if result is some(latest) {
    @has_waited_from(latest.turn) and any member in @members { member.arrival == latest }
  }

  if not @is_complete() { return none }
  @members.filter_map(member => member.arrival).max_by(arrival => arrival.turn)
}

// This goes by the clock and not by turn, and doesn't need the family to be complete.
fn Family.latest_arrival(self) -> Moment? {
  var latest: Moment? = none
  for member in @members {
    if member.arrival is some(arrival) { latest = max(arrival.at, latest else arrival.at) }
  }

  latest
}

pub spec fn Family.has_passport(self, passport: Passport) -> Bool {
  any member in @members { member.passport == passport }
}

// Whether two families have different names, and no passport in common.
pub spec fn Family.is_apart_from(self, other: Family) -> Bool {
  @name != other.name and every one in @members {
    every another in other.members { one.passport != another.passport }
  }
}

pub fn Family.member(self, passport: Passport) -> Pilgrim? {
  @members.first_where(member => member.passport == passport)
}

pub fn Family.set_arrivals(edit self, passports: [Passport], arrival: Arrival?) {
  claim identical(self, Family { ..old self, members: @members })
  claim @members.size == old @members.size and every i, member in old @members {
    identical(
      @members[i],
      if passports.has(member.passport) { Pilgrim { ..member, arrival } } else { member },
    )
  }

  // allow(slow-guard): a family has at most 60 passports to compare
  @members =
    @members.map(one => if passports.has(one.passport) { Pilgrim { ..one, arrival } } else { one })
}

// Whoever had the number `wrong` now has `right`, and all else is as it was.
pub spec fn Family.is_correction_of(self, was: Family, wrong: Passport, right: Passport) -> Bool {
  identical(self, Family { ..was, members: @members })
    and @members.size == was.members.size
    and every i, member in was.members {
      identical(
        @members[i],
        if member.passport == wrong { Pilgrim { ..member, passport: right } } else { member },
      )
    }
}

pub fn Family.correct_passport(edit self, wrong: Passport, right: Passport) {
  require @member(right) is none
  claim @is_correction_of(old self, wrong, right)

  // allow(slow-guard): a family has at most 60 passports to compare
  @members = @members.map(one => if one.passport == wrong {
    Pilgrim { ..one, passport: right }
  } else {
    one
  })
}

// Whether one member's number is all that tells two families apart.
pub fn Family.differs_by_one_passport(self, other: Family) -> Bool {
  if @name != other.name or @members.size != other.members.size { return false }

  var differences = 0
  for at, member in @members {
    if member != Pilgrim { ..other.members[at], passport: member.passport } { return false }
    if member.passport != other.members[at].passport { differences += 1 }
  }

  differences == 1 and other == Family { ..self, members: other.members }
}

// A family without its members' details, which is cheap to gather for a whole district.
pub data Summary {
  name: Name,
  group: Name,
  hotel: Name,
  needs: Room,
  still_to_come: Size,
  ready_since: Arrival?,
  latest_arrival: Moment?,
  spell: Int,
}

pub spec fn Summary.is_of(self, family: Family) -> Bool {
  @name == family.name
    and @group == family.group
    and @spell == family.spell
    and family.has_needs(@needs)
    and (@still_to_come == 0) == family.is_complete()
    and (@ready_since is not none) == family.is_complete()
    and if @ready_since is some(latest) { family.has_waited_from(latest.turn) }
}

pub fn Family.summary(self) -> Summary {
  claim result.is_of(self)

  Summary {
    name: @name,
    group: @group,
    hotel: @hotel,
    needs: @needs(),
    still_to_come: @members.count(member => member.arrival is none),
    ready_since: @ready_since(),
    latest_arrival: @latest_arrival(),
    spell: @spell,
  }
}
