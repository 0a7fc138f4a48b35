// One departure. Other modules can't write its fields, and each method makes its own checks.
import server/store
import ./bus_v1 { BusV1 }
import ./family { Family, Summary }
import ./hotel { Hotel }
import ./names { Name, Passport }
import ./reply { Refusal }
import ./room { Room }

pub const max_places = 200
pub const max_luggage = 2_000

pub type Stage =
  | open      // Nobody has been called to it.
  | boarding  // It takes only check-ins and swaps.
  | counted   // A head count has agreed with its list.
  | sealed    // Its list is final.

// A family on a bus's list. Sealing brings its hotel up to date, and nothing shows that before.
pub data Party { family: Family, hotel: Hotel, checked_in: List<Passport> = [] }

pub fn Party.is_checked_in(self) -> Bool {
  @family.members.all(member => @checked_in.has(member.passport))
}

pub spec fn Party.is_correction_of(self, was: Party, wrong: Passport, right: Passport) -> Bool {
  @family.is_correction_of(was.family, wrong, right)
    and @hotel == was.hotel
    and every i, member in was.family.members {
      @checked_in.has(@family.members[i].passport) == was.checked_in.has(member.passport)
    }
}

fn Party.correct_passport(edit self, wrong: Passport, right: Passport) {
  // allow(slow-guard): checking that the new number is free looks at 60 members at most
  @family.correct_passport(wrong, right)
  @checked_in = @checked_in.map(passport => if passport == wrong { right } else { passport })
}

pub type Bus {
  pub readonly name: Name,
  pub readonly capacity: Room,
  pub readonly districts: List<Name>,  // It fills from the first before it takes any for the next.
  pub readonly groups: List<Name> = [],  // A chartered bus has these in place of districts.
  pub readonly stage: Stage = :open,
  pub readonly parties: List<Party> = [],
  pub readonly swapped_off: Map<Name, Int> = Map(),  // Each family's spell at its latest swap.
  pub readonly first_counted_at: Moment? = none,     // When its passengers began to wait.
  pub readonly sealed_at: Moment? = none,
}
  // At no stage is a bus beyond its seats, its wheelchair places or its luggage room.
  claim @parties.sum(party => party.family.members.count(one => not one.uses_wheelchair))
    <= @capacity.seats
  claim @parties.sum(party => party.family.members.count(one => one.uses_wheelchair))
    <= @capacity.wheelchairs
  claim @parties.sum(party => party.family.bags) <= @capacity.bags

  // Once boarding is over, every member of every family on the list has checked in.
  claim @stage is :boarding or every party in @parties {
    every member in party.family.members { party.checked_in.has(member.passport) }
  }

  claim (@stage is :sealed) == (@sealed_at is not none)

  // A sealed bus never changes, and a boarding one has to be counted before it's sealed.
  claim every method {
    if old @stage is :sealed { identical(self, old self) }
  }
  claim every method {
    if old @stage is :boarding { @stage is :boarding | :counted }
  }
  claim every method {
    if @stage is :sealed { old @stage is :counted | :sealed }
  }

  // No family is listed until all of it is through passport control.
  claim every method {
    if (old @parties).all(party => party.family.is_complete()) {
      @parties.all(party => party.family.is_complete())
    }
  }

  // Only a release changes whom a bus is for.
  claim every method except [release] { @groups == old @groups and @districts == old @districts }

  // Only a head count makes a bus counted.
  claim every method except [count_heads] {
    if @stage is :counted { old @stage is :counted }
  }

pub Bus is store.Row {
  version = 2

  // A family that was saved without a spell is read as being in spell 0.
  fn upgrade(take old: BusV1) -> Bus {
    Bus {
      name: old.name,
      capacity: old.capacity,
      districts: old.districts,
      stage: old.stage,
      parties: old.parties,
      swapped_off: Map.of(old.swapped_off.keys(), name => (name, 0)),
      first_counted_at: old.first_counted_at,
      sealed_at: old.sealed_at,
    }
  }
}

pub fn Bus.new(name: Name, capacity: Room, districts: [Name]) -> Bus {
  Bus { name, capacity, districts: Set.of(districts).keys() }
}

pub fn Bus.chartered(name: Name, capacity: Room, groups: [Name]) -> Bus {
  Bus { name, capacity, districts: [], groups: Set.of(groups).keys() }
}

pub fn Bus.is_chartered(self) -> Bool { not @groups.is_empty() }

// Returns the groups or the districts that it fills from, in order.
pub fn Bus.sources(self) -> [Name] {
  if @is_chartered() { @groups } else { @districts }
}

pub fn room_taken_by(parties: [Party]) -> Room {
  room.total(parties.map(party => party.family.needs()))
}

pub spec fn Bus.families(self) -> [Family] { @parties.map(party => party.family) }

pub spec fn Bus.has_free(self, space: Room) -> Bool {
  space.seats == @capacity.seats - @families().sum(one => one.seats())
    and space.wheelchairs == @capacity.wheelchairs - @families().sum(one => one.wheelchairs())
    and space.bags == @capacity.bags - @families().sum(one => one.bags)
}

pub fn Bus.free_room(self) -> Room {
  claim @has_free(result)

  @capacity.minus(room_taken_by(@parties))
}

pub fn Bus.listed_count(self) -> Int { @parties.sum(party => party.family.members.size) }

pub fn Bus.passports(self) -> List<Passport> {
  @parties.flat_map(party => party.family.members.map(member => member.passport))
}

// Returns the passengers who have yet to check in.
pub fn Bus.absent(self) -> List<Passport> {
  var absent = List<Passport>()
  for party in @parties {
    for member in party.family.members {
      if not party.checked_in.has(member.passport) { absent.push(member.passport) }
    }
  }

  absent
}

// A swap keeps a family out of this bus's proposals for as long as the family stays complete.
pub fn Bus.sets_aside(self, family: Summary) -> Bool {
  family.still_to_come == 0 and @swapped_off.get(family.name) == family.spell
}

pub fn Bus.wrong_stage(self) -> Refusal { Refusal(:stage, "{@name} is {@stage.name}") }

// A counted bus may board again, to take latecomers. It then needs a new head count.
pub fn Bus.start_boarding(edit self) {
  if @stage is :sealed { fail @wrong_stage() }
  @stage = :boarding
}

pub fn Bus.add(edit self, family: Family, hotel: Hotel) {
  // A boarding bus takes any complete family that it has room for, and takes all of it.
  claim succeeds
    == (old @stage is :boarding
      and family.is_complete()
      and family.needs().fits_in(old @free_room()))
  claim if succeeds { @parties == old @parties + [Party { family, hotel }] }

  if @stage is not :boarding { fail @wrong_stage() }
  if not family.is_complete() { fail family.incomplete() }

  if not family.needs().fits_in(@free_room()) {
    fail Refusal(:no_room, "{family.name} doesn't fit on {@name}")
  }

  @parties.push(Party { family, hotel })
}

// The whole family gets off, including any who had checked in.
pub fn Bus.swap_off(edit self, name: Name) -> Family {
  if @stage is not :boarding { fail @wrong_stage() }
  at = @parties.find_where(party => party.family.name == name)
    else fail Refusal(:not_listed, "{name} isn't on the list of {@name}")
  @swapped_off[name] = @parties[at].family.spell
  @parties.remove(at).family
}

// Returns where a pilgrim's family comes in the list.
fn Bus.party_of(self, passport: Passport) -> Size {
  @parties.find_where(party => party.family.member(passport) is not none)
    else fail Refusal(:not_listed, "{passport} isn't on the list of {@name}")
}

// A second check-in changes nothing.
pub fn Bus.check_in(edit self, passport: Passport) {
  // Nobody else is ticked off.
  claim @parties.size == old @parties.size and every i, party in @parties {
    every ticked in party.checked_in {
      ticked == passport or (old @parties)[i].checked_in.has(ticked)
    }
  }

  if @stage is not :boarding { fail @wrong_stage() }
  at = @party_of(passport)
  @parties[at].checked_in.push_unique(passport)
}

pub fn Bus.count_heads(edit self, heads: Int, now: Moment) {
  // Boarding ends exactly when everyone has checked in, and there are as many heads as names.
  claim succeeds
    == (old @stage is :boarding
      and heads == @listed_count()
      and @parties.all(party => party.is_checked_in()))
  claim @stage == if succeeds { Stage.counted } else { old @stage }

  if @stage is not :boarding { fail @wrong_stage() }
  if not @parties.all(party => party.is_checked_in()) {
    fail Refusal(:count, "not checked in: {@absent().join(" ")}")
  }

  if heads != @listed_count() {
    fail Refusal(:count, "you counted {heads}, but {@listed_count()} checked in")
  }

  @stage = :counted
  @first_counted_at = if @parties.is_empty() { none } else { @first_counted_at else now }
}

pub spec fn Bus.lists_nobody_twice(self) -> Bool {
  every i, party in @parties {
    every j, other in @parties { i == j or party.family.is_apart_from(other.family) }
  }
}

// A corrected bus keeps its families in their order, their check-ins, its stage and its wait.
pub spec fn Bus.is_correction_of(self, was: Bus, wrong: Passport, right: Passport) -> Bool {
  (@name, @capacity, @districts, @groups) == (was.name, was.capacity, was.districts, was.groups)
    and (@stage, @first_counted_at, @sealed_at) == (was.stage, was.first_counted_at, was.sealed_at)
    and identical(@swapped_off, was.swapped_off)
    and @parties.size == was.parties.size
    and every i, party in was.parties { @parties[i].is_correction_of(party, wrong, right) }
}

// A boarding bus takes only check-ins and swaps, and a sealed list is final, slips and all.
pub fn Bus.correct_passport(edit self, wrong: Passport, right: Passport) {
  claim succeeds
    == (old @stage is :counted and any party in old @parties { party.family.has_passport(wrong) })
  claim if succeeds and (old self).lists_nobody_twice() {
    @is_correction_of(old self, wrong, right)
  }

  if @stage is not :counted { fail @wrong_stage() }
  at = @party_of(wrong)
  @parties[at].correct_passport(wrong, right)
}

// A released bus keeps its passengers and their check-ins, its stage, its swaps and its wait.
pub spec fn Bus.is_release_of(self, was: Bus) -> Bool {
  @groups.is_empty() and identical(self, Bus { ..was, districts: @districts, groups: @groups })
}

// Turns a chartered bus into an ordinary one.
pub fn Bus.release(edit self, districts: [Name]) {
  claim succeeds == (old @is_chartered() and old @stage is :open | :counted)
  claim if succeeds { @is_release_of(old self) }

  if @stage is not :open | :counted { fail @wrong_stage() }
  if not @is_chartered() { fail Refusal(:stage, "{@name} isn't chartered") }
  @districts = Set.of(districts).keys()
  @groups = []
}

// `hotels` has each party's hotel as it now stands, in the order of the list.
pub fn Bus.seal(edit self, hotels: [Hotel], now: Moment) {
  require hotels.size == @parties.size
  claim succeeds == (old @stage is :counted and not @parties.is_empty())
  claim if succeeds {
    @stage is :sealed
      and @parties.size == old @parties.size
      and every i, party in old @parties { @parties[i] == Party { ..party, hotel: hotels[i] } }
  }

  if @stage is not :counted { fail @wrong_stage() }
  if @parties.is_empty() { fail Refusal(:empty, "{@name} has no passengers") }
  for at, hotel in hotels { @parties[at].hotel = hotel }
  @stage = :sealed
  @sealed_at = now
}
