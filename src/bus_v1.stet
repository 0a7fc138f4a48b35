// A bus as older data folders hold it, where a swap is recorded by the family's name alone.
import server/store
import ./bus { Party, Stage }
import ./names { Name }
import ./room { Room }

pub type BusV1 {
  pub readonly name: Name,
  pub readonly capacity: Room,
  pub readonly districts: List<Name>,
  pub readonly stage: Stage = :open,
  pub readonly parties: List<Party> = [],
  pub readonly swapped_off: Set<Name> = Set(),
  pub readonly first_counted_at: Moment? = none,
  pub readonly sealed_at: Moment? = none,
}
  claim @parties.sum(party => party.family.members.count(one => not one.uses_wheelchair))
    <= @capacity.seats
  claim @parties.sum(party => party.family.members.count(one => one.uses_wheelchair))
    <= @capacity.wheelchairs
  claim @parties.sum(party => party.family.bags) <= @capacity.bags

  claim @stage is :boarding or every party in @parties {
    every member in party.family.members { party.checked_in.has(member.passport) }
  }

  claim (@stage is :sealed) == (@sealed_at is not none)

pub BusV1 is store.Row
