// A family is the unit that the desk moves. Nothing puts one pilgrim on a bus, or takes one off.
import ./names { FullName, Name, Passport }
import ./room { Room }

pub const max_members = 60
pub const max_bags = 1_000

pub data Pilgrim { passport: Passport, name: FullName, uses_wheelchair: Bool }

pub type Members = List<Pilgrim> where 1 <= it.size <= max_members and have_own_passports(it)
pub type Bags = Int where 0 <= it <= max_bags

pub data Family { name: Name, group: Name, hotel: Name, bags: Bags, members: Members }

fn have_own_passports(members: [Pilgrim]) -> Bool {
  every i in 0..members.size {
    every j in 0..i { members[i].passport != members[j].passport }
  }
}

pub fn Family.needs(self) -> Room {
  // Everyone needs exactly one place.
  claim result.seats + result.wheelchairs == @members.size

  wheelchairs = @members.count(member => member.uses_wheelchair)
  Room { seats: @members.size - wheelchairs, wheelchairs, bags: @bags }
}
