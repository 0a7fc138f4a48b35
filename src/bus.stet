// One departure. Other modules can't write its fields, and each method makes its own checks.
import server/store
import ./names { Name }
import ./room { Room }

pub const max_places = 200
pub const max_luggage = 2_000

pub type Bus {
  pub readonly name: Name,
  pub readonly capacity: Room,
  pub readonly districts: List<Name>,  // It fills from the first before it takes any for the next.
}

pub Bus is store.Row

pub fn Bus.new(name: Name, capacity: Room, districts: [Name]) -> Bus {
  Bus { name, capacity, districts: Set.of(districts).keys() }
}

pub fn Bus.free_room(self) -> Room { @capacity }
