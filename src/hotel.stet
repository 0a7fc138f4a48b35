import ./names { Name }

pub const max_km = 2_000

pub type Km = Int where 0 <= it <= max_km

// `km` is the distance by road from the terminal, which puts a bus's stops in order.
pub data Hotel { district: Name, km: Km }
