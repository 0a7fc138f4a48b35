// Room on a bus: what it has, what's left, or what a family needs. A pilgrim in a wheelchair takes
// a wheelchair place and no seat.
pub data Room { seats: Size, wheelchairs: Size, bags: Size }

pub fn total(needs: [Room]) -> Room {
  Room {
    seats: needs.sum(need => need.seats),
    wheelchairs: needs.sum(need => need.wheelchairs),
    bags: needs.sum(need => need.bags),
  }
}

pub const nothing = Room { seats: 0, wheelchairs: 0, bags: 0 }

pub fn Room.places(self) -> Size { @seats + @wheelchairs }

pub fn Room.fits_in(self, space: Room) -> Bool {
  @seats <= space.seats and @wheelchairs <= space.wheelchairs and @bags <= space.bags
}

pub fn Room.minus(self, used: Room) -> Room {
  require used.fits_in(self)

  Room {
    seats: @seats - used.seats,
    wheelchairs: @wheelchairs - used.wheelchairs,
    bags: @bags - used.bags,
  }
}
