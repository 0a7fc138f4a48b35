// Room on a bus: what it has, what's left, or what a family needs. A pilgrim in a wheelchair takes
// a wheelchair place and no seat.
pub data Room { seats: Size, wheelchairs: Size, bags: Size }

pub fn total(needs: [Room]) -> Room {
  Room {
    seats: needs.sum(need => need.seats),
    wheelchairs: needs.sum(need => need.wheelchairs),
    bags: needs.sum(need => need.bags),
  }
}
