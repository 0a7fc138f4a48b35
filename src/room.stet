// Room on a bus: what it has, what's left, or what a family needs. A pilgrim in a wheelchair takes
// a wheelchair place and no seat.
pub data Room { seats: Size, wheelchairs: Size, bags: Size }
