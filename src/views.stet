// The wording of what a dispatcher reads.
import ./family { Family, Pilgrim }
import ./room { Room }

pub fn listing(status: Str, lines: [Text]) -> Text {
  var text: Text = status
  for line in lines { text.add("\n  {line}") }
  text
}

pub fn room_text(room: Room) -> Text {
  seats = room.seats.with_noun("seat", "seats")
  wheelchairs = room.wheelchairs.with_noun("wheelchair", "wheelchairs")
  "{seats}, {wheelchairs}, {room.bags.with_noun("bag", "bags")}"
}

pub fn family_text(family: Family) -> Text {
  "{family.name} of {family.group} for {family.hotel} ({room_text(family.needs())})"
}

pub fn pilgrim_text(pilgrim: Pilgrim) -> Text {
  "{pilgrim.passport} {pilgrim.name}{if pilgrim.uses_wheelchair { " +wheelchair" } else { "" }}"
}
