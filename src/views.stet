// The wording of what a dispatcher reads.
import ./family { Pilgrim, Summary }
import ./elapsed { time_since }
import ./room { Room }

pub fn listing(status: Str, lines: [Text]) -> Text {
  claim every line in lines { result.contains(line) }

  var text: Text = status
  for line in lines { text.add("\n  {line}") }
  text
}

// Returns a line for each of the first items of a list that may be very long.
pub fn first_lines<T>(items: [T], limit: Size, line: fn(T) -> Text) -> List<Text> {
  var lines = items.first_items(limit).map(item => line(item))
  if items.size > limit { lines.push("and {items.size - limit} more") }
  lines
}

pub fn room_text(room: Room) -> Text {
  seats = room.seats.with_noun("seat", "seats")
  wheelchairs = room.wheelchairs.with_noun("wheelchair", "wheelchairs")
  "{seats}, {wheelchairs}, {room.bags.with_noun("bag", "bags")}"
}

pub fn family_text(family: Summary) -> Text {
  "{family.name} of {family.group} for {family.hotel} ({room_text(family.needs)})"
}

pub fn waiting_text(family: Summary, now: Moment) -> Text {
  size = family.needs.places()
  ready = family.ready_since
    else return "{family_text(family)}: {size - family.still_to_come} of {size} through"
  "{family_text(family)}: ready for {time_since(ready.at, now).seconds() / 60} min"
}

pub fn pilgrim_text(pilgrim: Pilgrim) -> Text {
  "{pilgrim.passport} {pilgrim.name}{if pilgrim.uses_wheelchair { " +wheelchair" } else { "" }}"
}

pub fn arrival_text(pilgrim: Pilgrim) -> Text {
  "{pilgrim_text(pilgrim)}: {if pilgrim.arrival is none { "expected" } else { "through" }}"
}
