// What a dispatcher is shown of a bus.
import ./bus { Bus, Party }
import ./dispatch
import ./state { State }
import ./views { family_text, listing, pilgrim_text, room_text, waiting_text }

pub fn heading(bus: Bus) -> Text {
  districts = bus.districts.join(", ")
  "{bus.name} to {districts} is {bus.stage.name}, with room for {room_text(bus.free_room())}"
}

pub fn sheet(state: State, bus: Bus, now: Moment) -> Text {
  proposed = dispatch.propose(state, bus).map(family => "proposed {waiting_text(family, now)}")
  listing("OK {heading(bus)}", bus.parties.flat_map(party => party_lines(party)) + proposed)
}

fn party_lines(party: Party) -> List<Text> {
  var lines: List<Text> = ["family {family_text(party.family)}"]
  for line in member_lines(party) { lines.push("  {line}") }
  lines
}

pub fn member_lines(party: Party) -> List<Text> {
  party.family.members.map(member => {
    "[{if party.checked_in.has(member.passport) { "x" } else { " " }}] {pilgrim_text(member)}"
  })
}
