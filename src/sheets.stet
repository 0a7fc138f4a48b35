// What a dispatcher is shown of a bus.
import ./bus { Bus }
import ./dispatch
import ./state { State }
import ./views { listing, room_text, waiting_text }

pub fn heading(bus: Bus) -> Text {
  "{bus.name} to {bus.districts.join(", ")} is open, with room for {room_text(bus.free_room())}"
}

pub fn sheet(state: State, bus: Bus, now: Moment) -> Text {
  listing("OK {heading(bus)}", proposal_lines(state, bus, now))
}

fn proposal_lines(state: State, bus: Bus, now: Moment) -> List<Text> {
  families = dispatch.propose(state, bus)
  if families.is_empty() { return ["no ready family fits"] }
  families.map(family => "proposed {waiting_text(family, now)}")
}
