// What a dispatcher is shown of a bus.
import ./advice { Advice }
import ./bus { Bus, Party, room_taken_by }
import ./manifest
import ./prospects { Prospects }
import ./state { State }
import ./views { family_text, first_lines, listing, pilgrim_text, room_text, waiting_text }

const max_families_shown = 10  // Of the stragglers, and of those who are left behind.

pub fn heading(bus: Bus) -> Text {
  purpose = "{if bus.is_chartered() { "for" } else { "to" }} {bus.sources().join(", ")}"
  "{bus.name} {purpose} is {bus.stage.name}, with room for {room_text(bus.free_room())}"
}

pub fn sheet(state: State, bus: Bus, now: Moment) -> Text {
  // What's shown of a sealed bus depends on nothing else, so it's as final as the bus is.
  claim if bus.sealed_at is some(at) { result == passenger_list(bus, at) }

  if bus.sealed_at is some(sealed_at) { return passenger_list(bus, sealed_at) }

  listed = bus.parties.flat_map(party => party_lines(party))
  listing("OK {heading(bus)}", listed + prospect_lines(Prospects(state, bus, now), now))
}

pub fn prospect_lines(prospects: Prospects, now: Moment) -> List<Text> {
  var lines = prospects.proposed.map(family => "proposed {waiting_text(family, now)}")
  lines += first_lines(
    prospects.stragglers,
    max_families_shown,
    family => "straggler {waiting_text(family, now)}",
  )
  lines + departure_lines(prospects, now)
}

// Says whom the bus would leave behind, and whether it should go.
pub fn departure_lines(prospects: Prospects, now: Moment) -> List<Text> {
  var lines = first_lines(prospects.left_behind, max_families_shown, left => {
    "{if left.is_set_aside { "set aside" } else { "no room for" }} {waiting_text(left.family, now)}"
  })

  if prospects.advice is some(advice) { lines.push(advice_line(advice)) }
  lines
}

fn advice_line(advice: Advice) -> Text {
  match advice {
    :board_more => "advice: wait, and BOARD again for the proposed families"
    :wait(at_most) =>
      "advice: wait up to {at_most.micros().ceil_div(60_000_000)} min for stragglers"
    :go(reason) => "advice: go, since {reason.wording}"
  }
}

fn party_lines(party: Party) -> List<Text> {
  var lines: List<Text> = ["family {family_text(party.family.summary())}"]
  for line in member_lines(party) { lines.push("  {line}") }
  lines
}

pub fn member_lines(party: Party) -> List<Text> {
  party.family.members.map(member => {
    "[{if party.checked_in.has(member.passport) { "x" } else { " " }}] {pilgrim_text(member)}"
  })
}

fn passenger_list(bus: Bus, sealed_at: Moment) -> Text {
  passengers = bus.listed_count().with_noun("passenger", "passengers")
  total = room_text(room_taken_by(bus.parties))
  listing(
    "OK {bus.name} was sealed at {sealed_at} with {passengers} ({total})",
    passenger_lines(bus),
  )
}

fn passenger_lines(bus: Bus) -> List<Text> {
  // The lines that are printed are just those that were laid out, in their order.
  spec lines = manifest.lay_out(bus.parties)
  claim result.size == lines.size and every i, line in lines { result[i] == line_text(line) }

  manifest.lay_out(bus.parties).map(line => line_text(line))
}

fn line_text(line: manifest.Line) -> Text {
  match line {
    :stop(manifest.Stop { number, name, hotel, load }) =>
      "stop {number}: {name} in {hotel.district}, {hotel.km} km ({room_text(load)})"
    :family(family) =>
      "  family {family.name} of {family.group}, {family.bags.with_noun("bag", "bags")}"
    :passenger(pilgrim) => "    {pilgrim_text(pilgrim)}"
  }
}
