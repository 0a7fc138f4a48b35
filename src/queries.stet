// The commands that only read.
import ./names { Name }
import ./protocol { Query }
import ./room
import ./sheets
import ./state { State }
import ./views { family_text, first_lines, listing, pilgrim_text, waiting_text }

const max_families_shown = 200

pub fn answer(state: State, query: Query, now: Moment) -> Text {
  match query {
    :find_family(name) => find(state, name, now)
    :find_pilgrim(passport) => find(state, state.family_of(passport), now)
    :hall => hall_summary(state)
    :queue(district) => queue(state, district, now)
    :show(name) => sheets.sheet(state, state.bus(name), now)
    :buses => unsealed_buses(state)
  }
}

fn find(state: State, name: Name, now: Moment) -> Text {
  if state.bus_of(name) is some(bus) {
    party = bus.parties.first_where(one => one.family.name == name) else panic("the index is right")
    status = "OK {family_text(party.family.summary())}: on {bus.name}, which is {bus.stage.name}"
    return listing(status, sheets.member_lines(party))
  }

  family = state.waiting_family(name)
  lines = family.members.map(member => {
    "{pilgrim_text(member)}: {if member.arrival is none { "expected" } else { "through" }}"
  })

  listing("OK {waiting_text(family.summary(), now)}", lines)
}

fn hall_summary(state: State) -> Text {
  var lines = List<Text>()
  for district in Set.of(state.hotels.all_by(it => it.district).map(row => row.value().district)) {
    families = state.families_for(district)
    if families.is_empty() { continue }

    ready = families.filter(family => family.still_to_come == 0)
    needs = views.room_text(room.total(ready.map(family => family.needs)))
    lines.push("{district}: {ready.size} ready ({needs}), {families.size - ready.size} incomplete")
  }

  listing("OK {state.hall.size().with_noun("family", "families")} without a bus", lines)
}

// Lists the complete families by how long they've waited, and then the others by how many of
// their members are still to come.
fn queue(state: State, district: Name, now: Moment) -> Text {
  state.check_district(district)
  var families = state.families_for(district)
  families.sort_by(family => (family.still_to_come, family.ready_since?.turn else 0))
  listing(
    "OK {families.size.with_noun("family", "families")} for {district}",
    first_lines(families, max_families_shown, family => waiting_text(family, now)),
  )
}

fn unsealed_buses(state: State) -> Text {
  lines =
    state.buses.all_with_key(it => it.status, "unsealed").map(row => sheets.heading(row.value()))
  listing("OK {lines.size} unsealed, {state.buses.size() - lines.size} sealed", lines)
}
