// The commands that only read.
import ./bus { Bus, Party }
import ./family { Family, Summary }
import ./names { Name }
import ./protocol { Query }
import ./reply { Refusal }
import ./room
import ./sheets
import ./state { State }
import ./views { arrival_text, family_text, first_lines, listing, waiting_text }

const max_lines_shown = 200

pub fn answer(state: State, query: Query, now: Moment) -> Text {
  match query {
    :find_family(name) => find(state, name, now)
    :find_pilgrim(passport) => find(state, state.family_of(passport), now)
    :hall => hall_summary(state)
    :queue(district) => queue(state, district, now)
    :groups => waiting_groups(state)
    :group(name) => group_families(state, name, now)
    :show(name) => sheets.sheet(state, state.bus(name), now)
    :buses => unsealed_buses(state)
  }
}

// Where a family is. On a bus, `at` is its position in the list.
type Location = in_hall(Family) | on_bus(bus: Bus, at: Size)

fn locate(state: State, name: Name) -> Location {
  bus = state.bus_of(name) else return :in_hall(state.waiting_family(name))
  at = bus.parties.find_where(party => party.family.name == name) else panic("the index is right")
  :on_bus(bus, at)
}

fn Location.family_line(self, now: Moment) -> Text {
  match self {
    :in_hall(family) => waiting_text(family.summary(), now)
    :on_bus(bus, at) => listed_text(bus.parties[at].family.summary(), bus)
  }
}

fn Location.member_lines(self) -> List<Text> {
  match self {
    :in_hall(family) => family.members.map(member => arrival_text(member))
    :on_bus(bus, at) => sheets.member_lines(bus.parties[at])
  }
}

fn find(state: State, name: Name, now: Moment) -> Text {
  location = locate(state, name)
  listing("OK {location.family_line(now)}", location.member_lines())
}

// Says how a family stands, as FIND's first line does.
pub fn family_line(state: State, name: Name, now: Moment) -> Text {
  locate(state, name).family_line(now)
}

fn listed_text(family: Summary, bus: Bus) -> Text {
  "{family_text(family)}: on {bus.name}, which is {bus.stage.name}"
}

fn hall_summary(state: State) -> Text {
  var lines = List<Text>()
  for district in Set.of(state.hotels.all_by(it => it.district).map(row => row.value().district)) {
    var families = state.summaries_by_district(district)
    total = families.size
    if total == 0 { continue }

    if state.has_holds() { families.retain(family => not state.is_held(family.group)) }
    ready = families.filter(family => family.still_to_come == 0)
    var line = "{district}: {tally(ready, "ready")}, {families.size - ready.size} incomplete"
    if families.size < total { line.add(", {total - families.size} held") }
    lines.push(line)
  }

  listing("OK {state.hall.size().with_noun("family", "families")} without a bus", lines)
}

fn tally(families: [Summary], kind: Str) -> Text {
  "{families.size} {kind} ({views.room_text(room.total(families.map(family => family.needs)))})"
}

fn hold_note(state: State, group: Name) -> Text {
  if state.holder_of(group) is some(bus) { ", held for {bus}" } else { "" }
}

// Lists the complete families by how long they've waited, and then the others by how many of
// their members are still to come.
fn queue(state: State, district: Name, now: Moment) -> Text {
  state.check_district(district)
  var families = state.summaries_by_district(district)
  families.sort_by(family => (family.still_to_come, family.ready_since?.turn else 0))
  listing(
    "OK {families.size.with_noun("family", "families")} for {district}",
    first_lines(
      families,
      max_lines_shown,
      family => waiting_text(family, now) + hold_note(state, family.group),
    ),
  )
}

// Lists the groups with a ready family by their longest wait, and then the others by name.
fn waiting_groups(state: State) -> Text {
  everyone = state.hall.all().map(row => row.value().summary())
  var groups = everyone.group_by(family => family.group).entry_list().map(entry => {
    (entry.key, entry.value.filter_map(family => family.ready_since?.turn).min())
  })

  groups.sort_by(((name, turn)) => (turn is none, turn else 0, name[..]))
  listing(
    "OK {groups.size.with_noun("group", "groups")} waiting",
    first_lines(groups, max_lines_shown, ((name, _)) => group_line(state, name)),
  )
}

fn group_line(state: State, group: Name) -> Text {
  families = state.summaries_by_group(group)
  ready = tally(families.filter(family => family.still_to_come == 0), "ready")
  incomplete = tally(families.filter(family => family.still_to_come > 0), "incomplete")
  "{group}: {ready}, {incomplete}{hold_note(state, group)}"
}

// Lists all of a group's families by name, whether they're in the hall, on a bus or gone.
fn group_families(state: State, group: Name, now: Moment) -> Text {
  var lines =
    state.summaries_by_group(group).map(family => (family.name, waiting_text(family, now)))
  for row in state.buses.all_with_key(it => it.passenger_group, group) {
    bus = row.value()
    for Party { family, .. } in bus.parties {
      if family.group == group {
        lines.push((family.name, listed_text(family.summary(), bus)))
      }
    }
  }

  if lines.is_empty() { fail Refusal(:not_found, "there's no group {group}") }
  lines.sort_by(((name, _)) => name[..])
  listing(
    "OK {lines.size.with_noun("family", "families")} of {group}",
    first_lines(lines, max_lines_shown, ((_, line)) => line),
  )
}

fn unsealed_buses(state: State) -> Text {
  lines =
    state.buses.all_with_key(it => it.is_sealed, false).map(row => sheets.heading(row.value()))
  listing("OK {lines.size} unsealed, {state.buses.size() - lines.size} sealed", lines)
}
