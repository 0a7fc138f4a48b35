// Works out whom a bus may take. Its proposal, swaps, refusals and sheet all go by this.
part proofs/entries

import ./bus { Bus }
import ./fairness
import ./family { Family, Summary }
import ./names { Name }
import ./room { Room }
import ./state { State }

pub type Standing =
  | held        // Its group is kept for a chartered bus, whether or not it's complete.
  | incomplete  // Some of its members aren't through passport control.
  | set_aside   // It was swapped off this bus, which takes it back only if a swap names it.
  | in_line     // The bus calls it in its turn, if it fits.

pub data Entry { family: Summary, source_position: Size, standing: Standing }

// The families in the hall that are of a bus's groups or districts, in the order of those.
pub data Pool { entries: List<Entry> }

pub fn Pool.new(state: State, bus: Bus) -> Pool {
  claim result.is_of(state, bus)

  has_holds = state.has_holds()
  var entries = List<Entry>()
  for source_position, source in bus.sources() {
    invariant are_right(state, bus, entries)
    invariant has_all_before(state, bus, entries, source_position)

    names = family_names_by_source(state, bus, source)
    entries.reserve(names.size)
    for at, name in names {
      invariant are_right(state, bus, entries)
      invariant has_all_before(state, bus, entries, source_position)
      invariant every done in names[..at] {
        state.hall.row(done) is some(waiting)
          and is_entered(state, bus, entries, waiting, source_position)
      }

      family = state.summary_of(name)
      standing: Standing = if has_holds and is_held_from(state, bus, family.group) {
        :held
      } else if family.still_to_come > 0 {
        :incomplete
      } else if bus.sets_aside(family) {
        :set_aside
      } else {
        :in_line
      }

      entries.push(Entry { family, source_position, standing })
    }
  }

  Pool { entries }
}

// Whether a complete family with this standing would fit in `space`.
pub fn Pool.has_ready(self, standing: Standing, space: Room) -> Bool {
  @entries.any(entry => {
    entry.standing == standing
      and entry.family.still_to_come == 0
      and entry.family.needs.fits_in(space)
  })
}

// Holds bind only an ordinary bus.
pub fn is_held_from(state: State, bus: Bus, group: Name) -> Bool {
  not bus.is_chartered() and state.is_held(group)
}

// Returns the group or the district that a bus would have to fill from to take this family.
pub fn source_of(state: State, bus: Bus, family: Family) -> Name {
  if bus.is_chartered() { family.group } else { state.hotel_of(family).district }
}

fn family_names_by_source(state: State, bus: Bus, source: Name) -> List<Name> {
  if bus.is_chartered() {
    state.family_names_by_group(source)
  } else {
    state.family_names_by_district(source)
  }
}
