// Who else a bus could take, whom it leaves behind, and whether it should wait.
import ./advice { Advice, Outlook, quiet_after }
import ./bus { Bus }
import ./dispatch
import ./elapsed { time_since }
import ./family { Summary }
import ./names { Name }
import ./pool { Entry, Pool }
import ./state { State }

// A ready family that a bus doesn't propose, because it's set aside or else for lack of room.
pub data LeftBehind { family: Summary, is_set_aside: Bool }

pub data Prospects {
  proposed: List<Summary>,
  stragglers: List<Summary>,
  left_behind: List<LeftBehind>,
  advice: Advice?,  // Only for a bus that could be sealed.
}

pub fn Prospects.new(state: State, bus: Bus, now: Moment) -> Prospects {
  // A chartered bus accounts for every ready family of its groups.
  claim every name: Name {
    if state.hall.row(name) is some(family)
        and family.is_complete()
        and bus.groups.has(family.group) {
      (any one in result.proposed { one.name == family.name })
        or any one in result.left_behind { one.family.is_of(family) }
    }
  }

  waiting = Pool(state, bus)
  proposed = dispatch.propose(state, bus, waiting).map(family => family.summary())
  left_behind = find_left_behind(bus, waiting, proposed)
  stragglers = find_stragglers(state, bus, waiting, now)
  var verdict: Advice? = none
  if bus.stage is :counted and bus.first_counted_at is some(counted_at) {
    verdict = advice.advise(Outlook {
      places: bus.capacity.places(),
      empty_places: bus.free_room().places(),
      waited: time_since(counted_at, now),
      has_ready_family: not proposed.is_empty(),
      has_straggler: not stragglers.is_empty(),
    })
  }

  Prospects { proposed, stragglers, left_behind, advice: verdict }
}

pub fn Prospects.should_wait(self) -> Bool { @advice is some(:board_more | :wait(_)) }

// Returns them with the longest wait first. An ordinary bus doesn't mention a family that's only
// crowded out, since the next bus like it can take that one.
fn find_left_behind(bus: Bus, waiting: Pool, proposed: [Summary]) -> List<LeftBehind> {
  claim every entry in waiting.entries {
    if bus.is_chartered() and entry.standing is :set_aside | :in_line {
      (any one in proposed { one.name == entry.family.name })
        or any one in result { one.family == entry.family }
    }
  }

  called = Set.of(proposed.map(family => family.name))
  var left = List<LeftBehind>()
  for Entry { family, standing, .. } in waiting.entries {
    is_worth_a_line = match standing {
      :held | :incomplete => false
      :set_aside => true
      :in_line => bus.is_chartered() or not family.needs.fits_in(bus.capacity)
    }

    if is_worth_a_line and not called.has(family.name) {
      left.push(LeftBehind { family, is_set_aside: standing is :set_aside })
    }
  }

  left.sort_by_int(one => one.family.ready_since?.turn else panic("it's complete"))
  left
}

// Returns the incomplete families that would each fit, with the fewest members to come first. An
// ordinary bus counts only those whose own members or groups are still coming through.
fn find_stragglers(state: State, bus: Bus, take waiting: Pool, now: Moment) -> List<Summary> {
  free_room = bus.free_room()
  var families = List<Summary>()
  for Entry { family, standing, .. } in take waiting.entries {
    is_straggler = standing is :incomplete
      and family.needs.fits_in(free_room)
      and (bus.is_chartered()
        or is_recent(family.latest_arrival, now)
        or is_recent(state.latest_arrivals.get(family.group), now))
    if is_straggler { families.push(family) }
  }

  if bus.is_chartered() { families.sort_by(family => family.name[..]) }
  families.sort_by(family => family.still_to_come)
  families
}

fn is_recent(arrival: Moment?, now: Moment) -> Bool {
  arrival is some(at) and time_since(at, now) < quiet_after
}
