// Who else a bus could take, and so whether it should wait.
import ./advice { Advice, Outlook, quiet_after }
import ./bus { Bus }
import ./dispatch
import ./elapsed { time_since }
import ./family { Summary }
import ./state { State }

// There's advice only for a bus that could be sealed.
pub data Prospects { proposed: List<Summary>, stragglers: List<Summary>, advice: Advice? }

pub fn Prospects.new(state: State, bus: Bus, now: Moment) -> Prospects {
  proposed = dispatch.propose(state, bus).map(family => family.summary())
  stragglers = find_stragglers(state, bus, now)
  var verdict: Advice? = none
  if bus.stage is :counted and bus.first_counted_at is some(counted_at) {
    verdict = advice.advise(Outlook {
      places: bus.capacity.places(),
      empty_places: bus.free_room().places(),
      waited: time_since(counted_at, now),
      has_ready_family: not proposed.is_empty(),
      has_straggler: not stragglers.is_empty(),
    })
  }

  Prospects { proposed, stragglers, advice: verdict }
}

pub fn Prospects.should_wait(self) -> Bool { @advice is some(:board_more | :wait(_)) }

// Returns the incomplete families that would each fit, with the fewest members to come first. An
// ordinary bus counts only those whose own members or groups are still coming through.
fn find_stragglers(state: State, bus: Bus, now: Moment) -> List<Summary> {
  free_room = bus.free_room()
  var families = bus.sources().flat_map(source => state.families_from(bus, source))
  families.retain(family => {
    family.still_to_come > 0
      and family.needs.fits_in(free_room)
      and (bus.is_chartered()
        or is_recent(family.latest_arrival, now)
        or is_recent(state.latest_arrivals.get(family.group), now))
  })

  if bus.is_chartered() { families.sort_by(family => family.name[..]) }
  families.sort_by(family => family.still_to_come)
  families
}

fn is_recent(arrival: Moment?, now: Moment) -> Bool {
  arrival is some(at) and time_since(at, now) < quiet_after
}
